import server/scenarios { CommandResult }
import ./main { expect_run }

test "an mbox file has several mails, and each knows what it answers" {
  mails = parse_file("""
    From mboxrd@z Thu Jan  1 00:00:00 1970
    From: Ann Lee <ann@example.org>
    Message-ID: <1@example.org>
    Date: Tue, 5 Jan 2027 10:00:00 +0100

    >From here on

    From mboxrd@z Thu Jan  1 00:00:00 1970
    From: bo@example.org
    In-Reply-To: <3@example.org>
    References: <1@example.org>
     <2@example.org>

    Hello
    """)
  expect mails.map(mail => mail.author.label()) == ["Ann Lee <ann@example.org>", "bo@example.org"]
  expect mails[0].id == "1@example.org" and mails[0].lines == ["From here on"]
  expect mails[0].sent is some(sent) and "{sent}".starts_with("2027-01-05T09:00:00")
  expect mails[1].references == ["3@example.org", "2@example.org", "1@example.org"]
}

test "encodings are decoded" {
  [mail] = parse_file(
    "From: =?utf-8?q?Zo=C3=AB?= <z@example.org>\r\nContent-Type: text/plain; charset=latin1\r\n"
      + "Content-Transfer-Encoding: quoted-printable\r\n\r\n> +a =3D=\r\n 1;\r\ncaf=E9\r\n"
  ) else panic("one mail")
  expect mail.author.name == "Zoë" and mail.lines == ["> +a = 1;", "café"]
}

fn with_attachment(subject: Str) -> Text {
  """
    Subject: {subject}
    Content-Type: multipart/mixed; boundary=b

    --b

    See the file.
    --b
    Content-Type: application/octet-stream
    Content-Disposition: attachment; filename=fix.patch

    --- a/x
    --b--
    """
}

test "an attached patch is read, and in a reply it's below a blank line" {
  expect parse_file(with_attachment("[PATCH] x"))[0].lines == ["See the file.", "--- a/x"]
  expect parse_file(with_attachment("Re: [PATCH] x"))[0].lines == ["See the file.", "", "--- a/x"]
}

table Enclosed | kind: Str             | disposition: Str                 | is_diff: Bool {
  words        | "text/plain"          | "inline"                         | false
  by_kind      | "text/x-patch"        | "attachment"                     | true
  inline_kind  | "text/x-diff"         | "inline"                         | true
  by_name      | "application/unknown" | "attachment; filename=v2.patch"  | true
  plain        | "text/plain"          | "attachment; filename=v2.diff"   | true
  inline_plain | "text/plain"          | "inline; filename=v2.patch"      | true
  log          | "text/plain"          | "attachment; filename=dmesg.txt" | false
  picture      | "image/png"           | "inline; filename=a.png"         | false
}

fn with_parts(subject: Str, parts: [Enclosed]) -> Mail {
  var text = "Subject: {subject}\nContent-Type: multipart/mixed; boundary=b\n\n--b\n\nHello.\n"
  for at, part in parts {
    text.add("--b\nContent-Type: {part.kind}\nContent-Disposition: {part.disposition}\n\n")
    text.add("Part {at}.\n")
  }

  parse_file("{text}--b--\n")[0]
}

test "a reply has all that a patch's mail would, with each diff pasted at its end" (
  parts: List<Enclosed>,
) {
  var pasted: List<Text> = ["Hello."]
  for at, part in parts {
    if part == :words { pasted.push("Part {at}.") }
  }

  for at, part in parts {
    if part.is_diff { pasted.append(["", "Part {at}."]) }
  }

  expect with_parts("[PATCH] x", parts).lines.sorted() == pasted.filter(line => line != "").sorted()
  expect with_parts("Re: [PATCH] x", parts).lines == pasted
}

test "a mail that can't be read in full says why" {
  html = parse_file("Content-Type: text/html\n\n<blockquote>\nAcked-by: A\n</blockquote>")[0]
  expect html.flaw == :html_only and html.lines.is_empty()
  expect parse_file(with_attachment("x").trim_suffix("--b--"))[0].flaw == :incomplete
}

test "a bare diff is a mail with no header, and an empty file has no mail" {
  expect parse_file("--- a/x\n+++ b/x\n")[0].lines == ["--- a/x", "+++ b/x"]
  expect parse_file("").is_empty()
}

test "subjects" {
  reply = Mail { subject: "[list] RE: Re: [PATCH  v2 0/3] xfs: re: x" }
  expect reply.has_reply_subject() and reply.topic() == "[PATCH v2 0/3] xfs: re: x"
  expect not reply.is_cover_letter() and Mail { subject: "[PATCH 00/12] x" }.is_cover_letter()
  expect not Mail { subject: "[PATCH 10/12] handle 0/0" }.is_cover_letter()
}

fn versions_of(tags: Str) -> List<Text>? {
  Mail { subject: "[{tags} 1/2] v3: x" }.numbering()?.edition.versions
}

test "a subject's number, total and version" {
  expect Mail { subject: "[list] [RFC,v2,03/12] 1/2 of it" }.numbering()
    == Numbering { number: 3, edition: Edition { versions: ["2"], total: 12 } }
  unnumbered = each("[PATCH v2] 1/2 of it", "Re: [PATCH 1/2] x", "[PATCH 1/x] x", "[PATCH 1.5/2] x")
  expect Mail { subject: unnumbered }.numbering() is none
  expect versions_of(each("PATCH", "PATCH v1", "PATCH V01", "PATCH ipv6 vfs")) == []
  expect versions_of(each("PATCH V02", "PATCHv2", "RFCv2", "PATCH-v2", "PATCHSET_v2")) == ["2"]
  expect versions_of("PATCH v6.1 v2.1") == ["6.1", "2.1"]
}

fn plain_and_html(kind: Str, plain: Str) -> Mail {
  parse_file(
    "Content-Type: multipart/{kind}; boundary=b\n\n--b\nContent-Type: text/plain\n\n{plain}\n"
      + "--b\nContent-Type: text/html\n\n<p>It leaks.\n--b--\n"
  )[0]
}

test "words that aren't read are reported, even if the mail has a plain part" {
  expect plain_and_html("mixed", "A list's footer").flaw == :html_only
  expect plain_and_html("alternative", "").flaw == :html_only
  expect plain_and_html("alternative", "It leaks.").flaw is none
  expect parse_file("Content-Type: application/pkcs7-mime\n\nIt leaks.")[0].flaw == :no_text
  base64 = "Subject: x\nContent-Transfer-Encoding: base64\n\n"
  expect parse_file("{base64}SGku\nIt leaks!")[0].flaw == :incomplete
  expect parse_file("{base64}SGku\n")[0].flaw is none
  expect parse_file("Subject: ping\n\n")[0].flaw is none
}

test "a mail is a reply just if a mail program put a prefix before the patch's subject" {
  area = each("xfs", "fw", "re", "sv", "res")
  patch = Mail { subject: "{each("[PATCH]", "[fs-dev] [RFC 2/3]")} {area}: mend it" }
  expect not patch.has_reply_subject() and patch.topic() == patch.subject

  word = each("Re", "RE", "Fwd", "AW", "Antw", "R", "Odp", "RES", "Ответ", "答复", "回覆")
  prefix = "{word}{each(": ", " : ", "\u{a0}: ", "[2]: ", "：")}"
  reply = Mail { subject: "{each("", "[fs-patches] ")}{prefix}Re: {patch.subject}" }
  expect reply.has_reply_subject() and reply.topic() == patch.subject
}

test "however mails are joined, each is read by itself or the one that holds it says so" {
  separator = each("From a@b Thu Jan  1 00:00:00 1970\n", "From root\n", "")
  first = each("Subject: x\n\nHello\n", with_attachment("[PATCH] x") + "\n")
  id = each("Message-ID: <2>", "In-Reply-To: <1>", "Message-Id: <2>\nTo: a@b,\n c@d")
  second = "From: bo@example.org\n{id}\nSubject: y\n\nNo.\n"
  start = each("", "\u{feff}")
  file =
    "{start}{each(separator, "")}From: ann@example.org\n{first}{each("\n", "")}{separator}{second}"
  mails = parse_file(file.replace("\n", each("\n", "\r\n")))
  expect mails[0].author.address == "ann@example.org"
  expect mails.map(mail => mail.flaw is none)
    == if mails.size == 2 { [true, true] } else { [false] }
}

table Opener | text: Str {
  subsystem  | "xfs: fix the flush"
  index      | "Index: x"
  other      | "In-Reply-To: <1>"
  encoding   | "Content-Transfer-Encoding: base64"
  sentence   | "From now on it waits"
  indented   | "  Subject: x"
  marker     | "--- a/x"
}

test "a first paragraph is text, in full, unless it has a field that mail has" (
  first: Opener,
  more: List<Opener>,
) {
  paragraph = ([first] + more).map(opener => opener.text).join("\n")
  [bare] = parse_file("{paragraph}\n\nHello") else panic("one mail")
  expect bare == Mail { lines: "{paragraph}\n\nHello".lines().map(line => "{line}") }
}

test "any one of five fields makes a first paragraph a header" {
  field = each("From: a@b", "subject:", "Date: x", "Message-Id: <1>", "Content-Type: text/plain")
  expect parse_file("xfs: fix\n{field}\n\nHello")[0].lines == ["Hello"]
}

test "a bare diff keeps a first line that looks like a header" with scenarios {
  mails: List<Text> = ["xfs: fix the flush\n\n--- a/f.c\n+++ b/f.c\n@@ -1 +1 @@\n-a\n+b\n"]
  expected = """
    Subject:
    From: an unknown sender

         xfs: fix the flush

         --- a/f.c
         +++ b/f.c
         @@ -1 +1 @@
    1    -a
      1  +b

    Approvals: none

    """
  expect_run("", mails, CommandResult { stdout: expected })
}
