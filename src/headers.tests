import server/scenarios { CommandResult }
import ./tags { Doubt }
import ./lists { positions }
import ./main { expect_run }
import ./outlines { outline }
import ./posting { bo, cy, one_call, posted, two_checks, typed_below }
import ./report
import ./review { Review }
import ./samples { thread_of }

const subject = "[PATCH] fs: free the page"

// The patch is Ann's. Its message has an in-body From and a Cc, which a header may have too.
fn printed(replies: [(Str, Size, Str)]) -> Text {
  var thread = thread_of(replies)
  for edit post in thread.posts { post.mail.subject = subject }
  thread.posts[0].mail.lines.insert(0, "From: Ann <ann@example.org>")
  thread.posts[0].mail.lines.insert(3, "Cc: Cy <cy@example.org>")
  report.write(thread, Review.of(thread))
}

table Piece   | text: Str {
  blank       | ""
  words       | "It leaks."
  name        | "Ann,"
  mention     | "Ask dave@example.org"
  attribution | "On 5 Jan, Ann wrote:"
  signature   | "-- \nBo"
  cut         | "[...]"
  quote       | "> -\tput(page);"
  spaced      | ">\n> +\tif (err)"
  repeat      | "> +\t\treturn err;"
  in_body     | "> From: Ann <ann@example.org>"
  trailer     | "> Cc: Cy <cy@example.org>"
  fragment    | "> the page."
  pasted      | "> BUG: oops"
  copied      | "Free the page."
  tag         | "Acked-by: Bo"
  old_tag     | "Reviewed-by: Old Hand <old@example.org>"
  unmarked    | "From: Ann\nSent: Monday\n"
}

table Marked | text: Str {
  short      | "> -----Original Message-----\n> From: Ann\n> Sent: Tuesday"
  mailto     | "> From: A. Lee [mailto:ann@example.org]\n> Sent: Tuesday\n> To: Bo\n>"
  pipermail  | "> From: ann at example.org (Ann)\n> Date: Tuesday"
  wrapped    | "> From: Ann\n> Sent: Tuesday\n> To: Bo; Di\n> van Dijk; Ed\n> Wu\n> Subject: x"
  lost_mark  | "> From: Ann\n> Sent: Tuesday\n> To: Bo\n<bo@example.org>; Di\n> Subject: x"
  last_cc    | "> From: Ann\n> Date: Tuesday\n> Subject: x\n> To: Bo;\n> Di <di@example.org>"
  as_patch   | "> From: Ann <ann@example.org>\n> Sent: Tuesday\n> Cc: Cy <cy@example.org>\n> Subject: x"
  long       | "> From: Ann\n> Sent: Tuesday\n> Subject: [PATCH] fs: free\n> the page\n> Importance: High"
  prefixed   | "> From: Ann\n> Sent: Tuesday\n> Subject: [EXT]\n> [PATCH] fs: free the page"
  by_list    | "> ____________\n> *From:* fs@example.org On Behalf Of\n> Ann\n> *Sent:* Tuesday"
  german     | "> -----Ursprüngliche Nachricht-----\n> Von: Ann\n> Gesendet: Dienstag\n> Betreff: x"
}

test "a marked header of the answered mail changes nothing in the report" (
  above: List<Piece>,
  header: Marked,
  below: List<Piece>,
) {
  (before, after) = (above.map(piece => piece.text), below.map(piece => piece.text))
  expect printed([("Bo", 0, (before + [header.text] + after).join("\n"))])
    == printed([("Bo", 0, (before + after).join("\n"))])
}

test "a marked header changes nothing between any two things that a reply can have" {
  (above, header, below) = (each(Piece.all).text, each(Marked.all).text, each(Piece.all).text)
  expect printed([("Bo", 0, "{above}\n{header}\n{below}\nHm.")])
    == printed([("Bo", 0, "{above}\n{below}\nHm.")])
}

test "a marked Outlook header isn't printed, and doesn't hide the line below it" with scenarios {
  mails = [
    one_call.patch(),
    one_call.reply(
      bo,
      10,
      "b",
      """
        Hi Ann,

        > -----Original Message-----
        > From: Ann Lee <ann@example.org>
        > Sent: Tuesday, January 5, 2027 9:00 AM
        > To: linux-fsdevel@example.org
        > Cc: Cy Diaz <cy@example.org>;
        > Di Wu <di@example.org>
        > Subject: [PATCH] fs: wait for the flush
        >
        > +\tflush_wait(inode);

        Why wait?
        """,
    ),
  ]
  expected = """
    Subject: [PATCH] fs: wait for the flush
    From: Ann Lee <ann@example.org>, 2027-01-05 09:00 UTC

           Wait for it.

           Signed-off-by: Ann Lee <ann@example.org>
           ---
           --- a/f.c
           +++ b/f.c
           @@ -10,2 +10,2 @@
    10     -       flush(inode);
       10  +       flush_wait(inode);
           ┏ f.c, new line 10 (added)
           ┃ Bo Chen <bo@example.org>, 2027-01-05 09:10 UTC
           ┃ │ Why wait?
           ┗
    11 11          return 0;

    Other comments:
      ┏ the patch as a whole
      ┃ Bo Chen <bo@example.org>, 2027-01-05 09:10 UTC
      ┃ │ Hi Ann,
      ┗

    Approvals: none

    """
  expect_run("", mails, CommandResult { stdout: expected })
}

const bo_header = "> -----Original Message-----\n> From: Ann\n> Sent: Tuesday\n> Subject: x\n>\n"

test "a marked header changes nothing when it's quoted or copied in turn" {
  review = each("> -\tput(page);\nWhy?", "Why?")
  (header, mark) = each(("", "> "), ("From: Bo\nSent: Friday\n\n", ""))
  text = "{each(Marked.all).text}\n{review}"
  answer = "{header}{text.lines().map(line => mark + line).join("\n")}\nIt leaks."
  expect printed([("Bo", 0, text), ("Cy", 1, answer)])
    == printed([("Bo", 0, review), ("Cy", 1, "> Why?\nIt leaks.")])
}

test "a comment between a marked header's fields is kept" {
  comment = each("Add dave@example.org", "\nWhy Bo?\n")
  text = "> From: Ann\n> Sent: Tuesday\n> To: Bo\n{comment}\n> Subject: x\n>\n> -\tput(page);\nWhy?"
  expect printed([("Bo", 0, text)]) == printed([("Bo", 0, "{comment}\n> -\tput(page);\nWhy?")])
}

test "the marked header of any other mail is still printed, whatever other replies have" {
  pasted = each(bo_header.replace("Ann", "Di"), bo_header.replace("Original", "Forwarded"))
  text = printed([("Bo", 0, "{bo_header}Fine."), ("Cy", 0, "See:\n{pasted}")])
  expect pasted.lines()[..4].all(line => text.contains("│ {line}\n"))
}

test "a comment on the From and Date that a patch begins with is on those lines" {
  var thread = thread_of([("Bo", 0, "> From: Ann\n> Date: 1970\nReally?")])
  thread.posts[0].mail.lines = ["From: Ann", "Date: 1970"] + thread.posts[0].mail.lines
  expect Review.of(thread).comments[0].sites == [:line(1)]
}

test "a reply's own lines are kept under an Outlook header, if it cuts below a quoted one" {
  quoted = bo_header.replace("Ann", each("Ann", "Bo")).lines().map(line => "> {line}\n").join("")
  answer = "From: Bo\nSent: Friday\n\n{quoted}[...]\n> Why?\nIt leaks.\nFine."
  text = printed([("Bo", 0, "{bo_header}Fine.\n[...]\n> -\tput(page);\nWhy?"), ("Cy", 1, answer)])
  expect text.count("│ Fine.\n") == 2
}

// What comes first below a header, and whether that's a quotation of Ann's reply.
table Opening | text: Str                             | is_quotation: Bool {
  whole       | "> It needs the lock held here."      | true
  shortened   | "> It needs the lock ..."             | true
  wrapped     | "> It\nneeds the lock held here."     | true
  nested      | ">\n> > -\tput(page);"                | true
  own_words   | "Hi.\n> It needs the lock held here." | false
  own_address | "Ask di@example.org.\n> It needs the lock held here." | false
  own_tag     | "Acked-by: Bo <bo@example.org>\n> It needs the lock held here." | false
  elsewhere   | "> Something else entirely."          | false
  patch       | "> +\tif (err)"                       | false
  no_marks    | "It needs the lock held here."        | false
  copied_mark | "> -\tput(page);"                     | false
  nothing     | ""                                    | false
}

const unmarked_headers: List<Text> = [
  "-----Original Message-----\nFrom: NAME\nSent: Tuesday\nTo: Bo;\nDi <di@example.org>\nSubject: x",
  "____________\nFrom: NAME\nSent: Tuesday\nTo: Di\nSubject: x\nImportance: High\n",
  "From: NAME\nDate: Tuesday",
]

const ann_reply: (Str, Size, Str) = ("Ann", 0, "> -\tput(page);\nIt needs the lock held here.")

// Returns the reason why the tag that ends a reply to Ann's isn't counted.
fn doubt(sender: Str, text: Str, subject_prefix: Str = "Re", has_gap: Bool = false) -> Doubt? {
  var thread = thread_of([ann_reply, (sender, 1, "{text}\nFine.\n\nTested-by: {sender}")])
  thread.posts[2].mail.subject = "{subject_prefix}: {subject}"
  thread.posts[2].has_gap = has_gap
  review = Review.of(thread)
  [given] = (review.approvals + review.doubted).filter(each => each.kind == :tested)
    else panic("the tag isn't listed once")
  given.doubt
}

test "a tag counts below a header just if that's the answered mail's, above a quotation of it" {
  (sender, name, opening) = (each("Bo", "Ann"), each("Ann", "Bo", "Di"), each(Opening.all))
  header = each(unmarked_headers).replace("NAME", name)
  counts = sender == "Bo" and name == "Ann" and opening.is_quotation
  text = "{header}\n{each("", bo_header)}{opening.text}"
  expect doubt(sender, text) == if counts { none } else { :other_mail }
  if counts {
    expect printed([ann_reply, ("Bo", 1, "Hi.\n{text}\nFine.")])
      == printed([ann_reply, ("Bo", 1, "Hi.\n{opening.text}\nFine.")])
  }
}

test "a tag doesn't count in forwarded mail, below a second header, or if the parent is missing" {
  text = "{each(unmarked_headers).replace("NAME", "Ann")}\n{Opening.whole.text}"
  forward = each("---------- Forwarded message ---------", "Begin forwarded message:\n")
  second = each("-----Original Message-----", "From: Ann\nDate: Monday\n{Opening.whole.text}")
  expect doubt("Bo", "{forward}\n{text}") == :other_mail
  expect doubt("Bo", text, subject_prefix: each("Fwd", "FW", "WG")) == :other_mail
  expect doubt("Bo", "{text}\n{second}") == :other_mail
  expect doubt("Bo", text, has_gap: true) == :other_mail
}

test "the other doubts apply below the answered mail's header" {
  text = "From: Ann\nDate: Tuesday\n\n{Opening.whole.text}\nFine.\n\n"
  review = Review.of(thread_of([
    ann_reply,
    ("Bo", 1, "{text}  Acked-by: Bo\nAcked-by: Cy\n\nTested-by: Bo\nSigned-off-by: Di"),
  ]))
  expect review.doubted.map(given => given.doubt) == [:indented, :someone_else, :in_commit]
}

test "an approval counts below the answered mail's header and a marked quotation" with scenarios {
  mails = [
    one_call.patch(),
    one_call.reply(
      bo,
      10,
      "b",
      """
        -----Original Message-----
        From: Ann Lee <ann@example.org>
        Sent: Tuesday, January 5, 2027 9:00 AM
        To: linux-fsdevel@example.org
        Subject: [PATCH] fs: wait for the flush

        > +\tflush_wait(inode);

        Fine.

        Reviewed-by: Bo Chen <bo@example.org>
        """,
    ),
    one_call.reply(
      cy,
      20,
      "c",
      """
        From: Ann Lee <ann@example.org>
        Date: Tue, 5 Jan 2027 09:00:00 +0000

        > +\tflush_wait(inode);

        Good.

        Acked-by: Cy Diaz <cy@example.org>
        """,
    ),
  ]
  expected = """
    Subject: [PATCH] fs: wait for the flush
    From: Ann Lee <ann@example.org>, 2027-01-05 09:00 UTC

           Wait for it.

           Signed-off-by: Ann Lee <ann@example.org>
           ---
           --- a/f.c
           +++ b/f.c
           @@ -10,2 +10,2 @@
    10     -       flush(inode);
       10  +       flush_wait(inode);
           ┏ f.c, new line 10 (added)
           ┃ Bo Chen <bo@example.org>, 2027-01-05 09:10 UTC
           ┃ │ Fine.
           ┃ │
           ┃ │ Reviewed-by: Bo Chen <bo@example.org>
           ┗
           ┏ f.c, new line 10 (added)
           ┃ Cy Diaz <cy@example.org>, 2027-01-05 09:20 UTC
           ┃ │ Good.
           ┃ │
           ┃ │ Acked-by: Cy Diaz <cy@example.org>
           ┗
    11 11          return 0;

    Approvals:
      Reviewed-by: Bo Chen <bo@example.org>
      Acked-by: Cy Diaz <cy@example.org>

    """
  expect_run("", mails, CommandResult { stdout: expected })
}

test "an Outlook header is left out even if the answered mail has some of its fields as text" {
  forward = "See:\nFrom: Di\nDate: Monday\nTo: fs\nSubject: y"
  answer = "Away.\nFrom: Bo\nSent: Friday\nTo: fs\nSubject: x\n\n{forward}"
  expect Review.of(thread_of([("Bo", 0, forward), ("Ann", 1, answer)])).comments[1..]
      .map(comment => comment.text)
    == [["Away."]]
}

test "a quoted Outlook header is neither a pasted log nor a reason to miss the rest" {
  expect outline([
    ("Bo", 0, "From: Ann\nSent: Tuesday\n\nIt leaks."),
    ("Ann", 1, "Hi.\n> From: Ann\n> Sent: Tuesday\n>\n> It leaks.\nDoes it?"),
  ]) == ["general = Bo: It leaks. >Ann: Does it?", "general = Ann: Hi."]
}

test "an attribution isn't printed above a quotation of nothing but an earlier header" {
  answer = "On 5 Jan, Ann wrote:\n> From: Ann\n> Sent: Tuesday\nFine."
  text = printed([("Ann", 0, "From: Ann\nSent: Tuesday\n\nHm."), ("Bo", 1, answer)])
  expect text.contains("│ Fine.\n") and not text.contains("wrote:")
}

test "a signature isn't taken for a copy under an Outlook header, if just a blank line is quoted" {
  answer = "From: Bo\nSent: Tuesday\n\n>\n-- \nCy"
  expect not printed([("Bo", 0, "Hm.\n-- \nBo"), ("Cy", 1, answer)]).contains("│ Cy\n")
}

fn outside_headers(text: Str) -> List<Text> {
  lines = text.lines().map(raw => quoting.parse(raw))
  found = find_any_marked(lines, subject, _ => false)
  positions(lines)
    .filter(at => lines[at].depth > 0 and not lines[at].is_blank() and not found.has(at))
    .map(at => lines[at].text)
}

test "anyone's marked header is recognized, in any language, and a comment below it isn't in it" {
  header = each(
    each(Marked.all).text.replace("Ann", "Di"),
    "> -----Original Message-----",
    "> Date: Tuesday\n> From: Di\n> Message-ID: <1>\n> X-Mailer: git-send-email",
    "> ---------- Forwarded message ---------\n> From: Di\n> Date: Tuesday",
    "> -----Mensaje original-----\n> De: Di <di@example.org>\n> Enviado el: martes\n> Asunto: x",
  )
  expect outside_headers("{header}\n> Note: it leaks.") == ["Note: it leaks."]
}

test "a log, a list of tags or a lone field isn't a header" {
  text = each(
    "> BUG: oops\n> CPU: 0\n> RIP: flush",
    "> Acked-by: a@b\n> Tested-by: a@b\n> Reviewed-by: a@b",
    "> Cc: stable@example.org",
  )
  expect outside_headers(text).size == text.lines().size
}

test "neither a German header nor a marked Spanish one is printed" with scenarios {
  german = """
    Von: Ann Lee <ann@example.org>
    Gesendet: Dienstag, 5. Januar 2027 09:00
    An: fs@example.org
    Betreff: [PATCH] fs: flush
    """
  spanish = """
    -----Mensaje original-----
    De: Ann Lee <ann@example.org>
    Enviado el: martes, 5 de enero de 2027 9:00
    Para: fs@example.org
    Asunto: [PATCH] fs: flush
    """
  commented = typed_below(two_checks.text, "err;", "This leaks the lock.")
  quoted = "{spanish}\n\n{two_checks.text}".lines().map(line => "{"> {line}".trim_end()}\n")
  mails = [
    two_checks.patch(),
    posted(bo, 10, "p b", "AW: [PATCH] fs: flush", "{german}\n\n{commented}"),
    two_checks.reply(cy, 20, "c", "{quoted.join("")}\nReviewed-by: {cy}"),
  ]
  expected = """
    Subject: [PATCH] fs: flush
    From: Ann Lee <ann@example.org>, 2027-01-05 09:00 UTC

           Wait for it.

           Signed-off-by: Ann Lee <ann@example.org>
           ---
           diff --git a/fs/f.c b/fs/f.c
           --- a/fs/f.c
           +++ b/fs/f.c
           @@ -10,3 +10,6 @@
    10 10          err = flush(inode);
       11  +       if (err)
       12  +               return err;
           ┏ fs/f.c, new line 12 (added)
           ┃ Bo Chen <bo@example.org>, 2027-01-05 09:10 UTC
           ┃ │ This leaks the lock.
           ┗
       13  +       if (n > max)
    11 14                  n = max;
    12 15          return 0;

    Approvals:
      Reviewed-by: Cy Diaz <cy@example.org>

    """
  expect_run("", mails, CommandResult { stdout: expected })
}
