// Checks which of a thread's tags count, and the reasons that are given for the others.
import server/scenarios { CommandResult, run_command }
import ./main { expect_run, expect_status, with_tool }
import ./outlines { approvers, outline }
import ./posting { Sample, ann, bo, cy, di, one_call, patch_by, two_checks }
import ./review { Review }
import ./samples { cover_letter_of, mail_from, outlook_header, patch_text, thread_of }
import ./threads { Post }

test "an approval counts once, and neither the patch's tags nor quoted ones count" {
  expect approvers([
    ("Bo", 0, "> Reviewed-by: Old Hand <old@example.org>\nReviewed-by: Bo\nTested-by: Bo"),
    ("Ann", 1, "> Reviewed-by: Bo\nThanks, I've added\nReviewed-by: Bo\nAcked-by: Cy"),
    ("Bo", 2, "Reviewed-by: Bo"),
  ]) == ["reviewed Bo", "tested Bo", "someone_else Cy"]
}

test "a bare approval isn't a comment on the line above it" {
  approval: (Str, Size, Str) = ("Bo", 0, "> -\tput(page);\n\nAcked-by: Bo")
  expect outline([approval]).is_empty()
  expect outline([approval, ("Ann", 1, "> Acked-by: Bo\nThanks.")])
    == ["general = Bo: Acked-by: Bo >Ann: Thanks."]
}

test "a bare approval isn't a comment because a cut is marked above it" {
  expect outline([("Bo", 0, "> -\tput(page);\n{each("[...]", "<snip>\n")}\nAcked-by: Bo")]) == []
}

test "a Nacked-by has the doubts of an approval, and in the report is only a comment" {
  text = "> -\tput(page);\n> Nacked-by: Bo\nNacked-by: Bo\n  Nacked-by: Bo\nNacked-by: Cy"
  expect Review.of(thread_of([("Bo", 0, text)])).tags.map(given => given.doubt)
    == [none, :indented, :someone_else]
  expect approvers([("Bo", 0, text)]).is_empty()
  expect outline([("Bo", 0, "Nacked-by: Bo")]) == ["general = Bo: Nacked-by: Bo"]
}

test "a tag that's indented, signed off or forwarded is listed with its reason" with scenarios {
  forwarded = """
    From last year:

    ---------- Forwarded message ---------
    From: Di Wu <di@example.org>
    Date: Mon, 5 Jan 2026

    Tested-by: Di Wu <di@example.org>
    """
  mails = [
    two_checks.patch(),
    two_checks.reply(bo, 10, "b", "You could add\n  Reviewed-by: {bo}"),
    two_checks.reply(cy, 20, "c", "The old commit ended:\n\nAcked-by: {cy}\nSigned-off-by: {di}"),
    two_checks.reply(di, 30, "d", forwarded),
  ]
  expected = """
    Subject: [PATCH] fs: flush
    From: Ann Lee <ann@example.org>, 2027-01-05 09:00 UTC

           Wait for it.

           Signed-off-by: Ann Lee <ann@example.org>
           ---
           diff --git a/fs/f.c b/fs/f.c
           --- a/fs/f.c
           +++ b/fs/f.c
           @@ -10,3 +10,6 @@
    10 10          err = flush(inode);
       11  +       if (err)
       12  +               return err;
       13  +       if (n > max)
    11 14                  n = max;
    12 15          return 0;

    Other comments:
      ┏ the patch as a whole
      ┃ Bo Chen <bo@example.org>, 2027-01-05 09:10 UTC
      ┃ │ You could add
      ┃ │   Reviewed-by: Bo Chen <bo@example.org>
      ┗
      ┏ the patch as a whole
      ┃ Cy Diaz <cy@example.org>, 2027-01-05 09:20 UTC
      ┃ │ The old commit ended:
      ┃ │
      ┃ │ Acked-by: Cy Diaz <cy@example.org>
      ┃ │ Signed-off-by: Di Wu <di@example.org>
      ┗
      ┏ the patch as a whole
      ┃ Di Wu <di@example.org>, 2027-01-05 09:30 UTC
      ┃ │ From last year:
      ┃ │
      ┃ │ ---------- Forwarded message ---------
      ┃ │ From: Di Wu <di@example.org>
      ┃ │ Date: Mon, 5 Jan 2026
      ┃ │
      ┃ │ Tested-by: Di Wu <di@example.org>
      ┗

    Approvals: none

    Not counted as approvals:
      Reviewed-by: Bo Chen <bo@example.org>
        from Bo Chen <bo@example.org>, 2027-01-05 09:10 UTC: it's indented, so it may be a quotation
      Acked-by: Cy Diaz <cy@example.org>
        from Cy Diaz <cy@example.org>, 2027-01-05 09:20 UTC: it's beside a Signed-off-by, so it may be part of another commit message
      Tested-by: Di Wu <di@example.org>
        from Di Wu <di@example.org>, 2027-01-05 09:30 UTC: it's below another mail's header, so it may be a quotation

    """
  expect_run("", mails, CommandResult { stdout: expected })
}

// Tags that the patch came with, or that another commit has

test "a tag that the patch already has is listed with that reason, unless there's another" {
  expect approvers([("Old Hand", 0, "Still fine.\nReviewed-by: Old Hand <old@example.org>\n-- \n")])
    == ["in_patch Old Hand <old@example.org>"]
  expect approvers([("Bo", 0, "Reviewed-by: Old Hand <old@example.org>")])
    == ["someone_else Old Hand <old@example.org>"]
}

test "no tag in the patch's message counts, however either is spelled, and any other does" {
  spellings = ["Acked-by: Zoë <z@a.org>", "acked-BY:\tZOË<Z@a.org>", "Acked-by:Zoë\u{a0} <z@a.org>"]
  (given, had) = (each(spellings), each("", "  ") + each(spellings))
  (line, is_in_message) = each((0, true), (3, true), (5, true), (patch_text.lines().size, false))
  var thread = thread_of([("Cy", 0, "Hm."), ("Zoë", each(0, 1), "No.\n\n{given}\nTested-by: Zoë")])
  thread.posts[0].mail.lines.insert(line, had)
  review = Review.of(thread)
  expect review.approvals.map(each => each.kind)
    == if is_in_message { [:tested] } else { [:acked, :tested] }
  expect review.approvals.size + review.doubted.size == 2
}

test "a tag that the patch came with is listed as not counted" with scenarios {
  mails = [
    Sample { ..one_call, text: patch_by(ann, "Reviewed-by: {bo}\n") }.patch(),
    one_call.reply(
      bo,
      10,
      "b",
      """
        You wrote

        Reviewed-by: Bo Chen <bo@example.org>

        but I never gave that. I only ran it:

        Tested-by: Bo Chen <bo@example.org>
        """,
    ),
  ]
  expected = """
    Subject: [PATCH] fs: wait for the flush
    From: Ann Lee <ann@example.org>, 2027-01-05 09:00 UTC

           Wait for it.

           Reviewed-by: Bo Chen <bo@example.org>
           Signed-off-by: Ann Lee <ann@example.org>
           ---
           --- a/f.c
           +++ b/f.c
           @@ -10,2 +10,2 @@
    10     -       flush(inode);
       10  +       flush_wait(inode);
    11 11          return 0;

    Other comments:
      ┏ the patch as a whole
      ┃ Bo Chen <bo@example.org>, 2027-01-05 09:10 UTC
      ┃ │ You wrote
      ┃ │
      ┃ │ Reviewed-by: Bo Chen <bo@example.org>
      ┃ │
      ┃ │ but I never gave that. I only ran it:
      ┃ │
      ┃ │ Tested-by: Bo Chen <bo@example.org>
      ┗

    Approvals:
      Tested-by: Bo Chen <bo@example.org>

    Not counted as approvals:
      Reviewed-by: Bo Chen <bo@example.org>
        from Bo Chen <bo@example.org>, 2027-01-05 09:10 UTC: the patch already has it

    """
  expect_run("", mails, CommandResult { stdout: expected })
}

test "a tag in the commit message of a rival patch doesn't approve this one" {
  rival =
    "Do it right.\n\nTested-by: Bo\nSigned-off-by: Bo\n---\n--- a/x\n+++ b/x\n@@ -1 +1 @@\n-a\n+b"
  expect Review.of(thread_of([("Bo", 0, "This is broken. Try:\n\n{rival}")])).approvals.is_empty()
}

// Tags that are copied with no marks

test "a reviewer's old approval doesn't count when it's copied with no marks" {
  expect approvers([("Old Hand", 0, "Wait.\n-----Original Message-----\n\n{patch_text}")]) == []
  expect approvers([("Old Hand", 0, "On Tuesday 5, Ann wrote:\n{patch_text}")])
    == ["copied Old Hand <old@example.org>"]
  pasted =
    each("---------- Forwarded message ---------", "From: Bo\nDate: Monday", "From: Bo\nSubject: x")
  expect approvers([("Bo", 0, "{pasted}\n\nAcked-by: Bo")]) == ["other_mail Bo"]
}

test "an old tag in a copied commit message doesn't count because a mail program changed it" {
  copied = patch_text.replace("old@example.org", "old@example.org<mailto:old@example.org>")
  thread = thread_of([("Old Hand", 0, "No.\n\nDa: Ann\nInviato: martedì\n\n{copied}")])
  expect Review.of(thread).approvals.is_empty()
}

test "a tag that's typed in a copy of a copy is in doubt, and those that are copied aren't listed" {
  review = "Acked-by: Bo\n{outlook_header}{patch_text}"
  answer = "From: Bo\nSent: Friday\n\n{review}\nTested-by: Cy"
  expect approvers([("Bo", 0, review), ("Cy", 1, answer)]) == ["acked Bo", "other_mail Cy"]
}

table Preamble | text: Str {
  nothing      | ""
  attribution  | "Bo wrote:"
  spanish      | "-----Mensaje original-----\nDe: Bo\nEnviado el: martes"
  finnish      | "Lähettäjä: Bo\nLähetetty: tiistai"
  english      | "From: Di\nSent: Tuesday"
}

type Copying = not_at_all | with_marks | as_it_is(Preamble) | respaced | with_links

data Tagging { is_by_bo: Bool, parent: u8, typed: tags.Kind?, copying: Copying }
type Taggings = List<Tagging> where it.size <= 8

fn copy_of(lines: [Text], copying: Copying) -> Text {
  match copying {
    :not_at_all => ""
    :with_marks => lines.map(line => "> {line}").join("\n")
    :as_it_is(preamble) => "{preamble.text}\n\n{lines.join("\n")}"
    :respaced => lines.join("\n").replace(" <", "\t <")
    :with_links => lines.join("\n").replace(".org>", ".org<mailto:x@example.net>>")
  }
}

test "a tag counts just if it's typed, and the answered mail doesn't have it unmarked" (
  replies: Taggings,
) {
  // A copy of a diff, under a header that isn't known, would cast doubt on all the tags below it.
  var thread = cover_letter_of([]), fresh = List<(Size, Size)>()
  for reply in replies {
    (post, parent) = (thread.posts.size, Size(Int(reply.parent) % thread.posts.size))
    (name, answered) = (if reply.is_by_bo { "Bo" } else { "Cy" }, thread.posts[parent].mail.lines)
    tag = if reply.typed is some(kind) { "{kind.label}: {name} <{name}@example.org>" } else { "" }
    start = tag.cut(' ').0 + " {name}"
    if reply.typed is not none and not answered.any(line => line.starts_with(start)) {
      fresh.push((post, 2))
    }

    // Each tag is between quotations, so no words beside it show that it's been copied.
    text =
      "Point {post}.\n> {post} above\n{tag}\n> {post} below\n{copy_of(answered, reply.copying)}"
    thread.posts.push(Post { mail: mail_from(name, text), parent })
  }

  counted = Review.of(thread).tags.filter(given => given.doubt is none)
  expect counted.map(given => (given.post, given.line)) == fresh
}

test "a tag is taken for a copy only if it counted above, and the answered mail is there" {
  expect approvers([("Bo", 0, "  Acked-by: Bo"), ("Bo", 1, "Acked-by: Bo")]) == ["acked Bo"]
  var thread = thread_of([
    ("Bo", 0, "Acked-by: Bo"),
    ("Ann", 0, "May I add this?\nAcked-by: Bo"),
    ("Bo", 2, "Acked-by: Bo"),
    ("Bo", 1, "Acked-by: Bo"),
    ("Bo", 1, "Acked-by: Bo"),
  ])
  thread.posts[5].has_gap = true
  expect Review.of(thread).tags.map(given => given.doubt)
    == [none, :someone_else, none, :given_already, none]
}

const spanish_header = """
  -----Mensaje original-----
  De: Bo Chen <bo@example.org>
  Enviado el: martes, 5 de enero de 2027 9:00
  Para: fs@example.org
  Asunto: [PATCH] fs: flush
  """

// Bo approves, nacks, and then answers his first mail above a copy of it.
fn taken_back(header: Str) -> List<Text> {
  approval = "> +\t\treturn err;\n\nReviewed-by: {bo}"
  [
    two_checks.patch(),
    two_checks.reply(bo, 10, "b", approval),
    two_checks.reply(bo, 20, "b2", "Nacked-by: {bo}"),
    two_checks.reply(
      bo,
      30,
      "b b3",
      "I take this back, it corrupts data.\n\n{header}\n\n{approval}",
    ),
  ]
}

test "a copy of an approval lifts no Nacked-by and closes no comment" with scenarios {
  expected = """
    From: Ann Lee <ann@example.org>, 2027-01-05 09:00 UTC
    NACKED [PATCH] fs: flush
      Nacked-by: Bo Chen <bo@example.org>
      Not counted: Reviewed-by: Bo Chen <bo@example.org> (its giver has nacked it)
      ┏ the patch as a whole
      ┃ Bo Chen <bo@example.org>, 2027-01-05 09:20 UTC
      ┃ │ Nacked-by: Bo Chen <bo@example.org>
      ┗
      ┏ the patch as a whole
      ┃ Bo Chen <bo@example.org>, 2027-01-05 09:30 UTC, in a reply to Bo Chen
      ┃ │ I take this back, it corrupts data.
      ┃ │
      ┃ │ -----Mensaje original-----
      ┃ │ De: Bo Chen <bo@example.org>
      ┃ │ Enviado el: martes, 5 de enero de 2027 9:00
      ┃ │ Para: fs@example.org
      ┃ │ Asunto: [PATCH] fs: flush
      ┗

    """
  expect_status(taken_back(spanish_header), CommandResult { stdout: expected })
  with_tool(() => {
    overview = run_command("--status", input: taken_back("Bo Chen wrote:").join("")).stdout
    expect overview.contains("\nNACKED ") and overview.contains("│ I take this back")
  })
}

test "an approval counts again in answer to a mail that doesn't have it" with scenarios {
  var mails = taken_back(spanish_header)
  mails.push(two_checks.reply(ann, 40, "b b3 a", "The test was at fault."))
  mails.push(two_checks.reply(bo, 50, "b b3 a b4", "So it was.\n\nReviewed-by: {bo}"))
  expected = """
    From: Ann Lee <ann@example.org>, 2027-01-05 09:00 UTC
    APPROVED [PATCH] fs: flush
      Reviewed-by: Bo Chen <bo@example.org>

    """
  expect_status(mails, CommandResult { stdout: expected })
}

test "a Nacked-by that's given again in answer to the first is taken for a copy" with scenarios {
  mails = [
    two_checks.patch(),
    two_checks.reply(bo, 10, "b", "Nacked-by: {bo}"),
    two_checks.reply(bo, 20, "b b2", "Reviewed-by: {bo}"),
    two_checks.reply(bo, 30, "b b3", "It does deadlock.\n\nNacked-by: {bo}"),
  ]
  expected = """
    From: Ann Lee <ann@example.org>, 2027-01-05 09:00 UTC
    OPEN [PATCH] fs: flush
      Reviewed-by: Bo Chen <bo@example.org>
      Not counted: Nacked-by: Bo Chen <bo@example.org> (it's been given, and the answered mail has it, so it may be a copy)
      ┏ the patch as a whole
      ┃ Bo Chen <bo@example.org>, 2027-01-05 09:10 UTC
      ┃ │ Nacked-by: Bo Chen <bo@example.org>
      ┃   Bo Chen <bo@example.org>, 2027-01-05 09:30 UTC, answering Bo Chen
      ┃   │ It does deadlock.
      ┃   │
      ┃   │ Nacked-by: Bo Chen <bo@example.org>
      ┗

    """
  expect_status(mails, CommandResult { stdout: expected })
}

// Tags below another diff

test "an approval that may be for a suggested diff doesn't count for the patch" {
  suggestion = "Or this:\n--- a/x\n+++ b/x\n@@ -1 +1 @@\n-a\n+b"
  expect approvers([("Bo", 0, suggestion), ("Cy", 1, "Tested-by: Cy")]) == ["other_diff Cy"]
}

const new_version: Text = patch_text.replace("flags);", "0);")

// What a reply has besides a tag. Its copies are of the patch.
table Content    | has_own_diff: Bool {
  words          | false
  quoted_diff    | false
  whole_copy     | false
  commented_copy | false
  wrapped_copy   | false
  diff           | true
  above_copy     | true
  below_copy     | true
  below_marks    | true
  below_header   | true
  damaged        | true
  same_again     | true
}

fn text_of(content: Content) -> Text {
  match content {
    :words => "Hm."
    :quoted_diff => patch_text.lines().map(line => "> {line}").join("\n")
    :whole_copy => outlook_header + patch_text
    :commented_copy => outlook_header + patch_text.replace("put(page);", "put(page);\n- why?\n+1")
    :wrapped_copy =>
      outlook_header + patch_text.replace(" mapping,", "\nmapping,").replace("\t", " ")
    :diff => new_version
    :above_copy => "{new_version}\n{outlook_header}{patch_text}"
    :below_copy => "{outlook_header}{patch_text}\n{new_version}"
    :below_marks => "{outlook_header}> -\tput(page);\n{new_version}"
    :below_header => outlook_header + new_version
    :damaged => outlook_header + new_version.replace(" mapping,", "\nmapping,")
    :same_again => "{outlook_header}{patch_text}\n{patch_text}"
  }
}

type Replies = List<(Content, u8)> where it.size <= 8

test "a tag counts just if no reply above it has a diff of its own" (replies: Replies) {
  var thread = thread_of([]), is_below_diff: List<Bool> = [false], has_diff: List<Bool> = [false]
  for (content, choice) in replies {
    // Only a reply to the patch has it to copy.
    is_copy = not content.has_own_diff and content is not :words | :quoted_diff
    parent = Size(if is_copy { 0 } else { Int(choice) % thread.posts.size })
    name = "R{thread.posts.size}"
    thread.posts.push(Post {
      mail: mail_from(name, "Acked-by: {name}\n\n{text_of(content)}"),
      parent,
    })

    is_below_diff.push(is_below_diff[parent] or has_diff[parent])
    has_diff.push(content.has_own_diff)
  }

  review = Review.of(thread)
  for post in 1..thread.posts.size {
    found = (review.approvals + review.doubted).filter(
      given => given.post == post and given.kind == :acked
    )
    expect found.map(given => given.doubt) == [if is_below_diff[post] { :other_diff } else { none }]
  }
}

test "each kind of reply casts doubt on a tag below it, or not, even through a copy of it" {
  content = each(Content.all)
  between = each("Yes.", "Yes.\n{outlook_header}{text_of(content)}")
  found = approvers([("Bo", 0, text_of(content)), ("Di", 1, between), ("Cy", 2, "Tested-by: Cy")])
  expect found.has(if content.has_own_diff { "other_diff Cy" } else { "tested Cy" })
}

test "an approval far below a new version isn't counted for the old one" with scenarios {
  mails = [
    one_call.patch(),
    one_call.reply(
      ann,
      10,
      "v",
      """
        Here's v2.

        --- a/f.c
        +++ b/f.c
        @@ -10 +10 @@
        -old();
        +new();
        """,
    ),
    one_call.reply(bo, 20, "v q", "Is it tested?"),
    one_call.reply(ann, 30, "v q a", "Yes."),
    one_call.reply(bo, 40, "v q a t", "Good.\n\nReviewed-by: Bo Chen <bo@example.org>"),
    one_call.reply(
      cy,
      50,
      "c",
      """
        The first one is fine.

        Acked-by: Cy Diaz <cy@example.org>
        """,
    ),
  ]
  expected = """
    Subject: [PATCH] fs: wait for the flush
    From: Ann Lee <ann@example.org>, 2027-01-05 09:00 UTC

           Wait for it.

           Signed-off-by: Ann Lee <ann@example.org>
           ---
           --- a/f.c
           +++ b/f.c
           @@ -10,2 +10,2 @@
    10     -       flush(inode);
       10  +       flush_wait(inode);
    11 11          return 0;

    Other comments:
      ┏ the patch as a whole
      ┃ Ann Lee <ann@example.org>, 2027-01-05 09:10 UTC
      ┃ │ Here's v2.
      ┃ │
      ┃ │ --- a/f.c
      ┃ │ +++ b/f.c
      ┃ │ @@ -10 +10 @@
      ┃ │ -old();
      ┃ │ +new();
      ┃   Bo Chen <bo@example.org>, 2027-01-05 09:20 UTC, answering Ann Lee
      ┃   │ Is it tested?
      ┃     Ann Lee <ann@example.org>, 2027-01-05 09:30 UTC, answering Bo Chen
      ┃     │ Yes.
      ┃       Bo Chen <bo@example.org>, 2027-01-05 09:40 UTC, answering Ann Lee
      ┃       │ Good.
      ┃       │
      ┃       │ Reviewed-by: Bo Chen <bo@example.org>
      ┗
      ┏ the patch as a whole
      ┃ Cy Diaz <cy@example.org>, 2027-01-05 09:50 UTC
      ┃ │ The first one is fine.
      ┃ │
      ┃ │ Acked-by: Cy Diaz <cy@example.org>
      ┗

    Approvals:
      Acked-by: Cy Diaz <cy@example.org>

    Not counted as approvals:
      Reviewed-by: Bo Chen <bo@example.org>
        from Bo Chen <bo@example.org>, 2027-01-05 09:40 UTC: it's below a reply that has a diff of its own

    """
  expect_run("", mails, CommandResult { stdout: expected })
}

test "the approval of an attached new version isn't counted for the old one" with scenarios {
  attached = two_checks.reply(
    ann,
    20,
    "b a",
    """
      --x
      Content-Type: text/plain

      Right, new version attached.
      --x
      Content-Type: text/x-patch; name="v2.patch"
      Content-Disposition: attachment; filename="v2.patch"

      --- a/fs/f.c
      +++ b/fs/f.c
      @@ -10 +10,3 @@
       \terr = flush(inode);
      +\tif (err)
      +\t\tgoto out;
      --x--
      """,
  )
  mails: List<Text> = [
    two_checks.patch(),
    two_checks.reply(bo, 10, "b", "> +\t\treturn err;\n\nThis leaks the lock."),
    attached.replace("Subject:", "Content-Type: multipart/mixed; boundary=\"x\"\nSubject:"),
    two_checks.reply(bo, 30, "b a b2", "> +\t\tgoto out;\n\nThat's it.\n\nReviewed-by: {bo}"),
  ]
  expected = """
    Subject: [PATCH] fs: flush
    From: Ann Lee <ann@example.org>, 2027-01-05 09:00 UTC

           Wait for it.

           Signed-off-by: Ann Lee <ann@example.org>
           ---
           diff --git a/fs/f.c b/fs/f.c
           --- a/fs/f.c
           +++ b/fs/f.c
           @@ -10,3 +10,6 @@
    10 10          err = flush(inode);
       11  +       if (err)
       12  +               return err;
           ┏ fs/f.c, new line 12 (added)
           ┃ Bo Chen <bo@example.org>, 2027-01-05 09:10 UTC
           ┃ │ This leaks the lock.
           ┃   Ann Lee <ann@example.org>, 2027-01-05 09:20 UTC, answering Bo Chen
           ┃   │ Right, new version attached.
           ┃   │
           ┃   │ --- a/fs/f.c
           ┃   │ +++ b/fs/f.c
           ┃   │ @@ -10 +10,3 @@
           ┃   │         err = flush(inode);
           ┃   │ +       if (err)
           ┃   │ +               goto out;
           ┃     Bo Chen <bo@example.org>, 2027-01-05 09:30 UTC, answering Ann Lee
           ┃     │ That's it.
           ┃     │
           ┃     │ Reviewed-by: Bo Chen <bo@example.org>
           ┗
       13  +       if (n > max)
    11 14                  n = max;
    12 15          return 0;

    Approvals: none

    Not counted as approvals:
      Reviewed-by: Bo Chen <bo@example.org>
        from Bo Chen <bo@example.org>, 2027-01-05 09:30 UTC: it's below a reply that has a diff of its own

    """
  expect_run("", mails, CommandResult { stdout: expected })
}

test "a copied diff casts no doubt, but a header that names the sender does" with scenarios {
  mails = [
    one_call.patch(),
    one_call.reply(
      bo,
      10,
      "b",
      """
        -----Original Message-----
        From: Bo Chen <bo@example.org>
        Sent: Tuesday, January 5, 2027 9:00 AM
        To: linux-fsdevel@example.org
        Subject: [PATCH] fs: wait for the flush

        > +\tflush_wait(inode);

        Fine.

        Reviewed-by: Bo Chen <bo@example.org>
        """,
    ),
    one_call.reply(
      cy,
      20,
      "c",
      """
        Is it tested?

        -----Original Message-----
        From: Ann Lee <ann@example.org>
        Sent: Tuesday, January 5, 2027 9:00 AM
        To: linux-fsdevel@example.org
        Subject: [PATCH] fs: wait for the flush

        Wait for it.

        Signed-off-by: Ann Lee <ann@example.org>
        ---
        --- a/f.c
        +++ b/f.c
        @@ -10,2 +10,2 @@
        -\tflush(inode);
        +\tflush_wait(inode);
         \treturn 0;
        """,
    ),
    one_call.reply(
      di,
      30,
      "c d",
      """
        > Is it tested?

        Yes.

        Tested-by: Di Wu <di@example.org>
        """,
    ),
  ]
  expected = """
    Subject: [PATCH] fs: wait for the flush
    From: Ann Lee <ann@example.org>, 2027-01-05 09:00 UTC

           Wait for it.

           Signed-off-by: Ann Lee <ann@example.org>
           ---
           --- a/f.c
           +++ b/f.c
           @@ -10,2 +10,2 @@
    10     -       flush(inode);
       10  +       flush_wait(inode);
           ┏ f.c, new line 10 (added)
           ┃ Bo Chen <bo@example.org>, 2027-01-05 09:10 UTC
           ┃ │ Fine.
           ┃ │
           ┃ │ Reviewed-by: Bo Chen <bo@example.org>
           ┗
    11 11          return 0;

    Other comments:
      ┏ the patch as a whole
      ┃ Cy Diaz <cy@example.org>, 2027-01-05 09:20 UTC
      ┃ │ Is it tested?
      ┃   Di Wu <di@example.org>, 2027-01-05 09:30 UTC, answering Cy Diaz
      ┃   │ Yes.
      ┃   │
      ┃   │ Tested-by: Di Wu <di@example.org>
      ┗

    Approvals:
      Tested-by: Di Wu <di@example.org>

    Not counted as approvals:
      Reviewed-by: Bo Chen <bo@example.org>
        from Bo Chen <bo@example.org>, 2027-01-05 09:10 UTC: it's below another mail's header, so it may be a quotation

    """
  expect_run("", mails, CommandResult { stdout: expected })
}
