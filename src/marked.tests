// Checks a reviewer's own lines that begin with ">", whether or not a comment is next to them.
import server/scenarios { CommandResult }
import ./main { expect_run, expect_status, patch_mail, review_all }
import ./outlines { outline, verdicts }
import ./posting { above_copy, ann, bo, cy, cy_approval, two_checks, typed_below }
import ./review { Review }
import ./samples { outlook_header, patch_text, thread_of }

// Marked lines that are next to a comment

test "marked lines that aren't from the thread stay with the comment above them" {
  below = each("", "\n\nAcked-by: Bo", "\n\n> +\tif (err)")
  pasted = each(">= 0, or it leaks.", "> BUG: oops")
  expect outline([("Bo", 0, "> -\tput(page);\nIt's\n{pasted}{below}")])
    == ["fs/a.c, old line 11 (removed) = Bo: It's/{pasted}"]
}

test "marked lines of the author's own are kept past a blank line, or straight above a quotation" {
  expect outline([("Bo", 0, "> -\tput(page);\nI get:\n> BUG: one\n\n> BUG: two")])
    == ["fs/a.c, old line 11 (removed) = Bo: I get:/> BUG: one/> BUG: two"]
  expect outline([("Bo", 0, "> -\tput(page);\nIt must be\n>= 0.\n> +\tif (err)")])
    == ["fs/a.c, old line 11 (removed) = Bo: It must be/>= 0."]
}

test "an answer below a pasted log is beneath the comment that pasted it" {
  expect outline([
    ("Bo", 0, "> -\tput(page);\nI get:\n> BUG: oops"),
    ("Ann", 1, "> I get:\n> > BUG: oops\nKnown."),
  ]) == ["fs/a.c, old line 11 (removed) = Bo: I get:/> BUG: oops >Ann: Known."]
}

test "a marked line is kept if the patch is a file with no id" {
  separator = "From mboxrd@z Thu Jan  1 00:00:00 1970"
  patch = patch_mail.replace("Message-ID", "X-ID")
  review = "Subject: Re: [PATCH] x\nIn-Reply-To: <p@example.org>\n\nIt must be\n>= 0."
  expect review_all("{separator}\n{patch}\n\n{separator}\n{review}").contains("│ >= 0.\n")
}

// Marked lines that are comments of their own

test "marked lines of the author's own are one comment, even if they outnumber those quoted" {
  expect outline([("Bo", 0, "> -\tput(page);\n>= 0,\n>= 1.\n\nAcked-by: Bo")])
    == ["fs/a.c, old line 11 (removed) = Bo: >= 0,/>= 1."]
  expect outline([("Bo", 0, ">= 0.\n> -\tput(page);\nWhy?")])
    == ["general = Bo: >= 0.", "fs/a.c, old line 11 (removed) = Bo: Why?"]
}

test "words at the end of a repeated line are settled by the lines around it" {
  remark = "> +\tif (err){each(" <-- no", "<-- no")}"
  expect outline([("Bo", 0, ">  \terr = sync();\n{remark}")])
    == ["fs/b.c, new line 51 (added) = Bo: {remark}"]
  expect outline([("Bo", 0, remark)])
    == ["fs/a.c, new line 22 (added) or fs/b.c, new line 51 (added) = Bo: {remark}"]
}

test "words at the end of a wrapped line are on that line" {
  expect outline([("Bo", 0, "> +\terr = release_and_wait(page,\n> mapping, flags); <-- no")])
    == ["fs/a.c, new line 21 (added) = Bo: > mapping, flags); <-- no"]
}

test "a changed line isn't put on a blank one for its sign, unless that's in its place" {
  patch_lines: List<Text> = ["+a();", "+", "+b();"]
  expect verdicts(patch_lines, "> +a();\n> + <-- why?") == [:certain(1)]
  expect verdicts(patch_lines, "> +b();\n> +\tc();") == [:certain(2)]
}

test "a marked comment is answered like any other" {
  answer = each("It's fine.", "> >> This leaks.\nIt's fine.", "> This leaks.\nIt's fine.")
  signed = "> -- \n> Bo\nIt's fine."
  expect outline([
    ("Bo", 0, "> -\tput(page);\n>> This leaks.\n-- \nBo"),
    ("Ann", 1, each(answer, signed)),
  ]) == ["fs/a.c, old line 11 (removed) = Bo: >> This leaks. >Ann: It's fine."]
}

test "a marked answer is beneath the comment that it begins with, or is below" {
  answer = each("> Why? It leaks.", "> Why?\n>> It leaks.")
  expect outline([
    ("Bo", 0, "> -\tput(page);\nWhy?\n>  \terr = sync();\nSlow."),
    ("Ann", 1, answer),
  ])[0] == "fs/a.c, old line 11 (removed) = Bo: Why? >Ann: {answer.lines().last() else ""}"
}

test "a marked line isn't a comment if another branch has it, or the answered mail is missing" {
  var thread = thread_of([("Bo", 0, "It leaks."), ("Cy", 0, "> It leaks.\n> -\tput(page);")])
  expect Review.of(thread).comments.size == 1
  thread.posts[2].mail.lines[0] = "> Something else."
  thread.posts[2].has_gap = true
  expect Review.of(thread).comments.size == 1
}

test "a marked signature or cut that the thread doesn't have isn't a comment" {
  expect outline([("Bo", 0, "> -\tput(page);\n{each("> -- \n> Ann\n> Acme", ">  [...]")}")]) == []
}

test "a marked line at the top of a copy doesn't make the copy its sender's words" {
  expect outline([("Bo", 0, "{outlook_header}>> This leaks.\n{patch_text}")])
    == ["general = Bo: >> This leaks."]
  var thread = thread_of([("Bo", 0, "{outlook_header}> A log.\n{patch_text}")])
  thread.posts[0].mail.lines.insert(0, "> A log.")
  expect Review.of(thread).comments.is_empty()
}

const attribution = "On Tue, Jan 5, 2027 at 9:00 AM Ann Lee wrote:"

test "a comment that begins with a mark is printed, and is open" with scenarios {
  text = "{attribution}\n> +\tif (n > max)\n\n>= here, or the last byte is lost."
  expected = """
    From: Ann Lee <ann@example.org>, 2027-01-05 09:00 UTC
    OPEN [PATCH] fs: flush
      Reviewed-by: Cy Diaz <cy@example.org>
      ┏ fs/f.c, new line 13 (added)
      ┃ Bo Chen <bo@example.org>, 2027-01-05 09:10 UTC
      ┃ │ >= here, or the last byte is lost.
      ┗

    """
  expect_status(
    [two_checks.patch(), cy_approval, two_checks.reply(bo, 10, "b", text)],
    CommandResult { stdout: expected },
  )
}

test "the sender's marked answer closes only the comment that it's below" with scenarios {
  review = "> +\t\treturn err;\n\nThis leaks the lock.\n\n> +\tif (n > max)\n\nIs this right?"
  answer = "> This leaks the lock.\n> > +\tif (n > max)\n> Is this right?\n\n>= would be wrong."
  mails = [
    two_checks.patch(),
    cy_approval,
    two_checks.reply(bo, 10, "b", review),
    two_checks.reply(ann, 20, "b a", answer),
  ]
  expected = """
    From: Ann Lee <ann@example.org>, 2027-01-05 09:00 UTC
    OPEN [PATCH] fs: flush
      Reviewed-by: Cy Diaz <cy@example.org>
      ┏ fs/f.c, new line 12 (added)
      ┃ Bo Chen <bo@example.org>, 2027-01-05 09:10 UTC
      ┃ │ This leaks the lock.
      ┗

    """
  expect_status(mails, CommandResult { stdout: expected })
}

test "words at the end of a quoted line are a comment on it, and a footer isn't" with scenarios {
  approval = """
    Reviewed-by: {cy}

    {attribution}
    > Wait for it.
    > [...]
    >  \t\tn = max;
    >  \treturn 0;
    >
    > _______________________________________________
    > fs mailing list
    > fs@example.org
    > https://example.org/mailman/listinfo/fs
    """
  remark = "> +\t\treturn err;   <-- leaks the lock"
  mails: List<Text> = [
    two_checks.patch(),
    two_checks.reply(cy, 5, "c", approval),
    two_checks.reply(bo, 10, "b", "{attribution}\n> +\tif (err)\n{remark}\n> +\tif (n > max)"),
    two_checks.reply(ann, 20, "b a", "> {remark}\n\nWill fix."),
  ]
  expected = """
    Subject: [PATCH] fs: flush
    From: Ann Lee <ann@example.org>, 2027-01-05 09:00 UTC

           Wait for it.

           Signed-off-by: Ann Lee <ann@example.org>
           ---
           diff --git a/fs/f.c b/fs/f.c
           --- a/fs/f.c
           +++ b/fs/f.c
           @@ -10,3 +10,6 @@
    10 10          err = flush(inode);
       11  +       if (err)
       12  +               return err;
           ┏ fs/f.c, new line 12 (added)
           ┃ Bo Chen <bo@example.org>, 2027-01-05 09:10 UTC
           ┃ │ > +             return err;   <-- leaks the lock
           ┃   Ann Lee <ann@example.org>, 2027-01-05 09:20 UTC, answering Bo Chen
           ┃   │ Will fix.
           ┗
       13  +       if (n > max)
    11 14                  n = max;
    12 15          return 0;

    Approvals:
      Reviewed-by: Cy Diaz <cy@example.org>

    """
  expect_run("", mails, CommandResult { stdout: expected })
}

test "a marked comment in an Outlook copy is printed" {
  text = above_copy("", ann, 0, typed_below(two_checks.text, "err;", ">> This leaks."))
  page = review_all((two_checks.patch() + two_checks.reply(bo, 10, "b", text)).bytes)
  expect page.contains("new line 12 (added)\n") and page.contains("│ >> This leaks.\n")
}

// Generated reviews

type Typed = words | pasted | shift | comparison | blank | quotation

test "each marked line that isn't from the thread is printed once, as typed" (
  kinds: List<Typed>,
  has_id: Bool,
) {
  lines = List.filled_by(kinds.size, at => match kinds[at] {
    :words => "Point {at}."
    :pasted => "> BUG {at}."
    :shift => ">> {at};"
    :comparison => ">= {at}."
    :blank => ""
    :quotation => "> +after"
  })

  separator = "From mboxrd@z Thu Jan  1 00:00:00 1970"
  patch = patch_mail.replace("Message-ID", if has_id { "Message-ID" } else { "X-ID" })
  review = "Subject: Re: [PATCH] x\nIn-Reply-To: <p@example.org>\n\n{lines.join("\n")}"
  text = review_all("{separator}\n{patch}\n\n{separator}\n{review}")
  for at, kind in kinds {
    if kind is not :blank | :quotation { expect text.count("│ {lines[at]}\n") == 1 }
  }
}

// What a reviewer's mail has below one line of the patch, or at its end. N stands for that line.
table Addition | text: Str                                | is_comment: Bool {
  nothing      | ""                                       | false
  comparison   | "\n>= N here."                           | true
  spaced       | "\n\n>> This leaks N.\n"                 | true
  escaped      | "\n>From N on, it leaks."                | true
  indented     | "\n  >= N."                              | true
  long         | "\n> One N,\n> two N,\n>\n> three N."    | true
  tag          | "\n> Acked-by: Bo # N"                   | true
  at_the_end   | "   <-- leaks N"                         | true
  cut          | "\n> [...]"                              | false
  attribution  | "\n> On 5 Jan, at 9:00,\n> Ann wrote:"   | false
  header       | "\n> From: Di\n> Sent: Monday\n> To: fs" | false
  signature    | "\n> RULE\n> Ann\n> Acme Labs"           | false
  footer       | "\n> RULE\n> fs mailing list\n> fs@example.org" | false
}

type Style = quoting | copying

fn Style.header(self, answered: Str) -> Text {
  if self == :copying { "From: {answered}\nSent: Tuesday\n\n" } else { "" }
}

fn Style.carry(self, line: Str) -> Text {
  if self == :quoting { "> {line}" } else { "{line}" }
}

test "each marked line that a reviewer types is a comment on its line, and can be answered" (
  additions: [Addition; 23],
  style: Style,
  answer_style: Style,
  approves: Bool,
) {
  var text = style.header("Ann"), typed = List<(Size, List<Text>)>()
  for row, line in patch_text.lines()[..additions.size] {
    // With no mark, words at the end of a line are an ordinary comment. And a comment below a blank
    // line is on the line above that.
    is_skipped = line.is_empty() or (style == :copying and additions[row] == :at_the_end)
    addition = if is_skipped { Addition.nothing } else { additions[row] }
    lines = (
      style.carry(line) + addition.text.replace("N", "{row}").replace("RULE", "_".repeat(47))
    ).lines().map(each => "{each}")
    text.add("{lines.join("\n")}\n")
    own = lines[if addition == :at_the_end { 0 } else { min(1, lines.size) }..]
    if addition.is_comment {
      typed.push((row, own.filter(each => each != "" and each != ">")))
    }
  }

  if approves { text.add("\nTested-by: Bo\n") }
  var answer = answer_style.header("Bo")
  for line in text.lines() {
    answer.add("{answer_style.carry(line)}\n")
    if typed.any(((_, own)) => own.last() == line) { answer.add("Will fix.\n") }
  }

  review = Review.of(thread_of([("Bo", 0, text), ("Ann", 1, answer)]))
  (comments, answers) = (
    review.comments.filter(each => each.post == 1 and not each.is_only_approval),
    review.comments.filter(each => each.post == 2),
  )
  expect comments.map(each => each.text) == typed.map(((_, own)) => own)
  for at, (row, _) in typed {
    expect comments[at].sites.has(:line(row))
    expect answers[at].text == ["Will fix."] and answers[at].answers == at
  }

  expect answers.size == typed.size and review.tags.all(given => given.kind == :tested)
}
