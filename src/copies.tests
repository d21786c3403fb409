// Checks replies that copy the answered mail under an Outlook header, with no ">" marks.
import random { Rng }
import server/scenarios { CommandResult }
import ./drawn { Line, Target }
import ./main { expect_run, expect_status, review_all }
import ./outlines { outline }
import ./posting { above_copy, ann, bo, cy_approval, two_checks, typed_below }
import ./report
import ./review { Review }
import ./samples { mail_from, outlook_header, patch_text, thread_of }
import ./threads { Post, Thread }

test "a patch that's copied with no marks is a quotation, with comments in it" {
  header = each("-----Original Message-----\nFrom: Ann\n", "From: Ann\nSent: Tuesday\nTo: Bo\n")
  text = "See below.\n{header}\n{patch_text.replace("put(page);", "put(page);\nWhy?")}"
  expect outline([("Bo", 0, text)])
    == ["general = Bo: See below.", "fs/a.c, old line 11 (removed) = Bo: Why?"]
}

test "code that's typed into a whole copy is kept, even if the patch has it" {
  copied = patch_text.replace("put(page);", "put(page);\nMove this up:\n+\tif (err)")
  expect outline([("Bo", 0, "{outlook_header}{copied}")])
    == ["fs/a.c, old line 11 (removed) = Bo: Move this up:/+\tif (err)"]
}

test "a copy that's cut may be out of order, or have a line of the patch twice" {
  text = "{outlook_header} \terr = sync();\nSlow.\n-\tput(page);\nWhy?\n-\tput(page);\nLeak."
  expect outline([("Bo", 0, text)]) == [
    "fs/b.c, new line 50 (unchanged, old line 50) = Bo: Slow.",
    "fs/a.c, old line 11 (removed) = Bo: Why?",
    "fs/a.c, old line 11 (removed) = Bo: Leak.",
  ]
}

test "an answer that a cut copy has already is kept" {
  review = "Done.\n{outlook_header}-\tput(page);\nWhy?\n \terr = sync();"
  answer = "From: Bo\nSent: Friday\n\n{review.replace(" \terr = sync();", "Done.")}"
  expect outline([("Bo", 0, review), ("Ann", 1, answer)])
    == ["general = Bo: Done.", "fs/a.c, old line 11 (removed) = Bo: Why? >Ann: Done."]
}

test "a blank line that's typed in a copy may stand for a cut" {
  text = "{outlook_header}+\terr = release_and_wait(page, mapping, flags);\n\n+\tif (err)\nHm."
  expect outline([("Bo", 0, text)])
    == ["fs/a.c, new line 22 (added) or fs/b.c, new line 51 (added) = Bo: Hm."]
}

test "suggested code is kept under an Outlook header, if the quotations have marks" {
  text = "From: Ann\nSent: Tuesday\n\n> -\tput(page);\nCall\n\tlock();\nhere."
  expect outline([("Bo", 0, text)]) == ["fs/a.c, old line 11 (removed) = Bo: Call/\tlock();/here."]
}

test "a blank line that the answered mail had quoted doesn't make a copy its sender's words" {
  review = ">\n> -\tput(page);\nWhy?"
  expect outline([("Bo", 0, review), ("Ann", 1, "From: Bo\nSent: Friday\n\n{review}")])
    == ["fs/a.c, old line 11 (removed) = Bo: Why?"]
}

// Wrapped copies

test "a comment below a wrapped line in a copy with no marks is on that line" {
  copied = patch_text.replace(" mapping, flags);", "\nmapping, flags);\nLong.")
  expect outline([("Bo", 0, "-----Original Message-----\n\n{copied}")])
    == ["fs/a.c, new line 21 (added) = Bo: Long."]
}

// Breaks a line between words, as a mail program does.
fn wrapped(line: Str, width: Int) -> Text {
  var text = "", column = 0
  for word in line.split(' ') {
    if column > 0 and column + word.size > width { column = 0 }
    text.add(if column == 0 { "\n{word}" } else { " {word}" })
    column += word.size + 1
  }

  text
}

test "a comment is on its line wherever the quotation is wrapped, with marks or without" {
  patch_lines = patch_text.lines()
  (line, width, mark) = (each(2..patch_lines.size - 2), each(24, 32, 44), each("> ", ""))
  var text = "-----Original Message-----\n"
  for at, raw in patch_lines {
    text.add(if raw.size > width { wrapped(mark + raw, width) } else { "\n{mark}{raw}" })
    if at == line { text.add("\nWhy?") }
  }

  review = Review.of(thread_of([("Bo", 0, text)]))
  expect review.comments.map(comment => comment.text) == [["Why?"]]
  expect review.comments[0].sites == [:line(Size(line))]
}

fn wrapped_copy(header: Str, text: Str, width: Int) -> Text {
  lines = text.lines().map(raw => if raw.size > width { wrapped(raw, width) } else { "\n{raw}" })
  "{header}\n{lines.join("")}"
}

test "a copy of a copy is a quotation however each is wrapped, and so is the header in it" {
  header = "From: Ann\nSent: Tuesday, January 5, 2027 9:00 AM Pacific Time\nSubject: x"
  review = wrapped_copy(header, patch_text.replace("flags);", "flags);\nLong."), each(32, 44, 80))
  answer = wrapped_copy("From: Bo\nSent: Friday", review, each(24, 44, 80))
  expect outline([("Bo", 0, review), ("Ann", 1, answer.replace("Long.", "Long.\nTrue."))])
    == ["fs/a.c, new line 21 (added) = Bo: Long. >Ann: True."]
}

test "the pieces of a wrapped line in a copy aren't comments, if one is typed between them" {
  review = "{outlook_header}+\terr = release_and_wait(page, mapping,\nflags);\n+\tif (err)"
  answer = "From: Bo\nSent: Friday\n\n{review.replace("mapping,", "mapping,\nWhy?")}"
  expect outline([("Bo", 0, review), ("Cy", 1, answer)])
    == ["fs/a.c, new line 21 (added) = Cy: Why?"]
}

test "a line that a copy has both whole and as a wrapped piece isn't taken for a typed one" {
  review = "flags);\n{outlook_header}+\terr = release_and_wait(page, mapping,\nflags);\n+\tif (err)"
  answer = "From: Bo\nSent: Friday\n\n{review.replace("mapping,", "mapping,\nWhy?")}"
  expect Review.of(thread_of([("Bo", 0, review), ("Cy", 1, answer)])).comments[1].text == ["Why?"]
}

// Copies of copies

const locked = "This returns with the inode locked."

const outlook_review =
  above_copy("See below.", ann, 0, typed_below(two_checks.text, "err;", locked))

test "an Outlook reply doesn't answer the comments that it only copies" with scenarios {
  mails: List<Text> = [
    two_checks.patch(),
    cy_approval,
    two_checks.reply(bo, 10, "b", outlook_review),
    two_checks.reply(ann, 20, "b a", above_copy("I am away until Monday.", bo, 10, outlook_review)),
  ]
  expected = """
    From: Ann Lee <ann@example.org>, 2027-01-05 09:00 UTC
    OPEN [PATCH] fs: flush
      Reviewed-by: Cy Diaz <cy@example.org>
      ┏ fs/f.c, new line 12 (added)
      ┃ Bo Chen <bo@example.org>, 2027-01-05 09:10 UTC
      ┃ │ This returns with the inode locked.
      ┗

    """
  expect_status(mails, CommandResult { stdout: expected })
}

test "answers that are typed into copies of copies are beneath what they answer" with scenarios {
  unlocks = "The caller unlocks it."
  answer = above_copy("Answered inline.", bo, 10, typed_below(outlook_review, locked, unlocks))
  retort = above_copy("One more point.", ann, 20, typed_below(answer, unlocks, "Not on this path."))
  mails: List<Text> = [
    two_checks.patch(),
    cy_approval,
    two_checks.reply(bo, 10, "b", outlook_review),
    two_checks.reply(ann, 20, "b a", answer),
    two_checks.reply(bo, 30, "b a b2", retort),
  ]
  expected = """
    Subject: [PATCH] fs: flush
    From: Ann Lee <ann@example.org>, 2027-01-05 09:00 UTC

           Wait for it.

           Signed-off-by: Ann Lee <ann@example.org>
           ---
           diff --git a/fs/f.c b/fs/f.c
           --- a/fs/f.c
           +++ b/fs/f.c
           @@ -10,3 +10,6 @@
    10 10          err = flush(inode);
       11  +       if (err)
       12  +               return err;
           ┏ fs/f.c, new line 12 (added)
           ┃ Bo Chen <bo@example.org>, 2027-01-05 09:10 UTC
           ┃ │ This returns with the inode locked.
           ┃   Ann Lee <ann@example.org>, 2027-01-05 09:20 UTC, answering Bo Chen
           ┃   │ The caller unlocks it.
           ┃     Bo Chen <bo@example.org>, 2027-01-05 09:30 UTC, answering Ann Lee
           ┃     │ Not on this path.
           ┗
       13  +       if (n > max)
    11 14                  n = max;
    12 15          return 0;

    Other comments:
      ┏ the patch as a whole
      ┃ Bo Chen <bo@example.org>, 2027-01-05 09:10 UTC
      ┃ │ See below.
      ┗
      ┏ the patch as a whole
      ┃ Ann Lee <ann@example.org>, 2027-01-05 09:20 UTC, in a reply to Bo Chen
      ┃ │ Answered inline.
      ┗
      ┏ the patch as a whole
      ┃ Bo Chen <bo@example.org>, 2027-01-05 09:30 UTC, in a reply to Ann Lee
      ┃ │ One more point.
      ┗

    Approvals:
      Reviewed-by: Cy Diaz <cy@example.org>

    """
  expect_run("", mails, CommandResult { stdout: expected })
}

test "each of a chain of Outlook replies answers the last, with its own line" with scenarios {
  var mails: List<Text> = [two_checks.patch()], text: Text = two_checks.text, path = "", turns = ""
  for at in 1..=24 {
    (sender, answered) = if at % 2 == 1 { (bo, ann) } else { (ann, bo) }
    text = above_copy("Point {at}.", answered, at - 1, text)
    path.add(" r{at}")
    mails.push(two_checks.reply(sender, at, path, text))
    margin = "  ┃ {"  ".repeat(min(at - 1, 8))}"
    answering = if at == 1 { "" } else { ", answering {answered.cut_text(" <").0}" }
    turns.add("{margin}{sender}, 2027-01-05 09:{at.zero_pad(2)} UTC{answering}\n")
    turns.add("{margin}│ Point {at}.\n")
  }

  others = "\nOther comments:\n  ┏ the patch as a whole\n{turns}  ┗\n"
  expected = review_all(two_checks.patch().bytes).replace("\nApprovals:", "{others}\nApprovals:")
  expect_run("", mails, CommandResult { stdout: expected })
}

// Drawn threads of Outlook replies to Outlook replies, with some ">" replies among them

data Written { post: Size, text: List<Text>, target: Target }

// `quoting` is the same thread, but with its last reply quoting with ">". With repeats, many
// comments are the same word, and no copy is cut.
data Drawn {
  thread: Thread,
  quoting: Thread,
  mails: List<List<Line>>,
  has_repeats: Bool,
  written: List<Written> = [],
  is_cut: Bool = false,
}

fn Drawn.write(edit self, edit rng: Rng, target: Target, may_repeat: Bool) -> List<Line> {
  number = @written.size
  var text: List<Text> = [
    if may_repeat and rng.below(2) == 0 { "Done." } else { "Point {number}." },
  ]
  if rng.below(3) == 0 { text.push("More on {number}.") }
  @written.push(Written { post: @mails.size, text, target })
  lines = text.map(words => Line { text: words, target: :comment(number) })
  if rng.below(2) == 0 { lines } else { [Line { text: "" }] + lines + [Line { text: "" }] }
}

fn draw_header(edit rng: Rng, answered: Str, minute: Int) -> List<Line> {
  banner = if rng.below(2) == 0 { "-----Original Message-----\n" } else { "" }
  "{banner}From: {answered}\nSent: 9:{minute}\nTo: fs@example.org\nSubject: x\n\n".lines()
    .map(text => Line { text })
}

fn post_of(name: Str, lines: [Line], parent: Size) -> Post {
  Post { mail: mail_from(name, lines.map(line => "{line.text}\n").join("")), parent }
}

fn Drawn.add_reply(edit self, edit rng: Rng, parent: Size) {
  var answered = copy @mails[parent]
  if not @has_repeats and rng.below(4) == 0 {
    @is_cut = true
    answered.truncate(answered.size - rng.below(answered.size / 4 + 1))
  }

  var marked = @write(edit rng, :whole_patch, @has_repeats)
  var copied = marked + draw_header(edit rng, @thread.posts[parent].mail.author.name, parent)
  for at, line in answered {
    copied.push(line)
    marked.push(Line { ..line, text: "> {line.text}" })
    if line.target is some(target) and rng.below(if target is :row(_) { 12 } else { 3 }) == 0 {
      // Straight above the same word, nothing could tell which of the two was typed.
      below = answered[at + 1..].first_where(other => other.target is not none)
      typed = @write(edit rng, target, @has_repeats and below?.text != "Done.")
      copied.extend(typed)
      marked.extend(typed)
    }
  }

  name = ["Ann", "Bo", "Cy"][rng.below(3)]
  @mails.push(if rng.below(4) == 0 { marked } else { copied })
  @quoting = @thread
  @quoting.posts.push(post_of(name, marked, parent))
  @thread.posts.push(post_of(name, @mails[@mails.size - 1], parent))
}

fn draw(seed: u32, has_repeats: Bool) -> Drawn {
  rows = patch_text.lines()
  lines = List.filled_by(rows.size, at => Line {
    text: rows[at],
    target: if rows[at].is_empty() or at >= rows.size - 2 { none } else { :row(at) },
  })

  var rng = random.new(seed)
  var truth = Drawn { thread: thread_of([]), quoting: thread_of([]), mails: [lines], has_repeats }
  for newest in 0..1 + rng.below(6) {
    truth.add_reply(edit rng, if rng.below(4) == 0 { rng.below(newest + 1) } else { newest })
  }

  truth
}

test "at any depth of copies, the comments are just those typed, each where it was typed" (
  seed: u32,
  has_repeats: Bool,
) {
  truth = draw(seed, has_repeats)
  comments = Review.of(truth.thread).comments
  expect comments.map(each => (each.post, each.text))
    == truth.written.map(each => (each.post, each.text))
  for at, written in truth.written {
    match written.target {
      :row(row) => {
        // Where a copy's end is cut off, order can't settle the repeated lines that it ends with.
        expect comments[at].sites.has(:line(row))
        if not truth.is_cut { expect comments[at].sites.size == 1 }
      }
      :comment(answered) => expect comments[at].answers == answered
      :whole_patch => {}
    }
  }
}

test "an Outlook reply has the same report as one that quotes with marks" (
  seed: u32,
  has_repeats: Bool,
) {
  truth = draw(seed, has_repeats)
  expect report.write(truth.thread, Review.of(truth.thread))
    == report.write(truth.quoting, Review.of(truth.quoting))
}
