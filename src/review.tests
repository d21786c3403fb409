// Checks which line a comment is placed on.
import server/scenarios { CommandResult }
import ./main { expect_run }
import ./outlines { outline, verdicts }
import ./posting { Sample, ann, bo, cy, two_checks }
import ./samples { mail_from }
import ./threads { Post }

test "comments get their lines with no file name or header quoted" {
  expect outline([("Bo", 0, "Hi\n> -\tput(page);\nGone?\n>  \terr = sync();\n> +\tif (err)\nNo")])
    == [
      "general = Bo: Hi",
      "fs/a.c, old line 11 (removed) = Bo: Gone?",
      "fs/b.c, new line 51 (added) = Bo: No",
    ]
}

test "order settles a repeat, and without it the comment is uncertain" {
  expect outline([("Bo", 0, "> +\t\treturn err;\nLeak\n> diff --git a/fs/b.c b/fs/b.c")])
    == ["fs/a.c, new line 23 (added) = Bo: Leak"]
  expect outline([("Bo", 0, "> +\t\treturn err;\nLeak")])
    == ["fs/a.c, new line 23 (added) or fs/b.c, new line 52 (added) = Bo: Leak"]
}

test "each comment has its file and number, or all of those that it may have" with scenarios {
  text = """
    Check both.
    ---
    --- a/f.c
    +++ b/f.c
    @@ -10 +10,2 @@
    +\tif (err)
     \tflush();
    --- a/g.c
    +++ b/g.c
    @@ -20,2 +30,2 @@
    -\told();
    +\tif (err)
     \tsync();
    """
  two_files = Sample { ..two_checks, text }
  mails = [
    two_files.patch(),
    two_files.reply(bo, 10, "b", "> -\told();\n\nWho calls this?\n\n> +\tif (err)\n\nNot set yet."),
    two_files.reply(cy, 20, "c", "> +\tif (err)\n\nunlikely()?"),
  ]
  expected = """
    Subject: [PATCH] fs: flush
    From: Ann Lee <ann@example.org>, 2027-01-05 09:00 UTC

           Check both.
           ---
           --- a/f.c
           +++ b/f.c
           @@ -10 +10,2 @@
       10  +       if (err)
           ┏ UNCERTAIN: this could be on any of these
           ┃   - f.c, new line 10 (added)
           ┃   - g.c, new line 30 (added)
           ┃ Cy Diaz <cy@example.org>, 2027-01-05 09:20 UTC
           ┃ │ unlikely()?
           ┗
    10 11          flush();
           --- a/g.c
           +++ b/g.c
           @@ -20,2 +30,2 @@
    20     -       old();
           ┏ g.c, old line 20 (removed)
           ┃ Bo Chen <bo@example.org>, 2027-01-05 09:10 UTC
           ┃ │ Who calls this?
           ┗
       30  +       if (err)
           ┏ g.c, new line 30 (added)
           ┃ Bo Chen <bo@example.org>, 2027-01-05 09:10 UTC
           ┃ │ Not set yet.
           ┗
           ? UNCERTAIN: Cy Diaz's comment under f.c, new line 10 (added) could be here
    21 31          sync();

    Approvals: none

    """
  expect_run("", mails, CommandResult { stdout: expected })
}

test "a comment on something else isn't given to the line before that" {
  expect outline([("Bo", 0, "> -\tput(page);\n> +\tmystery();\nWhat?")])
    == ["not found = Bo: What?"]
}

test "a comment in a damaged hunk, or on nothing in the patch, gets no number" with scenarios {
  text = """
    --- a/f.c
    +++ b/f.c
    @@ -10,3 +10,3 @@
    -old();
    +new();
    @@ -20 +20 @@
    -before();
    +after();
    """
  damaged = Sample { ..two_checks, text }
  review = "> +new();\n\nWhy?\n\n> +elsewhere();\n\nAnd this?"
  expected = """
    Subject: [PATCH] fs: flush
    From: Ann Lee <ann@example.org>, 2027-01-05 09:00 UTC

           --- a/f.c
           +++ b/f.c
           @@ -10,3 +10,3 @@
           -old();
           +new();
           ┏ f.c, a damaged hunk
           ┃ Bo Chen <bo@example.org>, 2027-01-05 09:10 UTC
           ┃ │ Why?
           ┗
           @@ -20 +20 @@
    20     -before();
       20  +after();

    Other comments:
      ┏ NOT FOUND: what this quotes isn't in the patch or its thread
      ┃ Bo Chen <bo@example.org>, 2027-01-05 09:10 UTC
      ┃ │ > +elsewhere();
      ┃ │ And this?
      ┗

    Approvals: none

    """
  stderr = "review-comments: \"[PATCH] fs: flush\" from {ann}: "
    + "a hunk is damaged, so its lines have no numbers\n"
  mails = [damaged.patch(), damaged.reply(bo, 10, "b", review)]
  expect_run("", mails, CommandResult { exit_code: 1, stdout: expected, stderr })
}

test "a comment of one word isn't taken for a marked cut" {
  word = each("Trimmed", "cut", "- snipped")
  expect outline([("Bo", 0, "> -\tput(page);\n{word}"), ("Ann", 1, "> {word}\nThanks.")])
    == ["fs/a.c, old line 11 (removed) = Bo: {word} >Ann: Thanks."]
}

// Few texts, so that most lines are repeats.
table Code  | text: Str {
  added     | "+\tx;"
  deeper    | "+\t\tx;"
  removed   | "-\tx;"
  unchanged | " \tx;"
  brace     | "+}"
  other     | "+\ty;"
}

type Fate = cut | quoted | commented

// Quotes a mail as a reviewer would. A comment's text names the line that it's under.
fn answer(lines: [Text], fates: [Fate], tag: Str) -> Text {
  var text = ""
  for at, line in lines {
    fate = fates.get(at) else :quoted
    text.add(if fate == :cut { "[...]\n" } else { "> {line}\n" })
    if fate == :commented { text.add("{tag} {at}\n") }
  }

  text
}

test "each comment is shown once, and its true line is always among its places" (
  rows: List<(Code, Fate)>,
  loses_tabs: Bool,
) {
  patch_lines = rows.map(((code, _)) => "{code.text}")
  var text = answer(patch_lines, rows.map(((_, fate)) => fate), "on")
  if loses_tabs { text = text.replace("\t", " ") }
  review = Review.of(Thread {
    posts: [
      Post { mail: mail_from("Ann", patch_lines.join("\n")) },
      Post { mail: mail_from("Bo", text), parent: 0 },
    ],
  })

  commented = List.filled_by(rows.size, at => at).filter(at => rows[at].1 == :commented)
  expect review.discussions.size == commented.size
  for at, discussion in review.discussions {
    expect review.comments[discussion.turns[0].comment].text == ["on {commented[at]}"]
    expect discussion.verdict.lines().has(Size(commented[at]))
    if rows.all(((_, fate)) => fate != :cut) { expect discussion.verdict is :certain(_) }
  }
}

// Wrapped and shortened quotations

test "a wrapped or shortened line is still found" {
  quote = each(
    "> +  err = release_and_wait(page,\n> mapping, flags);",
    "> +  err = release_and_wait(page,\nmapping,\nflags);",
    "> +\n> err = release_and_wait(page, mapping, flags);",
    "> +\terr = release_and_wait(page, ...",
    "> mapping, flags);",
  )
  expect outline([("Bo", 0, "{quote}\nLong.")]) == ["fs/a.c, new line 21 (added) = Bo: Long."]
}

test "order settles a shortened line, and a shortened line settles others" {
  expect outline([("Bo", 0, "> +\t\treturn ...\nLeak\n> diff --git a/fs/b.c b/fs/b.c")])
    == ["fs/a.c, new line 23 (added) = Bo: Leak"]
  expect outline([("Bo", 0, "> +\tif (err)\nHm.\n> @@ -50,2 +50,4 @@")])
    == ["fs/a.c, new line 22 (added) = Bo: Hm."]
}

test "shortening a quoted line changes no comment's places" (
  rows: List<(Bool, Bool)>,
  position: u8,
) {
  patch_lines = rows.map(((is_lock, _)) => "+\t{if is_lock { "lock" } else { "flush" }}(page, 0);")
  var whole = "", shortened = ""
  for at, line in patch_lines {
    if not rows[at].1 { continue }
    whole.add("> {line}\nHm.\n")
    is_short = at == Int(position) % rows.size
    shortened.add("> {if is_short { line.replace("0);", "...") } else { line }}\nHm.\n")
  }

  expect verdicts(patch_lines, shortened) == verdicts(patch_lines, whole)
}

test "two parts of a repeated line may be from the same one" {
  expect outline([("Bo", 0, "> +\t\treturn\nHm.\n> return err;\nLeak")])[1]
    == "fs/a.c, new line 23 (added) or fs/b.c, new line 52 (added) = Bo: Leak"
}

test "a wrapped line is found when it's quoted again" {
  expect outline([
    ("Bo", 0, "> +  err = release_and_wait(page,\nmapping, flags);\n\nLong."),
    ("Cy", 1, ">> +  err = release_and_wait(page,\n> mapping, flags);\nSlow."),
  ])[1] == "fs/a.c, new line 21 (added) = Cy: Slow."
}

test "a refilled quotation isn't added to the comment above it" {
  expect outline([("Bo", 0, "Hi.\n> Free\n> the page.\nWhich?")])
    == ["general = Bo: Hi.", "the message, line 1 = Bo: Which?"]
}

// Returns the first comment of a reply to an added blank line and one other line.
fn first_comment(other_line: Str, text: Str) -> Comment {
  posts: List<Post> = [
    Post { mail: mail_from("Ann", "+\n{other_line}") },
    Post { mail: mail_from("Bo", text), parent: 0 },
  ]
  Review.of(Thread { posts }).comments[0]
}

test "code below a lone plus is a comment, unless it's the rest of a long line" {
  suggested = first_comment("+\tkfree(p);", "> +\nkfree(p);\nHere.")
  expect suggested.text == ["kfree(p);", "Here."] and suggested.sites == [:line(0)]
  wrapped = first_comment("+{"\t".repeat(8)}kfree(p);", "> +\nkfree(p);\nHere.")
  expect wrapped.text == ["Here."] and wrapped.sites == [:line(1)]
}
