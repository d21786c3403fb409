import ./samples { thread_of }

fn shows(replies: [(Str, Size, Str)], excerpt: Str) -> Bool {
  thread = thread_of(replies)
  write(thread, Review.of(thread)).contains(excerpt)
}

test "a discussion is beneath its line, and an answer to part of a comment quotes that part" {
  expect shows([("Bo", 0, "> -\tput(page);\nWhy?\nAnd how?"), ("Ann", 1, "> Why?\nIt leaks.")], """
    11     -       put(page);
           ┏ fs/a.c, old line 11 (removed)
           ┃ Bo <bo@example.org>
           ┃ │ Why?
           ┃ │ And how?
           ┃   Ann <ann@example.org>, answering Bo
           ┃   │ > Why?
           ┃   │ It leaks.
           ┗
       21  +       err =
    """)
}

test "an uncertain discussion is written once, and each of its lines says so" {
  replies: List<(Str, Size, Str)> = [("Bo", 0, "> +\tif (err)\nHm.")]
  expect shows(replies, """
       22  +       if (err)
           ┏ UNCERTAIN: this could be on any of these
           ┃   - fs/a.c, new line 22 (added)
           ┃   - fs/b.c, new line 51 (added)
           ┃ Bo <bo@example.org>
           ┃ │ Hm.
    """)
  expect shows(replies, """
       51  +       if (err)
           ? UNCERTAIN: Bo's comment under fs/a.c, new line 22 (added) could be here
    """)
}

test "comments with no line come after the patch" {
  expect shows([("Bo", 0, "Hello.\n> +mystery\nWhat\u{1b}?")], """
    Other comments:
      ┏ the patch as a whole
      ┃ Bo <bo@example.org>
      ┃ │ Hello.
      ┗
      ┏ NOT FOUND: what this quotes isn't in the patch or its thread
      ┃ Bo <bo@example.org>
      ┃ │ > +mystery
      ┃ │ What�?
      ┗
    """)
}

test "approvals come last, apart from those that don't count" {
  expect shows([("Bo", 0, "acked-by: Bo <bo@example.org>\nTested-by: Cy <cy@example.org>")], """
    Approvals:
      Acked-by: Bo <bo@example.org>

    Not counted as approvals:
      Tested-by: Cy <cy@example.org>
        from Bo <bo@example.org>: it doesn't name its sender
    """)
}

test "a comment that may be on a line or on none says so" {
  expect shows([("Bo", 0, "Hm.\n> -\tput(page);\nHm."), ("Ann", 1, "> Hm.\nWhat?")], """
    11     -       put(page);
           ┏ fs/a.c, old line 11 (removed)
           ┃ Bo <bo@example.org>
           ┃ │ Hm.
           ┗
           ┏ UNCERTAIN: this could be on any of these
           ┃   - fs/a.c, old line 11 (removed)
           ┃   - something other than a line of the patch
           ┃ Ann <ann@example.org>, in a reply to Bo
    """)
}

test "a pasted log is printed in full with the comment below it" {
  expect shows([("Bo", 0, "I get:\n> BUG: oops\n> at a\n> at b\n> at c\nPlease fix.")], """
    │ > BUG: oops
      ┃ │ > at a
      ┃ │ > at b
      ┃ │ > at c
      ┃ │ Please fix.
    """)
}

test "words that look like a signature or an attribution are printed" {
  text = each(
    "I get this:\n--\nBUG: oops at flush_journal\nPlease fix.",
    "Here is the test for 4k blocks that I wrote:\nmkfs -b 4096",
    "As Dave wrote:\nit leaks.",
  )
  expect shows([("Bo", 0, text)], text.lines().map(line => "  ┃ │ {line}\n").join(""))
}

fn report_for(path: Str, replies: [(Str, Size, Str)]) -> Text {
  thread = thread_of(replies)
  write(thread, Review.of(thread), [path])
}

test "another file's diff and discussions are left out, but not an approval that's given there" {
  replies: List<(Str, Size, Str)> = [
    ("Bo", 0, "> diff --git a/fs/a.c b/fs/a.c\nMove it.\n> -\tput(page);\nGood.\n\nAcked-by: Bo"),
    ("Cy", 0, "> +\tif (err)\nHm."),
  ]
  expect report_for("fs/b.c", replies) == """
    Subject:
    From: Ann <ann@example.org>

           Free the page.

           Reviewed-by: Old Hand <old@example.org>
           Signed-off-by: Ann <ann@example.org>
           ---
           diff --git a/fs/b.c b/fs/b.c
           --- a/fs/b.c
           +++ b/fs/b.c
           @@ -50,2 +50,4 @@ int second(void)
    50 50          err = sync();
       51  +       if (err)
           ┏ UNCERTAIN: this could be on any of these
           ┃   - fs/a.c, new line 22 (added)
           ┃   - fs/b.c, new line 51 (added)
           ┃ Cy <cy@example.org>
           ┃ │ Hm.
           ┗
       52  +               return err;
    51 53   }
           --
           2.43.0

    Approvals:
      Acked-by: Bo

    Not shown: 1 of 2 files

    """
}

test "a comment that may be on another file or on no line is among the other comments" {
  replies: List<(Str, Size, Str)> = [
    ("Bo", 0, "Hm.\n> -\tput(page);\nHm."),
    ("Ann", 1, "> Hm.\nWhat?"),
  ]
  expect report_for("fs/b.c", replies).contains("""
    Other comments:
      ┏ the patch as a whole
      ┃ Bo <bo@example.org>
      ┃ │ Hm.
      ┗
      ┏ UNCERTAIN: this could be on any of these
      ┃   - fs/a.c, old line 11 (removed)
      ┃   - something other than a line of the patch
      ┃ Ann <ann@example.org>, in a reply to Bo
      ┃ │ What?
      ┗

    Approvals: none
    """)
  expect report_for(each("fs/a.c", "fs/b.c", "fs"), replies).count("What?") == 1
}
