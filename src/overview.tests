import ./samples { dated_thread_of }

fn overview_of(thread: Thread) -> Text {
  write(Series { threads: [0], missing: none }, [thread], [Review.of(thread)])
}

test "open discussions are whole, and in the report's order and form" {
  var thread = dated_thread_of([
    ("Bo", 0, "Hello.\n> +mystery\nWhat?\n> +\tif (err)\nHm."),
    ("Cy", 0, "> -\tput(page);\nWhy?"),
    ("Ann", 2, "> Why?\nIt leaks."),
    ("Cy", 3, "> It leaks.\nWhere?"),
  ])
  thread.posts[0].mail.subject = "[PATCH] \u{1b}[2J"
  for edit post in thread.posts { post.mail.sent = none }
  expect overview_of(thread) == """
    From: Ann <ann@example.org>
    OPEN [PATCH] �[2J
      Reviewed-by: Old Hand <old@example.org> (in the patch)
      ┏ fs/a.c, old line 11 (removed)
      ┃ Cy <cy@example.org>
      ┃ │ Why?
      ┃   Ann <ann@example.org>, answering Cy
      ┃   │ It leaks.
      ┃     Cy <cy@example.org>, answering Ann
      ┃     │ Where?
      ┗
      ┏ UNCERTAIN: this could be on any of these
      ┃   - fs/a.c, new line 22 (added)
      ┃   - fs/b.c, new line 51 (added)
      ┃ Bo <bo@example.org>
      ┃ │ Hm.
      ┗
      ┏ the patch as a whole
      ┃ Bo <bo@example.org>
      ┃ │ Hello.
      ┗
      ┏ NOT FOUND: what this quotes isn't in the patch or its thread
      ┃ Bo <bo@example.org>
      ┃ │ > +mystery
      ┃ │ What?
      ┗

    """
}

expect write_missing(Missing { runs: [(2, 2), (4, 5)], total: 6 }) == "MISSING 2, 4-5 of 6\n"
