import ./samples { dated_thread_of }

// Returns whether each line of a post is from the thread.
fn found(thread: Thread, post: Size) -> List<Bool> {
  var wording = Wording.of(thread)
  lines = thread.posts[post].mail.lines.map(raw => quoting.parse(raw))
  List.filled_by(lines.size, at => wording.has(post, lines, at))
}

fn found_in(text: Str) -> List<Bool> {
  var thread =
    dated_thread_of([("Bo", 0, "It leaks if n > max here.\nOr if n >= 1.\n>= 0"), ("Cy", 0, text)])
  thread.posts[0].mail.subject = "[PATCH] fs: pages"
  found(thread, 2)
}

test "a line is from the thread if an earlier mail has it, or enough of it" {
  quoted = each(
    ">  }",
    ">  > +  if (err)",
    "> It leaks if",
    "> ... mapping, flags);",
    "> Subject: [PATCH] fs: pages",
    "> >= 0",
    "> Or if n\n> >= 1.",
    "> It\n> leaks if n\n> > max\n> here.",
  )
  expect not found_in(quoted).has(false)
}

test "a line isn't from the thread for a word or two, or for another's typing the same" {
  expect found_in(each("> leaks", "> It leaks memory.", "> +\tif (err) <-- no", ">= 0")) == [false]
}

test "a later mail doesn't count, and an answer is later whatever its date" {
  var thread = dated_thread_of([("Bo", 0, "> It leaks."), ("Cy", each(0, 1), "It leaks.")])
  expect found(thread, 1) == [false]
  thread.posts[2].mail.sent = Moment.epoch()
  expect found(thread, 1) == [thread.posts[2].parent == 0]
}
