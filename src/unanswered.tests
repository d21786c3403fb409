import server/scenarios { CommandResult }
import ./main { expect_status }
import ./people { Person }
import ./posting { ann, bo, cy, di, patch_by, posted }
import ./samples { cover_letter_of, dated_thread_of }

// Returns the first line of each discussion that's open.
fn open_in(thread: Thread, cover: [Vote] = []) -> List<Text> {
  review = Review.of(thread)
  discussions(thread, review, standing.settle(thread, review, cover))
    .map(discussion => review.comments[discussion.turns[0].comment].text[0])
}

fn open_after(replies: [(Str, Size, Str)]) -> List<Text> { open_in(dated_thread_of(replies)) }

const removed = "> -\tput(page);\n"

// A line of code, a file's header, a hunk's header, an uncertain line and one that isn't found.
const diff_quotes: List<Text> = [
  removed,
  "> +++ b/fs/a.c\n",
  "> @@ -50,2 +50,4 @@ int second(void)\n",
  "> +\tif (err)\n",
  "> +mystery\n",
]

const other_quotes: List<Text> = ["", "> Free the page.\n", "> 2.43.0\n"]

test "a comment is open unless it's the sender's" {
  text = "{each(diff_quotes + other_quotes)}Why?"
  expect open_after([("Bo", 0, text)]) == ["Why?"] and open_after([("Ann", 0, text)]).is_empty()
}

test "the sender closes every comment that they write beneath, and no other" {
  first: List<(Str, Size, Str)> = [("Bo", 0, "{removed}Why?"), ("Cy", 1, "> Why?\nAnd how?")]
  expect open_after(first + [("Ann", 2, "> And how?\nSo.")]).is_empty()
  expect open_after(first + [("Ann", 1, "> Why?\nSo.")]) == ["Why?"]
  expect open_after(first + [("Ann", 2, "> And how?\nSo."), ("Bo", 3, "> So.\nNo.")]) == ["Why?"]
}

test "the sender's reply to a mail, or a tag in it, closes only what's off the diff" {
  (quote, is_open) = each((each(diff_quotes), true), (each(other_quotes), false))
  expected: List<Text> = if is_open { ["Why?"] } else { [] }
  expect open_after([("Bo", 0, "{quote}Why?"), ("Ann", 1, "{removed}Oh.")]) == expected
  expect open_after([("Bo", 0, "{quote}Why?\n\n{each("Acked", "Tested")}-by: Bo")]) == expected
}

test "the sender's reply has to be to that very mail" {
  var thread = dated_thread_of([("Bo", 0, "Why?"), ("Ann", 1, "{removed}Oh.")])
  thread.posts[2].has_gap = true
  expect open_in(thread) == ["Why?"]
  expect open_after([("Bo", 0, "Why?"), ("Cy", 1, "Acked-by: Cy"), ("Ann", 2, "{removed}Oh.")])
    == ["Why?"]
}

test "a tag closes an answer in its mail, if it counts and isn't a Nacked-by" {
  (tag, is_closed) = each(("Tested-by: Bo", true), (each("Tested-by: Cy", "Nacked-by: Bo"), false))
  replies: List<(Str, Size, Str)> = [("Ann", 0, "{removed}Odd."), ("Bo", 1, "> Odd.\nYes.\n{tag}")]
  expect open_after(replies).is_empty() == is_closed
}

test "only its writer's later approval closes a comment" {
  comment: (Str, Size, Str) = ("Bo", 0, "{removed}Why?")
  approval: (Str, Size, Str) = ("Bo", 0, "Reviewed-by: Bo")
  expect open_after([comment, approval]).is_empty() and open_after([approval, comment]) == ["Why?"]
  expect open_after([comment, ("Bo", 0, "Tested-by: Bo"), ("Cy", 0, "Acked-by: Cy")]) == ["Why?"]
  expect open_after([comment, approval, ("Bo", 0, "Nacked-by: Bo")]) == ["Why?", "Nacked-by: Bo"]

  var unordered = dated_thread_of([comment, approval])
  unordered.posts[each(1, 2)].mail.sent = none
  expect open_in(unordered) == ["Why?"]
}

test "a tag from the cover letter closes nothing" {
  cover = cover_letter_of([("Bo", 0, "Acked-by: Bo"), ("Bo", 0, "Reviewed-by: Bo")])
  passed = standing.settle(cover, Review.of(cover), [])
  expect open_in(dated_thread_of([("Bo", 0, "Why?")]), passed) == ["Why?"]
}

test "a reviewer isn't taken for the sender because a list gave both its address" {
  var thread = dated_thread_of([("Bo", 0, "Why?")])
  thread.posts[0].mail.author = Person { name: "Ann via fs", address: "fs@example.org" }
  thread.posts[1].mail.author = Person { name: "Bo via fs", address: "fs@example.org" }
  expect open_in(thread) == ["Why?"]
}

test "comments on the diff stay open until they're answered" with scenarios {
  mails = [
    posted(ann, 0, "p", "[PATCH] fs: wait for the flush", patch_by(ann)),
    posted(
      bo,
      10,
      "p r1",
      "Re: [PATCH] fs: wait for the flush",
      "Hi Ann,\n\n> -\tflush(inode);\n\nWho else calls this?\n\n> +\tflush_wait(inode);\n\nWhy wait?",
    ),
    posted(
      ann,
      11,
      "p r1 r2",
      "Re: [PATCH] fs: wait for the flush",
      "> Why wait?\n\nFor the error.",
    ),
    posted(
      di,
      12,
      "p r1 r3",
      "Re: [PATCH] fs: wait for the flush",
      "> Who else calls this?\n\nI wonder too.",
    ),
    posted(
      cy,
      13,
      "p r4",
      "Re: [PATCH] fs: wait for the flush",
      "> \treturn 0;\n\nReturn the error. With that fixed:\n\nAcked-by: {cy}",
    ),
    posted(
      di,
      14,
      "p r5",
      "Re: [PATCH] fs: wait for the flush",
      "Works for me.\n\nTested-by: {di}",
    ),
  ]
  expected = """
    From: Ann Lee <ann@example.org>, 2027-01-05 09:00 UTC
    OPEN [PATCH] fs: wait for the flush
      Acked-by: Cy Diaz <cy@example.org>
      Tested-by: Di Wu <di@example.org>
      ┏ f.c, old line 10 (removed)
      ┃ Bo Chen <bo@example.org>, 2027-01-05 09:10 UTC
      ┃ │ Who else calls this?
      ┃   Di Wu <di@example.org>, 2027-01-05 09:12 UTC, answering Bo Chen
      ┃   │ I wonder too.
      ┗
      ┏ f.c, new line 11 (unchanged, old line 11)
      ┃ Cy Diaz <cy@example.org>, 2027-01-05 09:13 UTC
      ┃ │ Return the error. With that fixed:
      ┃ │
      ┃ │ Acked-by: Cy Diaz <cy@example.org>
      ┗

    """
  expect_status(mails, CommandResult { stdout: expected })
}

test "a later approval closes comments, and the sender's own approves nothing" with scenarios {
  mails = [
    posted(ann, 0, "p", "[PATCH] fs: one", patch_by(ann)),
    posted(
      bo,
      10,
      "p r1",
      "Re: [PATCH] fs: one",
      "> -\tflush(inode);\n\nWho else calls this?\n\n> +\tflush_wait(inode);\n\nWhy wait?",
    ),
    posted(ann, 11, "p r1 r2", "Re: [PATCH] fs: one", "> Why wait?\n\nFor the error."),
    posted(
      bo,
      12,
      "p r1 r2 r3",
      "Re: [PATCH] fs: one",
      "> For the error.\n\nFine.\n\nReviewed-by: {bo}",
    ),
    posted(
      ann,
      1,
      "q",
      "[PATCH] fs: two",
      patch_by(ann, hunk: "@@ -10 +10,3 @@\n+\tsync(inode);\n \tflush(inode);\n+\tsync(inode);"),
    ),
    posted(
      bo,
      20,
      "q r4",
      "Re: [PATCH] fs: two",
      "> +\tsync(inode);\n\nNot needed.\n\nReviewed-by: {bo}",
    ),
    posted(di, 2, "s", "[PATCH] fs: three", patch_by(di)),
    posted(di, 30, "s r5", "Re: [PATCH] fs: three", "Acked-by: {di}"),
    posted(di, 31, "s r6", "Re: [PATCH] fs: three", "Reviewed-by: {bo}"),
  ]
  expected = """
    From: Ann Lee <ann@example.org>, 2027-01-05 09:00 UTC
    APPROVED [PATCH] fs: one
      Reviewed-by: Bo Chen <bo@example.org>

    From: Ann Lee <ann@example.org>, 2027-01-05 09:01 UTC
    OPEN [PATCH] fs: two
      Reviewed-by: Bo Chen <bo@example.org>
      ┏ UNCERTAIN: this could be on any of these
      ┃   - f.c, new line 10 (added)
      ┃   - f.c, new line 12 (added)
      ┃ Bo Chen <bo@example.org>, 2027-01-05 09:20 UTC
      ┃ │ Not needed.
      ┃ │
      ┃ │ Reviewed-by: Bo Chen <bo@example.org>
      ┗

    From: Di Wu <di@example.org>, 2027-01-05 09:02 UTC
    UNREVIEWED [PATCH] fs: three
      Acked-by: Di Wu <di@example.org>
      Not counted: Reviewed-by: Bo Chen <bo@example.org> (it doesn't name its sender)

    """
  expect_status(mails, CommandResult { stdout: expected })
}
