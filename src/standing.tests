import server/scenarios { CommandResult }
import ./main { expect_status }
import ./posting { ann, bo, cy, di, patch_by, posted }
import ./samples { cover_letter_of, dated_thread_of }

fn tags_of(thread: Thread, cover: [Vote] = []) -> List<Vote> {
  settle(thread, Review.of(thread), cover)
}

// Writes each tag as its kind and its doubt, with "^" if it's passed.
fn outline(thread: Thread, cover: [Vote] = []) -> Text {
  tags_of(thread, cover)
    .map(
      vote => "{if vote.is_passed { "^" } else { "" }}{vote.tag.kind.name} {vote.tag.doubt?.name else ""}"
    )
    .map(text => "{text.trim()}")
    .join(", ")
}

fn cover_tags(replies: [(Str, Size, Str)]) -> List<Vote> { tags_of(cover_letter_of(replies)) }

test "a cover letter's tag passes only to a patch that was sent before it" {
  cover = cover_tags([("Bo", 0, "Acked-by: Bo\nAcked-by: Cy")])
  var patch = dated_thread_of([])
  expect outline(patch, cover) == "^acked"
  expect outline(patch, cover.map(vote => Vote { ..vote, sent: none })) == ""
  patch.posts[0].mail.sent = each(Moment.from_seconds(1), Moment.from_seconds(2), none)
  expect outline(patch, cover) == ""
}

test "a tag that's given again passes to a patch that was sent in between" {
  var patch = dated_thread_of([])
  patch.posts[0].mail.sent = Moment.from_seconds(1)
  expect outline(patch, cover_tags([("Bo", 0, "Acked-by: Bo"), ("Bo", 0, "Acked-by: Bo")]))
    == "^acked"
}

test "a tag doesn't pass to a patch that has it already" {
  cover = cover_tags([
    ("Bo", 0, "Acked-by: Bo"),
    ("Old Hand", 0, "reviewed-by: OLD HAND<old@example.org>"),
  ])
  expect cover.all(vote => vote.tag.counts())
  expect outline(dated_thread_of([("Bo", 0, "Acked-by: Bo")]), cover) == "acked"
  expect outline(dated_thread_of([("Bo", 0, " Acked-by: Bo")]), cover) == "acked indented, ^acked"
}

test "a cover letter's tag may be for part of the series" {
  text = each(
    "For 1-3:\nTested-by: Bo",
    "Tested-by: Bo\n\nEXCEPT: the last.",
    "Not patch ２.\n> These 2 patches free it.\nTested-by: Bo",
    "Tested-by: Bo # xfs",
  )
  expect outline(cover_letter_of([("Bo", 0, text)])) == "tested partial"
  expect outline(dated_thread_of([]), cover_tags([("Bo", 0, text)])) == ""
  expect outline(dated_thread_of([("Bo", 0, text)])) == "tested"
}

test "digits in a tag, a quotation, an attribution, a signature or another reply limit nothing" {
  text = each(
    "No exceptions.\nAcked-by: Bo <bo2@example.org>",
    "On 5 Jan, Ann wrote:\n> These 2 patches free it.\nAcked-by: Bo\n-- \nBo, +1 555 0100",
  )
  expect outline(cover_letter_of([("Cy", 0, "Not 2."), ("Bo", 0, text)])) == "acked"
}

test "a cover letter's Nacked-by passes whatever its words or date" {
  cover = cover_tags([("Bo", 0, "Except 1:\nNacked-by: Bo # xfs\nNacked-by: Cy")])
  var patch = dated_thread_of([])
  patch.posts[0].mail.sent = each(Moment.from_seconds(9), none)
  expect outline(patch, cover) == "^nacked"
}

test "a Nacked-by is dropped only if its giver approves later" {
  nack: (Str, Size, Str) = ("Bo", 0, "Nacked-by: Bo")
  ack: (Str, Size, Str) = ("Bo", 0, "Acked-by: Bo")
  expect outline(dated_thread_of([ack, nack, ack])) == "acked, acked"
  expect outline(dated_thread_of([nack, ack, nack])) == "acked overruled, nacked"
  expect outline(dated_thread_of([nack, ("Cy", 0, "Acked-by: Cy")])) == "nacked, acked"
  expect outline(dated_thread_of([nack, ("Bo", 0, "Tested-by: Bo\n Acked-by: Bo")]))
    == "nacked, tested overruled, acked indented"
  expect outline(dated_thread_of([("Ann", 0, "Nacked-by: Ann"), ("Ann", 0, "Acked-by: Ann")]))
    == "nacked, acked overruled"

  var unordered = dated_thread_of([nack, ack])
  unordered.posts[2].mail.sent = each(Moment.from_seconds(1), none)
  expect outline(unordered) == "nacked, acked overruled"
}

test "a Nacked-by is lifted only where it was given" {
  nack: (Str, Size, Str) = ("Bo", 0, "Nacked-by: Bo")
  later_ack: List<(Str, Size, Str)> = [("Cy", 0, "Hm."), ("Bo", 0, "Acked-by: Bo")]
  expect outline(dated_thread_of([nack]), cover_tags(later_ack)) == "nacked, ^acked overruled"
  expect outline(dated_thread_of(later_ack), cover_tags([nack])) == "acked overruled, ^nacked"
  expect outline(dated_thread_of([]), cover_tags([nack] + later_ack)) == "^acked"
  expect outline(dated_thread_of([]), cover_tags([nack, ("Bo", 0, "Acked-by: Bo # 2")]))
    == "^nacked"
}

test "a cover letter's approval reaches each patch, but closes no comment" with scenarios {
  mails = [
    posted(ann, 0, "c", "[PATCH 0/3] fs: flushes", "Flush errors were ignored."),
    posted(ann, 1, "c p2", "[PATCH 2/3] fs: two", patch_by(ann)),
    posted(ann, 2, "c p1", "[PATCH 1/3] fs: one", patch_by(ann)),
    posted(ann, 3, "c p3", "[PATCH 3/3] fs: three", patch_by(ann)),
    posted(bo, 10, "c p3 r1", "Re: [PATCH 3/3] fs: three", "> +\tflush_wait(inode);\n\nWhy wait?"),
    posted(bo, 11, "c r2", "Re: [PATCH 0/3] fs: flushes", "For the series:\n\nReviewed-by: {bo}"),
    posted(bo, 12, "c p2 r3", "Re: [PATCH 2/3] fs: two", "Reviewed-by: {bo}"),
    posted(cy, 13, "c p2 r4", "Re: [PATCH 2/3] fs: two", "Looks good.\n\nAcked-by: {cy}"),
  ]
  expected = """
    From: Ann Lee <ann@example.org>, 2027-01-05 09:00 UTC
    COVER [PATCH 0/3] fs: flushes
      Reviewed-by: Bo Chen <bo@example.org>
    APPROVED [PATCH 1/3] fs: one
      Reviewed-by: Bo Chen <bo@example.org> (from the cover letter)
    APPROVED [PATCH 2/3] fs: two
      Reviewed-by: Bo Chen <bo@example.org>
      Acked-by: Cy Diaz <cy@example.org>
    OPEN [PATCH 3/3] fs: three
      Reviewed-by: Bo Chen <bo@example.org> (from the cover letter)
      ┏ f.c, new line 10 (added)
      ┃ Bo Chen <bo@example.org>, 2027-01-05 09:10 UTC
      ┃ │ Why wait?
      ┗

    """
  expect_status(mails, CommandResult { stdout: expected })
}

test "a cover letter's tag that may be for part of the series isn't passed on" with scenarios {
  mails = [
    posted(ann, 0, "c", "[PATCH 00/02] fs: flushes", "Flush errors were ignored."),
    posted(ann, 1, "c p1", "[PATCH 01/02] fs: one", patch_by(ann)),
    posted(ann, 2, "c p2", "[PATCH 02/02] fs: two", patch_by(ann)),
    posted(bo, 10, "c r1", "Re: [PATCH 00/02] fs: flushes", "For patch 1:\n\nReviewed-by: {bo}"),
    posted(cy, 11, "c r2", "Re: [PATCH 00/02] fs: flushes", "Acked-by: {cy} # for xfs"),
    posted(di, 12, "c r3", "Re: [PATCH 00/02] fs: flushes", "Works for me.\n\nTested-by: {di}"),
  ]
  expected = """
    From: Ann Lee <ann@example.org>, 2027-01-05 09:00 UTC
    COVER [PATCH 00/02] fs: flushes
      Tested-by: Di Wu <di@example.org>
      Not counted: Reviewed-by: Bo Chen <bo@example.org> (it may be for part of the series)
      Not counted: Acked-by: Cy Diaz <cy@example.org> # for xfs (it may be for part of the series)
      ┏ the patch as a whole
      ┃ Bo Chen <bo@example.org>, 2027-01-05 09:10 UTC
      ┃ │ For patch 1:
      ┃ │
      ┃ │ Reviewed-by: Bo Chen <bo@example.org>
      ┗
    UNREVIEWED [PATCH 01/02] fs: one
      Tested-by: Di Wu <di@example.org> (from the cover letter)
    UNREVIEWED [PATCH 02/02] fs: two
      Tested-by: Di Wu <di@example.org> (from the cover letter)

    """
  expect_status(mails, CommandResult { stdout: expected })
}

test "a cover letter's approval reaches neither a later patch nor another version" with scenarios {
  mails = [
    posted(ann, 0, "c", "[PATCH 0/2] fs: flushes", "Flush errors were ignored."),
    posted(ann, 1, "c p1", "[PATCH 1/2] fs: one", patch_by(ann)),
    posted(ann, 2, "c p1 p2", "[PATCH 2/2] fs: two", patch_by(ann)),
    posted(bo, 10, "c r1", "Re: [PATCH 0/2] fs: flushes", "Reviewed-by: {bo}"),
    posted(ann, 15, "c p3", "[PATCH 3/2] fs: one more", patch_by(ann)),
    posted(ann, 20, "c d", "[PATCH v2 0/2] fs: flushes", "Flush errors were ignored."),
    posted(ann, 21, "c d q1", "[PATCH v2 1/2] fs: one", patch_by(ann, "Reviewed-by: {bo}\n")),
    posted(ann, 22, "c d q2", "[PATCH v2 2/2] fs: two", patch_by(ann)),
    posted(cy, 30, "c r2", "Re: [PATCH 0/2] fs: flushes", "Acked-by: {cy}"),
  ]
  expected = """
    From: Ann Lee <ann@example.org>, 2027-01-05 09:00 UTC
    COVER [PATCH 0/2] fs: flushes
      Reviewed-by: Bo Chen <bo@example.org>
      Acked-by: Cy Diaz <cy@example.org>
    APPROVED [PATCH 1/2] fs: one
      Reviewed-by: Bo Chen <bo@example.org> (from the cover letter)
      Acked-by: Cy Diaz <cy@example.org> (from the cover letter)
    APPROVED [PATCH 2/2] fs: two
      Reviewed-by: Bo Chen <bo@example.org> (from the cover letter)
      Acked-by: Cy Diaz <cy@example.org> (from the cover letter)
    APPROVED [PATCH 3/2] fs: one more
      Acked-by: Cy Diaz <cy@example.org> (from the cover letter)

    From: Ann Lee <ann@example.org>, 2027-01-05 09:20 UTC
    COVER [PATCH v2 0/2] fs: flushes
    CARRIED [PATCH v2 1/2] fs: one
      Reviewed-by: Bo Chen <bo@example.org> (in the patch)
    UNREVIEWED [PATCH v2 2/2] fs: two

    """
  expect_status(mails, CommandResult { stdout: expected })
}

test "a Nacked-by stands until its giver approves that patch" with scenarios {
  mails = [
    posted(ann, 0, "c", "[PATCH 0/2] fs: flushes", "Flush errors were ignored."),
    posted(ann, 1, "c p1", "[PATCH 1/2] fs: one", patch_by(ann)),
    posted(ann, 2, "c p2", "[PATCH 2/2] fs: two", patch_by(ann)),
    posted(bo, 10, "c p1 r1", "Re: [PATCH 1/2] fs: one", "Acked-by: {bo}"),
    posted(
      bo,
      11,
      "c p1 r2",
      "Re: [PATCH 1/2] fs: one",
      "> +\tflush_wait(inode);\n\nNo, this deadlocks.\n\nNacked-by: {bo}",
    ),
    posted(bo, 12, "c r3", "Re: [PATCH 0/2] fs: flushes", "For the rest:\n\nReviewed-by: {bo}"),
    posted(
      cy,
      20,
      "c p2 r4",
      "Re: [PATCH 2/2] fs: two",
      "> +\tflush_wait(inode);\n\nToo slow.\n\nNacked-by: {cy}",
    ),
    posted(cy, 21, "c p2 r5", "Re: [PATCH 2/2] fs: two", "I misread it.\n\nAcked-by: {cy}"),
    posted(
      ann,
      22,
      "c p2 r4 r6",
      "Re: [PATCH 2/2] fs: two",
      "> Too slow.\n>\n> Nacked-by: {cy}\n\nI measured it.",
    ),
  ]
  expected = """
    From: Ann Lee <ann@example.org>, 2027-01-05 09:00 UTC
    COVER [PATCH 0/2] fs: flushes
      Reviewed-by: Bo Chen <bo@example.org>
    NACKED [PATCH 1/2] fs: one
      Nacked-by: Bo Chen <bo@example.org>
      Not counted: Acked-by: Bo Chen <bo@example.org> (its giver has nacked it)
      Not counted: Reviewed-by: Bo Chen <bo@example.org> (its giver has nacked it)
      ┏ f.c, new line 10 (added)
      ┃ Bo Chen <bo@example.org>, 2027-01-05 09:11 UTC
      ┃ │ No, this deadlocks.
      ┃ │
      ┃ │ Nacked-by: Bo Chen <bo@example.org>
      ┗
    APPROVED [PATCH 2/2] fs: two
      Acked-by: Cy Diaz <cy@example.org>
      Reviewed-by: Bo Chen <bo@example.org> (from the cover letter)

    """
  expect_status(mails, CommandResult { stdout: expected })
}

test "a cover letter's Nacked-by reaches each patch, and missing ones are listed" with scenarios {
  mails = [
    posted(ann, 0, "c", "[PATCH 0/6] fs: flushes", "Flush errors were ignored."),
    posted(ann, 1, "c p1", "[PATCH 1/6] fs: one", patch_by(ann)),
    posted(ann, 3, "c p3", "[PATCH 3/6] fs: three", patch_by(ann)),
    posted(bo, 10, "c p1 r1", "Re: [PATCH 1/6] fs: one", "Reviewed-by: {bo}"),
    posted(
      cy,
      11,
      "c r2",
      "Re: [PATCH 0/6] fs: flushes",
      "It breaks 32-bit machines.\n\nNacked-by: {cy}",
    ),
    posted(ann, 12, "c r2 r3", "Re: [PATCH 0/6] fs: flushes", "I'll look."),
  ]
  expected = """
    From: Ann Lee <ann@example.org>, 2027-01-05 09:00 UTC
    COVER [PATCH 0/6] fs: flushes
      Nacked-by: Cy Diaz <cy@example.org>
    NACKED [PATCH 1/6] fs: one
      Reviewed-by: Bo Chen <bo@example.org>
      Nacked-by: Cy Diaz <cy@example.org> (from the cover letter)
    NACKED [PATCH 3/6] fs: three
      Nacked-by: Cy Diaz <cy@example.org> (from the cover letter)
    MISSING 2, 4-6 of 6

    """
  expect_status(mails, CommandResult { stdout: expected })
}

test "a Nacked-by in the patch's message stands only if a reply has it too" with scenarios {
  patch = patch_by(ann, "Nacked-by: {bo}\n")
  mails = [
    posted(ann, 0, "p", "[PATCH v2] fs: one", patch),
    posted(ann, 1, "q", "[PATCH v2] fs: two", patch),
    posted(bo, 10, "p r1", "Re: [PATCH v2] fs: one", "It still deadlocks.\n\nNacked-by: {bo}"),
    posted(ann, 11, "p r1 r2", "Re: [PATCH v2] fs: one", "I'll look."),
    posted(cy, 12, "p r3", "Re: [PATCH v2] fs: one", "Acked-by: {cy}"),
    posted(cy, 13, "q r4", "Re: [PATCH v2] fs: two", "Acked-by: {cy}"),
  ]
  expected = """
    From: Ann Lee <ann@example.org>, 2027-01-05 09:00 UTC
    NACKED [PATCH v2] fs: one
      Nacked-by: Bo Chen <bo@example.org> (in the patch)
      Acked-by: Cy Diaz <cy@example.org>

    From: Ann Lee <ann@example.org>, 2027-01-05 09:01 UTC
    APPROVED [PATCH v2] fs: two
      Nacked-by: Bo Chen <bo@example.org> (in the patch)
      Acked-by: Cy Diaz <cy@example.org>

    """
  expect_status(mails, CommandResult { stdout: expected })
}
