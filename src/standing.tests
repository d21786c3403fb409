import ./samples { cover_letter_of, dated_thread_of }

fn tags_of(thread: Thread, cover: [Tag] = []) -> List<Tag> {
  settle(thread, Review.of(thread), cover)
}

// Writes each tag as its kind and its doubt, with "^" if it's passed.
fn outline(thread: Thread, cover: [Tag] = []) -> Text {
  tags_of(thread, cover)
    .map(tag => "{if tag.is_passed { "^" } else { "" }}{tag.kind.name} {tag.doubt?.name else ""}")
    .map(text => "{text.trim()}")
    .join(", ")
}

fn cover_tags(replies: [(Str, Size, Str)]) -> List<Tag> { tags_of(cover_letter_of(replies)) }

test "a cover letter's tag passes only to a patch that was sent before it" {
  cover = cover_tags([("Bo", 0, "Acked-by: Bo\nAcked-by: Cy")])
  var patch = dated_thread_of([])
  expect outline(patch, cover) == "^acked"
  expect outline(patch, cover.map(tag => Tag { ..tag, sent: none })) == ""
  patch.posts[0].mail.sent = each(Moment.from_seconds(1), Moment.from_seconds(2), none)
  expect outline(patch, cover) == ""
}

test "a tag that's given again passes to a patch that was sent in between" {
  var patch = dated_thread_of([])
  patch.posts[0].mail.sent = Moment.from_seconds(1)
  expect outline(patch, cover_tags([("Bo", 0, "Acked-by: Bo"), ("Bo", 0, "Acked-by: Bo")]))
    == "^acked"
}

test "a tag doesn't pass to a patch that has it already" {
  cover = cover_tags([
    ("Bo", 0, "Acked-by: Bo"),
    ("Old Hand", 0, "reviewed-by: OLD HAND<old@example.org>"),
  ])
  expect cover.all(tag => tag.counts())
  expect outline(dated_thread_of([("Bo", 0, "Acked-by: Bo")]), cover) == "acked"
  expect outline(dated_thread_of([("Bo", 0, " Acked-by: Bo")]), cover) == "acked indented, ^acked"
}

test "a cover letter's tag may be for part of the series" {
  text = each(
    "For 1-3:\nTested-by: Bo",
    "Tested-by: Bo\n\nEXCEPT: the last.",
    "Not patch ２.\n> These 2 patches free it.\nTested-by: Bo",
    "Tested-by: Bo # xfs",
  )
  expect outline(cover_letter_of([("Bo", 0, text)])) == "tested partial"
  expect outline(dated_thread_of([]), cover_tags([("Bo", 0, text)])) == ""
  expect outline(dated_thread_of([("Bo", 0, text)])) == "tested"
}

test "digits in a tag, a quotation, an attribution, a signature or another reply limit nothing" {
  text = each(
    "No exceptions.\nAcked-by: Bo <bo2@example.org>",
    "On 5 Jan, Ann wrote:\n> These 2 patches free it.\nAcked-by: Bo\n-- \nBo, +1 555 0100",
  )
  expect outline(cover_letter_of([("Cy", 0, "Not 2."), ("Bo", 0, text)])) == "acked"
}

test "a cover letter's Nacked-by passes whatever its words or date" {
  cover = cover_tags([("Bo", 0, "Except 1:\nNacked-by: Bo # xfs\nNacked-by: Cy")])
  var patch = dated_thread_of([])
  patch.posts[0].mail.sent = each(Moment.from_seconds(9), none)
  expect outline(patch, cover) == "^nacked"
}

test "a Nacked-by is dropped only if its giver approves later" {
  nack: (Str, Size, Str) = ("Bo", 0, "Nacked-by: Bo")
  ack: (Str, Size, Str) = ("Bo", 0, "Acked-by: Bo")
  expect outline(dated_thread_of([ack, nack, ack])) == "acked, acked"
  expect outline(dated_thread_of([nack, ack, nack])) == "acked overruled, nacked"
  expect outline(dated_thread_of([nack, ("Cy", 0, "Acked-by: Cy")])) == "nacked, acked"
  expect outline(dated_thread_of([nack, ("Bo", 0, "Tested-by: Bo\n Acked-by: Bo")]))
    == "nacked, tested overruled, acked indented"
  expect outline(dated_thread_of([("Ann", 0, "Nacked-by: Ann"), ("Ann", 0, "Acked-by: Ann")]))
    == "nacked, acked overruled"

  var unordered = dated_thread_of([nack, ack])
  unordered.posts[2].mail.sent = each(Moment.from_seconds(1), none)
  expect outline(unordered) == "nacked, acked overruled"
}

test "a Nacked-by is lifted only where it was given" {
  nack: (Str, Size, Str) = ("Bo", 0, "Nacked-by: Bo")
  later_ack: List<(Str, Size, Str)> = [("Cy", 0, "Hm."), ("Bo", 0, "Acked-by: Bo")]
  expect outline(dated_thread_of([nack]), cover_tags(later_ack)) == "nacked, ^acked overruled"
  expect outline(dated_thread_of(later_ack), cover_tags([nack])) == "acked overruled, ^nacked"
  expect outline(dated_thread_of([]), cover_tags([nack] + later_ack)) == "^acked"
  expect outline(dated_thread_of([]), cover_tags([nack, ("Bo", 0, "Acked-by: Bo # 2")]))
    == "^nacked"
}
