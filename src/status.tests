import ./samples { cover_letter_of, dated_thread_of }
import ./tags { Kind }

// The sample patch carries a Reviewed-by, which this replaces.
fn patch_with(tags: Str, replies: [(Str, Size, Str)]) -> Thread {
  var thread = dated_thread_of(replies)
  thread.posts[0].mail.lines.remove(2)
  for line in reverse tags.lines() { thread.posts[0].mail.lines.insert(2, line) }
  thread
}

fn entry_of(patch: Thread, cover_replies: [(Str, Size, Str)] = []) -> Entry {
  all: List<Thread> = [cover_letter_of(cover_replies), patch]
  found = entries(Series { threads: [0, 1], missing: none }, all, all.map(each => Review.of(each)))
  expect found[0].state == :cover
  found[1]
}

fn carried_in(entry: Entry) -> List<(Kind, Text)> { entry.carried.map(tag => (tag.kind, tag.name)) }

test "the state is the first that fits" {
  nack: (Str, Size, Str) = ("Di", 0, "Nacked-by: Di")
  comment: (Str, Size, Str) = ("Cy", 0, "Why?")
  approval: (Str, Size, Str) = ("Bo", 0, each("Acked-by: Bo", "Reviewed-and-tested-by: Bo"))
  expect entry_of(dated_thread_of([approval, comment, nack])).state == :nacked
  expect entry_of(dated_thread_of([approval]), [nack]).state == :nacked
  expect entry_of(dated_thread_of([approval, comment])).state == :open
  expect entry_of(dated_thread_of([approval]), [comment]).state == :approved
  expect entry_of(dated_thread_of([]), [approval]).state == :approved
  expect entry_of(dated_thread_of([])).state == :carried
  expect entry_of(patch_with("Tested-by: Bo\nNacked-by: Cy", [])).state == :unreviewed
}

test "a tag that's quoted, copied, carried, the sender's or only a test doesn't approve" {
  reply: (Str, Size, Str) = each(
    ("Bo", 0, each("> Reviewed-by: Bo", "  Acked-by: Bo", "Tested-by: Bo", "Reviewed-by: Bo")),
    ("Ann", 0, each("Acked-by: Ann", "Acked-by: Bo")),
  )
  expect entry_of(patch_with("Reviewed-by: Bo", [reply]), [reply]).state == :carried
}

test "a marked tag that isn't from the thread is a comment, and doesn't approve" {
  reply: (Str, Size, Str) = ("Bo", 0, "> Acked-by: Bo")
  entry = entry_of(patch_with("Reviewed-by: Bo", [reply]), [reply])
  expect entry.state == :open and entry.counted.is_empty() and entry.not_counted.is_empty()
}

test "a Nacked-by that the patch has too stands until it's lifted, and is listed once" {
  nack: (Str, Size, Str) = ("Bo", 0, each("Nacked-by: Bo", "Still no.\nNACKED-BY:  bo"))
  entry = entry_of(patch_with("Nacked-by: Bo", [nack]))
  expect entry.state == :nacked and carried_in(entry) == [(:nacked, "Bo")]
  expect entry.counted.is_empty() and entry.not_counted.is_empty()
  expect entry_of(patch_with("Nacked-by: Bo", [nack, ("Bo", 0, "Acked-by: Bo")])).state == :approved
}

test "a Nacked-by that the patch has too doesn't stand if there's another doubt" {
  reply: (Str, Size, Str) = each(
    ("Bo", 0, each("> Nacked-by: Bo", "  Nacked-by: Bo", "Free the page.\n\nNacked-by: Bo")),
    ("Cy", 0, "Nacked-by: Bo"),
  )
  expect entry_of(patch_with("Nacked-by: Bo", [reply])).state != :nacked
}

test "a tag below the diff isn't carried" {
  var patch = patch_with("", [])
  patch.posts[0].mail.lines.push("Acked-by: Bo")
  expect entry_of(patch).state == :unreviewed
}

test "each tag is listed once" {
  entry = entry_of(
    patch_with("Tested-by: Bo\n  tested-by:BO\nNacked-by: Di", [
      ("Bo", 0, " Acked-by: Bo\nTested-by: Bo"),
      ("Cy", 0, "Acked-by: Cy\nAcked-by: CY\nTested-by: Bo"),
    ]),
    [("Bo", 0, "Acked-by: Bo"), ("Bo", 0, "Acked-by: Bo"), ("Di", 0, "Nacked-by: Di")],
  )
  expect entry.state == :nacked and carried_in(entry) == [(:tested, "Bo"), (:nacked, "Di")]
  expect entry.counted.map(vote => "{vote.tag.name} {vote.is_passed}") == ["Cy false", "Bo true"]
  expect entry.not_counted.map(vote => vote.tag.doubt) == [:in_patch]
}

test "tags that don't count are oldest first, each with the reason that mattered" {
  replies: List<(Str, Size, Str)> = [
    ("Bo", 0, " Acked-by: Bo"),
    ("Bo", 0, "Acked-by: Bo\nAcked-by: Cy"),
    ("Bo", 0, "Nacked-by: Bo"),
  ]
  entry = entry_of(dated_thread_of(replies), [("Bo", 0, "Tested-by: Bo")])
  expect entry.not_counted.map(vote => "{vote.tag.kind.name} {vote.tag.doubt?.name else ""}")
    == ["tested overruled", "acked overruled", "acked someone_else"]
}
