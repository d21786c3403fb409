// Compares the overview of drawn mail with a slow, plain model of its rules in README.md and
// NOTES.md. The model uses none of the program's code.
import random { Rng }
import ./mail
import ./overview
import ./posting { ann, bo, cy, patch_by, posted }
import ./review { Review }
import ./series
import ./threads

// Number 0 is a cover letter. `above` is nearest first, and has -1 or -2 for a missing mail.
data Patch {
  sender: Text,
  minute: Int?,
  version: Int,
  number: Int,
  total: Int,
  above: List<Int>,
  carried: Text?,
}

type Place = whole_patch | message | diff | answer

// It has one comment at most, which is an `answer` only to its parent's.
data Reply {
  patch: Int,
  parent: Int?,
  writer: Text,
  minute: Int?,
  place: Place?,
  words: Text,
  tag: Text?,
  mark: Text,  // what's before the tag on its line
}

data Archive { patches: List<Patch> = [], replies: List<Reply> = [] }

fn pick(edit rng: Rng, choices: [Text]) -> Text { choices[rng.below(choices.size)] }

fn draw_minute(edit rng: Rng, from: Int) -> Int? {
  if rng.below(12) == 0 { none } else { from + rng.below(6) }
}

fn draw_tag(edit rng: Rng, giver: Str) -> Text {
  kinds: List<Text> = ["Acked", "Acked", "Reviewed-and-tested", "Tested", "Nacked"]
  "{pick(edit rng, kinds)}-by: {giver}{if rng.below(10) == 0 { " # xfs" } else { "" }}"
}

fn Archive.draw_patch(edit self, edit rng: Rng) {
  var above = List<Int>()
  if rng.below(6) > 0 { above.push(rng.below(@patches.size + 2) - 2) }
  if above.first() is some(parent) and parent >= 0 { above.extend(@patches[parent].above) }
  if not @patches.is_empty() and rng.below(2) == 0 { above.push_unique(0) }
  @patches.push(Patch {
    sender: if rng.below(10) == 0 { bo } else { ann },
    minute: draw_minute(edit rng, 0),
    version: if rng.below(10) == 0 { 2 } else { 1 },
    number: if @patches.is_empty() { 0 } else { rng.below(5) },
    total: if rng.below(10) == 0 { 4 } else { 3 },
    above,
    carried: if rng.below(5) == 0 { draw_tag(edit rng, bo) } else { none },
  })
}

fn Archive.draw_reply(edit self, edit rng: Rng) {
  var patch = if rng.below(3) == 0 { 0 } else { rng.below(@patches.size) }, parent: Int? = none
  earlier = rng.below(2 * @replies.size + 1)
  if @replies.get(earlier) is some(answered) and answered.place is not none {
    patch = answered.patch
    parent = earlier
  }

  var places: List<Place?> = if parent is none {
    [none, none, :whole_patch]
  } else {
    [:answer, :answer]
  }

  places.push(:message)
  if @patches[patch].number > 0 { places.push(:diff) }
  place = places[rng.below(places.size)]
  writer = pick(edit rng, [ann, bo, bo, cy])
  ending = pick(edit rng, ["", "", "", "", " on 2", " except one"])
  @replies.push(Reply {
    patch,
    parent,
    minute: draw_minute(edit rng, 3),
    place,
    words: "Point {Char(u8(Int('a') + @replies.size))}{ending}.",
    tag: if place is none or rng.below(2) == 0 { draw_tag(edit rng, writer) } else { none },
    mark: if place is not none and rng.below(8) == 0 { "  " } else { "" },
    writer,
  })
}

fn draw(seed: u32) -> Archive {
  var rng = random.new(seed), archive = Archive {}
  for _ in 0..1 + rng.below(5) { archive.draw_patch(edit rng) }
  for _ in 0..rng.below(20) { archive.draw_reply(edit rng) }
  archive
}

fn Archive.subject(self, at: Int) -> Text {
  patch = @patches[at]
  "[PATCH{if patch.version == 1 { "" } else { " v2" }} {patch.number}/{patch.total}] p{at}"
}

fn Archive.mbox(self) -> Text {
  var text = ""
  for at, patch in @patches {
    tags = if patch.carried is some(tag) { "{tag}\n" } else { "" }
    body = if patch.number == 0 { "Wait for it.\n\n{tags}" } else { patch_by(patch.sender, tags) }
    path = (patch.above.reversed() + [at]).map(id => "p{id}").join(" ")
    text.add(posted(patch.sender, patch.minute, path, @subject(at), body))
  }

  for at, reply in @replies {
    var body = match reply.place {
      none | some(:whole_patch) => ""
      some(:message) => "> Wait for it.\n"
      some(:diff) => "> +\tflush_wait(inode);\n"
      some(:answer) => "> {@replies[reply.parent else panic("no parent")].words}\n"
    }

    if reply.place is not none { body.add("{reply.words}\n") }
    if reply.tag is some(tag) { body.add("{reply.mark}{tag}") }
    path = if reply.parent is some(parent) { "r{parent} r{at}" } else { "p{reply.patch} r{at}" }
    text.add(posted(reply.writer, reply.minute, path, "Re: {@subject(reply.patch)}", body))
  }

  text
}

fn is_before(first: Int?, second: Int?) -> Bool { first is some(a) and second is some(b) and a < b }

fn are_alike(a: Patch, b: Patch) -> Bool {
  a.sender == b.sender and a.version == b.version and a.total == b.total
}

// Equal for the patches of one series.
fn Archive.series_of(self, at: Int) -> Text {
  patch = @patches[at]
  for other in patch.above {
    if other >= 0 and are_alike(patch, @patches[other]) and @patches[other].number < patch.number {
      return @series_of(other)
    }
  }

  if patch.number > 0 and patch.above.first() is some(parent) {
    return "{parent} {patch.sender} {patch.version} {patch.total}"
  }

  "{at}"
}

fn is_approving(tag: Str) -> Bool { tag.starts_with("Acked") or tag.starts_with("Reviewed") }

fn Reply.is_nack(self) -> Bool { @tag?.starts_with("Nacked") == true }

// Whether the answered mail has a reply's tag, and its giver gave it in a reply above.
fn Archive.is_repeated(self, reply: Reply) -> Bool {
  if @replies[reply.parent else return false].tag != reply.tag { return false }
  var above = reply.parent
  while above is some(at) {
    if @replies[at].tag == reply.tag and @replies[at].mark == "" { return true }
    above = @replies[at].parent
  }

  false
}

// Whether a reply has a tag that counts, before any Nacked-by is heeded.
fn Archive.is_sound(self, reply: Reply) -> Bool {
  tag = reply.tag else return false
  patch = @patches[reply.patch]
  is_limited = tag.has('#') or (reply.place is not none and reply.words.size > "Point a.".size)
  reply.mark == ""
    and not @is_repeated(reply)
    and (reply.is_nack() or patch.carried != tag)
    and (patch.number > 0 or reply.is_nack() or not is_limited)
}

fn Archive.is_approval(self, reply: Reply, patch: Int) -> Bool {
  @is_sound(reply) and is_approving(reply.tag else "") and reply.writer != @patches[patch].sender
}

fn Archive.approves_after(self, reply: Reply) -> Bool {
  @replies.any(other => {
    other.patch == reply.patch
      and other.writer == reply.writer
      and is_before(reply.minute, other.minute)
      and @is_approval(other, reply.patch)
  })
}

fn Archive.is_dropped(self, reply: Reply) -> Bool {
  reply.is_nack() and @is_sound(reply) and @approves_after(reply)
}

// The replies whose tags a patch has or is passed.
fn Archive.tags_for(self, patch: Int) -> List<Reply> {
  own = @replies.filter(
    reply => reply.patch == patch and reply.tag is not none and not @is_dropped(reply)
  )
  cover = @series_of(patch).to_int() else return own
  if cover == patch or @patches[cover].number > 0 { return own }
  own + @counted_for(cover).filter(reply => {
    is_had = @patches[patch].carried == reply.tag
      or own.any(had => had.tag == reply.tag and @is_sound(had))
    reply.is_nack() or (is_before(@patches[patch].minute, reply.minute) and not is_had)
  })
}

fn Archive.counted_for(self, patch: Int) -> List<Reply> {
  sound = @tags_for(patch).filter(reply => @is_sound(reply))
  sound.filter(
    reply => reply.is_nack()
      or not sound.any(other => other.is_nack() and other.writer == reply.writer)
  )
}

// Returns a comment and those that it's beneath, up to the one that begins its discussion.
fn Archive.upward(self, at: Int) -> List<Int> {
  reply = @replies[at]
  if reply.place == :answer and reply.parent is some(parent) {
    [at] + @upward(parent)
  } else {
    [at]
  }
}

fn Archive.opener(self, at: Int) -> Reply { @replies[@upward(at).last() else at] }

fn Archive.is_open(self, at: Int) -> Bool {
  reply = @replies[at]
  counted = @counted_for(reply.patch).filter(other => other.patch == reply.patch)
  is_off_diff = @opener(at).place != :diff
  for other_at, other in @replies {
    if other.writer != @patches[reply.patch].sender { continue }
    if @upward(other_at).has(at) or (is_off_diff and other.parent == at) { return false }
  }

  is_approved = counted.any(other => {
    other.writer == reply.writer
      and @is_approval(other, reply.patch)
      and is_before(reply.minute, other.minute)
  })

  has_tag = counted.has(reply) and not reply.is_nack()
  (reply.place is not none or reply.is_nack())
    and not is_approved
    and not (has_tag and (is_off_diff or reply.place == :answer))
}

// Returns an entry's heading, and then its tags and the first lines of its discussions, sorted.
fn Archive.entry(self, at: Int) -> List<Text> {
  (patch, counted) = (@patches[at], @counted_for(at))
  var tags = Map<Text, Text>()
  if patch.carried is some(tag) { tags[tag] = "{tag} (in the patch)" }
  for reply in counted {
    tag = reply.tag else continue
    _ = tags.get_or_insert(
      tag,
      if reply.patch == at { tag } else { "{tag} (from the cover letter)" },
    )
  }

  var lines = tags.values()
  for reply in @tags_for(at) {
    if counted.all(other => other.tag != reply.tag) {
      lines.push_unique("Not counted: {reply.tag else ""}")
    }
  }

  var open = Set<Int>()
  for index, reply in @replies {
    if reply.patch == at and @is_open(index) { open.add(@upward(index).last() else index) }
  }

  for index in open {
    lines.push(
      if @replies[index].place is none {
        "│ {@replies[index].tag else ""}"
      } else {
        "│ {@replies[index].words}"
      }
    )
  }

  state = if patch.number == 0 {
    "COVER"
  } else if counted.any(reply => reply.is_nack()) {
    "NACKED"
  } else if not open.is_empty() {
    "OPEN"
  } else if counted.any(reply => @is_approval(reply, at)) {
    "APPROVED"
  } else if is_approving(patch.carried else "") {
    "CARRIED"
  } else {
    "UNREVIEWED"
  }

  ["{state} {@subject(at)}"] + lines.sorted()
}

fn Archive.expected(self) -> List<List<Text>> {
  oldest_first =
    List.filled_by(@patches.size, at => Int(at)).sorted_by(at => @patches[at].minute else 99)
  var blocks = List<List<Text>>()
  for _, members in oldest_first.group_by(at => @series_of(at)) {
    ordered = members.sorted_by(at => @patches[at].number)
    blocks.push(["From: {@patches[ordered[0]].sender}"])
    blocks.extend(ordered.map(at => @entry(at)))
  }

  blocks
}

// Cuts the printed overview down to what `expected` has.
fn read_back(mbox: Str) -> List<List<Text>> {
  sorted = threads.sort(mail.parse_file(mbox))
  reviews = sorted.threads.map(thread => Review.of(thread))
  text = series.group(sorted).map(each => overview.write(each, sorted.threads, reviews)).join("")
  lines = text.lines()
  var blocks = List<List<Text>>()
  for at, line in lines {
    if line.starts_with("MISSING") { continue }
    detail = line.strip_prefix("  ") else {
      blocks.push([line.cut(',').0])
      continue
    }

    edit block = blocks[blocks.size - 1]
    if detail.starts_with("┏") {
      block.push(lines[at + 2].trim_prefix("  ┃ "))
    } else if detail[0].is_letter() {
      block.push(if detail.starts_with("Not") { detail.cut_text(" (").0 } else { detail })
    }

    block[1..].sort()
  }

  blocks
}

test "the overview agrees with a plain model" (seed: u32) {
  archive = draw(seed)
  expect read_back(archive.mbox()) == archive.expected()
}

test "the model agrees on 500 fixed draws, which have every state and passed tags" {
  var seen = ""
  for seed in 0..500 {
    archive = draw(u32(seed))
    expected = archive.expected()
    expect read_back(archive.mbox()) == expected
    seen.add(expected.flatten().join("\n"))
  }

  wanted = ["NACKED", "OPEN", "APPROVED", "CARRIED", "UNREVIEWED", "(from the cover letter)"]
  expect wanted.all(text => seen.count(text) >= 10)
}
