// Checks the rules of NOTES.md on drawn threads, from the mbox file to the printed report.
import random
import ./drawn
import ./mail
import ./printed
import ./report
import ./review { Review }
import ./threads

fn draw_and_print(
  seed: u32,
  has_repeats: Bool,
  paths: [Text] = [],
) -> (drawn.Thread, printed.Report) {
  var rng = random.new(seed)
  truth = drawn.thread(edit rng, has_repeats)
  sorted = threads.sort(mail.parse_file(truth.mbox(edit rng)))
  expect sorted.threads.size == 1 and sorted.left_out.is_empty()
  (truth, printed.parse(report.write(sorted.threads[0], Review.of(sorted.threads[0]), paths)))
}

// Returns a comment's discussion, and its position there. No two comments begin alike.
fn locate(page: printed.Report, comment: drawn.Comment) -> (printed.Discussion, Size) {
  for discussion in page.discussions {
    if discussion.turns.find_where(turn => turn.lines[0] == comment.lines[0]) is some(at) {
      return (discussion, at)
    }
  }

  panic("a comment isn't printed")
}

fn row_of(truth: drawn.Thread, place: Str) -> Int {
  truth.rows.find_where(row => row.place == place) else panic("the patch has no such line")
}

test "the whole patch is printed, with each line's numbers" (seed: u32, has_repeats: Bool) {
  (truth, page) = draw_and_print(seed, has_repeats)
  expect page.rows == truth.rows.map(row => printed.single_spaced("{row.numbers} {row.text}"))
}

test "each comment is printed once, in full, under its author's name" (
  seed: u32,
  has_repeats: Bool,
) {
  (truth, page) = draw_and_print(seed, has_repeats)
  turns = page.discussions.flat_map(discussion => discussion.turns)
  expect turns.map(turn => "{turn.byline.cut(' ').0}: {turn.lines}").sorted()
    == truth.comments.map(comment => "{comment.author}: {comment.lines}").sorted()
}

test "a comment's heading names its true line, and only lines like it" (
  seed: u32,
  has_repeats: Bool,
) {
  (truth, page) = draw_and_print(seed, has_repeats)
  for comment in truth.comments {
    (discussion, at) = locate(page, comment)
    if comment.target == :whole_patch {
      expect at == 0 and discussion.places == ["the patch as a whole"]
    }

    :row(row) = comment.target else continue
    rows = discussion.places.map(place => row_of(truth, place))
    expect at == 0 and rows.has(row) and discussion.is_uncertain == (rows.size > 1)
    text = printed.single_spaced(truth.rows[row].text)
    expect rows.all(other => printed.single_spaced(truth.rows[other].text) == text)
    if comment.is_untrimmed { expect rows == [row] }
  }
}

test "a discussion is beneath the first line that it names, and the others point to it" (
  seed: u32,
) {
  (truth, page) = draw_and_print(seed, has_repeats: true)
  var pointers = List<(Int, Text)>()
  for discussion in page.discussions {
    first = discussion.places[0]
    expect discussion.beneath == truth.rows.find_where(row => row.place == first)
    opener = discussion.turns[0].byline.cut(' ').0
    for place in discussion.places[1..] {
      pointers.push((row_of(truth, place), "{opener}'s comment under {first} could be here"))
    }
  }

  expect page.pointers.sorted() == pointers.sorted()
}

test "an answer is beneath what it answers, however each reply was trimmed" (
  seed: u32,
  has_repeats: Bool,
) {
  (truth, page) = draw_and_print(seed, has_repeats)
  for comment in truth.comments {
    :comment(answered) = comment.target else continue
    (discussion, at) = locate(page, comment)
    turn = discussion.turns[at]
    above = discussion.turns[..at].last_where(other => other.depth < turn.depth)
    expect above?.lines == truth.comments[answered].lines and above?.depth == turn.depth - 1
    expect turn.byline.ends_with(", answering {truth.comments[answered].author}")
  }
}

test "the approvals are just those that were typed, oldest first" (seed: u32, has_repeats: Bool) {
  (truth, page) = draw_and_print(seed, has_repeats)
  listed = truth.approvals.map(tag => "\n  {tag}").join("")
  (counted, doubted) = page.approvals.cut_text("\nNot counted as approvals:\n")
  expect counted == if listed.is_empty() { " none\n" } else { "{listed}\n" }
  expect (doubted else "").lines().filter(line => not line.starts_with("    from ")).join("\n")
    == truth.doubted.map(tag => "  {tag}").join("\n")
}

// Returns the file that each row is part of, by its number in the drawn names.
fn files_of(truth: drawn.Thread) -> List<Int?> {
  var files = List<Int?>(), file: Int? = none
  for row in truth.rows {
    if row.text.cut_text(" a/old").1 is some(rest) { file = rest[..1].to_int() }
    files.push(file)
  }

  files
}

// Cuts a whole report down to the rows that are `kept`, by the rules for --path.
fn cut_down(truth: drawn.Thread, whole: printed.Report, kept: [Int]) -> printed.Report {
  var page = printed.Report { rows: kept.map(row => whole.rows[row]), approvals: whole.approvals }
  for discussion in whole.discussions {
    if discussion.beneath is none {
      page.discussions.push(discussion)
      continue
    }

    places = discussion.places.filter(place => kept.has(row_of(truth, place)))
    rows = places.map(place => kept.count(row => row < row_of(truth, place)))
    page.discussions.push(printed.Discussion { ..discussion, beneath: rows.first() else continue })
    opener = discussion.turns[0].byline.cut(' ').0
    for row in rows[1..] {
      page.pointers.push((row, "{opener}'s comment under {places[0]} could be here"))
    }
  }

  page
}

fn in_any_order(page: printed.Report) -> printed.Report {
  printed.Report {
    ..page,
    discussions: page.discussions.sorted_by(discussion => discussion.turns[0].lines[0]),
    pointers: page.pointers.sorted(),
  }
}

test "with paths, a report loses just the other files and their discussions, and no approval" (
  seed: u32,
  has_repeats: Bool,
) {
  chosen: List<Int> = each([0], [1], [2], [0, 2], [1, 2], [0, 1, 2])
  paths = chosen.map(file => "{if file == 1 { "old" } else { "new" }}{file}.c")
  (truth, whole) = draw_and_print(seed, has_repeats)
  files = files_of(truth)
  kept = List
    .filled_by(files.size, at => Int(at))
    .filter(at => files[at] is not some(file) or chosen.has(file))
  var expected = cut_down(truth, whole, kept)
  all = Set.of(files.filter_map(file => file))
  others = all.count(file => not chosen.has(file))
  if others > 0 {
    expected.approvals.add("\nNot shown: {others} of {all.size} files\n")
  }

  expect in_any_order(draw_and_print(seed, has_repeats, paths).1) == in_any_order(expected)
}

test "the drawn threads have deep answers, uncertain comments and approvals" {
  pages = List.filled_by(40, seed => draw_and_print(u32(seed), has_repeats: true).1)
  discussions = pages.flat_map(page => page.discussions)
  expect discussions.any(discussion => discussion.turns.any(turn => turn.depth >= 3))
  expect discussions.any(discussion => discussion.is_uncertain and discussion.turns.size > 1)
  expect pages.any(page => page.approvals.count("-by:") > 1)
}
