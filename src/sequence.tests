// Each letter is a line, and spaces part the runs. Returns the possible positions of each line.
fn places(source: Str, quoted: Str) -> List<List<Int>> {
  var sequence = Sequence.new()
  for letter in source.bytes { sequence.push(Token(Int(letter))) }
  runs = quoted.words().map(run => run.bytes.map(letter => Token(Int(letter))))
  sequence.locate(runs).flat_map(piece => {
    List.filled_by(piece.size, offset => piece.starts.map(start => start + offset))
  })
}

test "a repeat is settled by the line that's quoted with it" {
  expect places("axbxcx", "bx") == [[2], [3]]
}

test "a repeat is settled by the quotations before and after it" {
  expect places("xayxybx", "a x b") == [[1], [3], [5]]
  expect places("xax", "x x") == [[0], [2]]
}

test "a repeat that nothing settles keeps all its places" {
  expect places("xaxyx", "a x") == [[1], [2, 4]]
  expect places("xyaxy", "xy") == [[0, 3], [1, 4]]
}

test "a run that was cut without a mark is matched in pieces" {
  expect places("abxcdxex", "abdx") == [[0], [1], [4], [5]]
}

test "if the cut could be in two places, neither is chosen" {
  // The x may go with a, leaving any y, or with the last y.
  expect places("axbycxy", "axy") == [[0], [1, 5], [3, 6]]
}

test "out of order, only a run's own lines settle a repeat" {
  expect places("axbxcx", "c ax x") == [[4], [0], [1], [1, 3, 5]]
}

test "a run that's either out of order or together by chance has both places" {
  expect places("xyaxby", "a xy") == [[2], [0, 3], [1, 5]]
}

test "a pair that's together by chance isn't trusted because another quotation is out of order" {
  expect places("xyabqxqyc", "c abxy") == [[8], [2], [3], [0, 5], [1, 7]]
}

table Letter | text: Str {
  a          | "a"
  b          | "b"
  c          | "c"
}

type Fate = cut | quoted | commented

// A plain model: tries each place for each run, and notes where lines are when all the runs fit.
fn try_all(source: Str, runs: [Str], take chosen: List<Int>, edit found: List<List<Int>>) {
  run = runs.first() else {
    for at, position in chosen { found[at].push_unique(position) }
    return
  }

  for start in (chosen.last() else -1) + 1..source.size {
    if source[start..].starts_with(run) {
      try_all(source, runs[1..], chosen + List.filled_by(run.size, at => start + at), edit found)
    }
  }
}

type Review = List<(Letter, Fate)> where it.size <= 14

test "where cuts are marked, it finds just the places that a plain search does" (review: Review) {
  source = review.map(((letter, _)) => letter.text).join("")
  quoted = review
    .map(((letter, fate)) => match fate {
      :cut => " "
      :quoted => "{letter.text}"
      :commented => "{letter.text} "
    })
    .join("")
  var found = List.filled(review.count(((_, fate)) => fate != :cut), List<Int>())
  try_all(source, quoted.words().list(), [], edit found)
  expect places(source, quoted) == found.map(positions => positions.sorted())
}

test "in any order, each line gets a place, and only places with its text" (
  lines: List<Letter>,
  runs: List<List<Letter>>,
) {
  source = lines.map(letter => letter.text).join("")
  quoted = runs.map(run => run.filter(each => lines.has(each)).map(each => each.text).join(""))
  found = places(source, quoted.join(" "))
  letters = quoted.join("")
  expect found.size == letters.size
  for at, positions in found {
    expect not positions.is_empty() and positions.all(each => source[each] == letters[at])
  }
}

// A run is some of the source's lines, in order. The reviewer then goes back to the top.
test "a run that is in order has places that are in order, whatever else is quoted" (
  review: Review,
) {
  source = "^{review.map(((letter, _)) => letter.text).join("")}$"
  run = review.filter(((_, fate)) => fate != :cut).map(((letter, _)) => letter.text).join("")
  var previous = -1
  for positions in places(source, "{run} {each("$", "$ ^")}")[..run.size] {
    previous = positions.filter(at => at > previous).min() else panic("no place is in order")
  }
}
