// Settles repeats by order. If quotations follow the order of their source, then a quotation can
// only be where there's room for the earlier ones above it and for the later ones below it.

// Lines that were quoted together, and each line of the source at which they might start.
// Equal pieces can share their starts.
pub data Piece { size: Size, starts: Frozen<List<Size>> }

// A reading chooses a start for each piece, so that the pieces are in order and don't overlap.
pub spec fn is_reading(pieces: [Piece], reading: [Int]) -> Bool {
  reading.size == pieces.size
    and every i in 0..pieces.size {
      any start in pieces[i].starts { start == reading[i] }
    }
    and every i in 1..pieces.size { reading[i - 1] + pieces[i - 1].size <= reading[i] }
}

// Puts each piece as high as it can go.
fn earliest(pieces: [Piece]) -> List<Int>? {
  claim if result is some(first) { is_reading(pieces, first) }
  claim every reading: [Int] {
    if is_reading(pieces, reading) {
      result is some(first) and every i in 0..pieces.size { first[i] <= reading[i] }
    }
  }

  var chosen = List<Int>(), floor = 0
  for at, piece in pieces {
    invariant floor == if at == 0 { 0 } else { chosen[at - 1] + pieces[at - 1].size }
    invariant every reading: [Int] {
      if is_reading(pieces, reading) {
        every i in 0..at { chosen[i] <= reading[i] }
      }
    }

    start = try piece.starts.filter(each => each >= floor).min()
    chosen.push(start)
    floor = start + piece.size
  }

  chosen
}

// Puts each piece as low as it can go.
fn latest(pieces: [Piece]) -> List<Int>? {
  claim if result is some(last) { is_reading(pieces, last) }
  claim every reading: [Int] {
    if is_reading(pieces, reading) {
      result is some(last) and every i in 0..pieces.size { reading[i] <= last[i] }
    }
  }

  var chosen = List.filled(pieces.size, 0), ceiling = Int.max_value()
  for at, piece in reverse pieces {
    invariant ceiling == if at == pieces.size { Int.max_value() } else { chosen[at] }

    invariant every reading: [Int] {
      if is_reading(pieces, reading) {
        every i in at..pieces.size { reading[i] <= chosen[i] }
      }
    }

    ceiling = try piece.starts.filter(each => each + piece.size <= ceiling).max()
    chosen[at] = ceiling
  }

  chosen
}

// A start between the extremes is possible: put the earlier pieces high, and the later ones low.
proof fn splice(pieces: [Piece], first: [Int], last: [Int], at: Int, start: Size) {
  require is_reading(pieces, first), is_reading(pieces, last), 0 <= at < pieces.size
  require pieces[at].starts.has(start)
  claim if first[at] <= start <= last[at] {
    any reading: [Int] { is_reading(pieces, reading) and reading[at] == start }
  }

  spec spliced = first[..at] + [Int(start)] + last[at + 1..]
  prove if first[at] <= start <= last[at] { is_reading(pieces, spliced) and spliced[at] == start }
}

// Keeps the starts that some reading uses. Returns none if the pieces can't be in order.
pub fn narrow(pieces: [Piece]) -> List<Piece>? {
  claim if result is some(narrowed) {
    narrowed.size == pieces.size
      and every i in 0..pieces.size { narrowed[i].size == pieces[i].size }
  }

  // No possible start is dropped.
  claim every reading: [Int] {
    if is_reading(pieces, reading) { result is some(narrowed) and is_reading(narrowed, reading) }
  }

  // No impossible start is kept.
  claim if result is some(narrowed) {
    every i in 0..pieces.size {
      every start in narrowed[i].starts {
        any reading: [Int] { is_reading(pieces, reading) and reading[i] == start }
      }
    }
  }

  first = try earliest(pieces)
  last = try latest(pieces)
  prove every at in 0..pieces.size {
    every start in pieces[at].starts {
      if first[at] <= start <= last[at] {
        any reading: [Int] { is_reading(pieces, reading) and reading[at] == start }
      }
    }
  } by {
    splice(pieces, first, last, at, start)
  }

  List.filled_by(pieces.size, at => Piece {
    size: pieces[at].size,
    starts: Frozen.of(pieces[at].starts.filter(start => first[at] <= start <= last[at])),
  })
}

fn line_at(take starts: List<Size>) -> Piece { Piece { size: 1, starts: Frozen.of(starts) } }

test "neighbors settle a repeat, or leave it open" {
  expect narrow([line_at([4]), line_at([1, 5, 9]), line_at([7])])
    == [line_at([4]), line_at([5]), line_at([7])]
  expect narrow([line_at([4]), line_at([1, 5, 9])]) == [line_at([4]), line_at([5, 9])]
  expect narrow([line_at([1, 5]), line_at([1, 5])]) == [line_at([1]), line_at([5])]
  expect narrow([Piece { ..line_at([4]), size: 3 }, line_at([6, 7])])?.last() == line_at([7])
  expect narrow([line_at([4]), line_at([1])]) is none
}
