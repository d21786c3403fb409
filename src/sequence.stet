// Finds where runs of quoted lines could be in their source. A line is a token here: a number that
// equal lines share.
import ./order { Piece }

pub type Token = distinct Int

pub type Sequence { tokens: List<Token> = [], positions: Map<Token, List<Size>> = Map() }

pub fn Sequence.new() -> Sequence { Sequence {} }

pub fn Sequence.push(edit self, token: Token) {
  @positions.get_or_insert(token, []).push(@tokens.size)
  @tokens.push(token)
}

fn Sequence.positions_of(self, token: Token) -> [Size] {
  @positions.get(token) else panic("only lines that the source has are looked for")
}

// Finds each place where the tokens are next to each other.
fn Sequence.find(self, tokens: [Token]) -> Piece {
  starts = @positions_of(tokens[0]).filter(start => {
    tokens.size <= @tokens.size - start and @tokens[start..start + tokens.size] == tokens
  })

  Piece { size: tokens.size, starts }
}

// Cuts a run greedily into stretches that the source has, and returns each token's stretch. To go
// from the end, pass the run reversed and a step of -1.
fn Sequence.stretch_numbers(self, run: [Token], step: Int) -> List<Int> {
  var numbers = List<Int>(), number = -1, ends = List<Int>()
  for token in run {
    for edit end in ends { end += step }
    ends.retain(end => @tokens.get(end) == token)
    if ends.is_empty() {
      number += 1
      ends = @positions_of(token).map(position => Int(position))
    }

    numbers.push(number)
  }

  numbers
}

// Reviewers cut lines without saying so, so a run may be in several pieces. There may be many ways
// to explain it with the fewest cuts, and two lines stay together only if they do in all of them.
// Those ways lie between cutting as late as possible and as early as possible.
fn Sequence.split(self, run: [Token]) -> List<Piece> {
  whole = @find(run)
  if not whole.starts.is_empty() { return [whole] }

  late = @stretch_numbers(run, 1)
  from_end = @stretch_numbers(run.reversed(), -1).reversed()
  early = from_end.map(number => from_end[0] - number)
  var pieces = List<Piece>(), start = 0
  for end in 1..=run.size {
    if end == run.size or late[end - 1] != early[end] {
      pieces.push(@find(run[start..end]))
      start = end
    }
  }

  pieces
}

// Returns pieces that cover the runs' tokens, one after another.
pub fn Sequence.locate(self, runs: [List<Token>]) -> List<Piece> {
  by_run = runs.map(run => @split(run))
  if order.narrow(by_run.flat_map(pieces => pieces)) is some(in_order) { return in_order }

  // The reviewer may have jumped around, so order counts only within a run.
  jumping = by_run.flat_map(pieces => order.narrow(pieces) else pieces)

  // Or lines may be together in the source by chance. If that fits too, neither story is preferred.
  lines = runs.flat_map(run => run.map(token => @find([token])))
  var either = order.narrow(lines) else return jumping, at = 0
  for piece in jumping {
    for offset in 0..piece.size {
      edit starts = either[at].starts
      for start in piece.starts { starts.push(start + offset) }
      starts.sort()
      starts.dedup()
      at += 1
    }
  }

  either
}
