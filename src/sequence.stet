// Finds where runs of quoted lines could be in their source. A line is a token here: a number that
// equal lines share.
import ./order { Piece }

pub type Token = distinct Int

pub type Sequence { tokens: List<Token> = [], positions: Map<Token, List<Size>> = Map() }

pub fn Sequence.new() -> Sequence { Sequence {} }

pub fn Sequence.push(edit self, token: Token) {
  @positions.get_or_insert(token, []).push(@tokens.size)
  @tokens.push(token)
}

fn Sequence.positions_of(self, token: Token) -> [Size] {
  @positions.get(token) else panic("only lines that the source has are looked for")
}

fn Sequence.has_at(self, start: Size, tokens: [Token]) -> Bool {
  tokens.size <= @tokens.size - start and @tokens[start..start + tokens.size] == tokens
}

// Whether the tokens are next to each other from any start that's wanted.
pub fn Sequence.has_any(self, tokens: [Token], is_wanted: fn(Size) -> Bool) -> Bool {
  rarest = tokens.find_min_by(token => @positions_of(token).size) else return false
  @positions_of(tokens[rarest]).any(at => {
    Size.of(at - rarest) is some(start) and is_wanted(start) and @has_at(start, tokens)
  })
}

// Takes a copy of the sequence, which may be cut or rearranged, and returns where tokens were added
// to it. A token is added only if the copy has too many of it, and it's out of its place. One that
// `may_recur` is let off unless the copy then goes on where it was.
pub fn Sequence.additions(self, copied: [Token], may_recur: fn(Size) -> Bool) -> List<Size> {
  var to_come = Map<Token, Int>()
  for token in copied { to_come.increment(token) }
  var spare = copy to_come, added = List<Size>(), next: Size = 0
  for at, token in copied {
    to_come[token] -= 1
    all = @positions_of(token)
    ahead = all.get(all.partition_point(position => position < next))
    goes_on = @tokens.get(next) is not some(due) or to_come.get(due) is some(1..)
    is_out_of_place = ahead != next and (goes_on or (ahead is none and not may_recur(at)))
    if is_out_of_place and spare[token] > all.size {
      spare[token] -= 1
      added.push(at)
    } else {
      next = (ahead else all[0]) + 1
    }
  }

  added
}

// Finds each place where the tokens are next to each other, starting from `low` to `high`.
fn Sequence.find(self, tokens: [Token], low: Size, high: Size) -> Piece {
  all = @positions_of(tokens[0])
  between = all[all.partition_point(at => at < low)..all.partition_point(at => at <= high)]
  Piece { size: tokens.size, starts: Frozen.of(between.filter(start => @has_at(start, tokens))) }
}

// Returns the first and the last position that each token can have if they're all in order.
fn Sequence.bounds(self, tokens: [Token]) -> (List<Size>, List<Size>)? {
  var lows = List<Size>(), highs = List<Size>()
  for token in tokens {
    all = @positions_of(token)
    lows.push(try all.get(all.partition_point(at => at <= (lows.last() else -1))))
  }

  for token in reverse tokens {
    all = @positions_of(token)
    highs.push(all[all.partition_point(at => at < (highs.last() else @tokens.size)) - 1])
  }

  (lows, highs.reversed())
}

// Places parts that are each unbroken, or returns none if they can't be in order. The bounds don't
// change the answer. Without them, each quoted brace of a long patch would list all its braces.
fn Sequence.in_order(self, parts: [List<Token>]) -> List<Piece>? {
  (lows, highs) = try @bounds(parts.flat_map(part => part))
  var pieces = List<Piece>(), at = 0
  for part in parts {
    pieces.push(@find(part, lows[at], highs[at]))
    at += part.size
  }

  order.narrow(pieces)
}

// Returns where `second` is one step on from `first`, going by whichever of them is rarer.
fn Sequence.pair_ends(self, first: Token, second: Token, step: Int) -> List<Int> {
  (firsts, seconds) = (@positions_of(first), @positions_of(second))
  var ends = if firsts.size < seconds.size {
    firsts.map(at => at + step)
  } else {
    seconds.map(at => Int(at))
  }

  ends.retain(end => @tokens.get(end - step) == first and @tokens.get(end) == second)
  ends
}

// Cuts a run greedily into stretches that the source has, and returns each token's stretch. To go
// from the end, pass the run reversed and a step of -1.
fn Sequence.stretch_numbers(self, run: [Token], step: Int) -> List<Int> {
  var numbers: List<Int> = [0], start = 0, ends = List<Int>()
  for at in 1..run.size {
    if at == start + 1 {
      ends = @pair_ends(run[start], run[at], step)
    } else {
      for edit end in ends { end += step }
      ends.retain(end => @tokens.get(end) == run[at])
    }

    if ends.is_empty() { start = at }
    numbers.push(numbers[at - 1] + if ends.is_empty() { 1 } else { 0 })
  }

  numbers
}

// Reviewers cut lines without saying so, so a run may be in several parts. There may be many ways
// to explain it with the fewest cuts, and two lines stay together only if they do in all of them.
// Those ways lie between cutting as late as possible and as early as possible.
fn Sequence.split(self, run: [Token]) -> List<List<Token>> {
  if @positions_of(run[0]).any(start => @has_at(start, run)) { return [copy run] }

  late = @stretch_numbers(run, 1)
  from_end = @stretch_numbers(run.reversed(), -1).reversed()
  early = from_end.map(number => from_end[0] - number)
  var parts = List<List<Token>>(), start = 0
  for end in 1..=run.size {
    if end == run.size or late[end - 1] != early[end] {
      parts.push(copy run[start..end])
      start = end
    }
  }

  parts
}

// Takes pieces that are out of order. Their lines may be together in the source only by chance, and
// have been quoted in order with cuts between them. If that fits too, neither story is preferred.
fn Sequence.or_cut_apart(self, take pieces: List<Piece>, tokens: [Token]) -> List<Piece> {
  var either = @in_order(tokens.map(token => List.filled(1, token))) else return pieces, at = 0
  for piece in pieces {
    for offset in 0..piece.size {
      either[at].starts.edit_value(starts => {
        for start in piece.starts { starts.push(start + offset) }
        starts.sort()
        starts.dedup()
      })

      at += 1
    }
  }

  either
}

// Returns pieces that cover the runs' tokens, one after another.
pub fn Sequence.locate(self, runs: [List<Token>]) -> List<Piece> {
  by_run = runs.map(run => @split(run))
  if @in_order(by_run.flat_map(parts => parts)) is some(pieces) { return pieces }

  // The reviewer may have jumped around, so order counts only within a run.
  var jumping = List<Piece>(), anywhere = Map<List<Token>, Piece>()
  for at, parts in by_run {
    jumping.append(
      @in_order(parts) else @or_cut_apart(
        parts.map(part => anywhere.get_or_insert_by(part, () => @find(part, 0, @tokens.size))),
        runs[at],
      )
    )
  }

  @or_cut_apart(jumping, runs.flat_map(run => run))
}
