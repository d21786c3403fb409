// A mail as something to be quoted from. Blank lines are left out, since quoting adds and drops
// them.
import ./order { Piece }
import ./quoting { Line }
import ./sequence { Sequence, Token }

type Index { tokens: Map<(Size, Text), Token> = Map(), sequence: Sequence = Sequence.new() }

fn Index.push(edit self, depth: Size, take text: Text) {
  unused = Token(@tokens.size)
  @sequence.push(@tokens.get_or_insert((depth, text), unused))
}

// Returns none if any of the lines is missing.
fn Index.locate(self, runs: [List<Line>]) -> List<Piece>? {
  var token_runs = List<List<Token>>()
  for run in runs {
    var tokens = List<Token>()
    for line in run { tokens.push(try @tokens.get((line.depth, line.text))) }
    token_runs.push(tokens)
  }

  @sequence.locate(token_runs)
}

pub type Source {
  pub readonly line_at: List<Size> = [],  // the mail's line for each position that a piece can have
  exact: Index = Index {},
  loose: Index = Index {},
}

pub fn Source.new(lines: [Line]) -> Source {
  var source = Source {}
  for at, line in lines {
    if line.is_blank() { continue }
    source.line_at.push(at)
    source.exact.push(line.depth, line.text)
    source.loose.push(line.depth, quoting.loosen(line.text))
  }

  source
}

pub fn Source.has(self, depth: Size, text: Str) -> Bool {
  @loose.tokens.has((depth, quoting.loosen(text)))
}

// Takes lines that the source has, with the depths that they have in it. Indentation can tell two
// lines apart, but it's trusted only if the reviewer's mail program kept it on every line.
pub fn Source.locate(self, runs: [List<Line>]) -> List<Piece> {
  if @exact.locate(runs) is some(pieces) { return pieces }
  loosened = runs.map(run => run.map(line => Line { ..line, text: quoting.loosen(line.text) }))
  @loose.locate(loosened) else panic("only lines that the source has are looked for")
}

fn own_lines(text: Str) -> List<Line> { text.lines().map(line => Line { depth: 0, text: line }) }

test "indentation settles a repeat only if all of it survived" {
  source = Source.new(own_lines("+\ta\n\n+\t\tx\n+\tx"))
  expect source.locate([own_lines("+\ta"), own_lines("+\tx")])[1].starts == [2]
  expect source.locate([own_lines("+  a"), own_lines("+\tx")])[1].starts == [1, 2]
  expect source.line_at == [0, 2, 3] and not source.has(0, "-\ta")
}
