// A mail as something to be quoted from. Blank lines are left out, since quoting adds and drops
// them.
import unicode
import ./order { Piece }
import ./quoting { Line }
import ./sequence { Sequence, Token }

type Index { tokens: Map<(Size, Text), Token> = Map(), sequence: Sequence = Sequence.new() }

fn Index.push(edit self, depth: Size, take text: Text) {
  unused = Token(@tokens.size)
  @sequence.push(@tokens.get_or_insert((depth, text), unused))
}

// Returns none if any of the lines is missing.
fn Index.locate(self, runs: [List<Line>]) -> List<Piece>? {
  var token_runs = List<List<Token>>()
  for run in runs {
    var tokens = List<Token>()
    for line in run { tokens.push(try @tokens.get((line.depth, line.text))) }
    token_runs.push(tokens)
  }

  @sequence.locate(token_runs)
}

// A line's depth, and the offset in `Source.words` of the space after it.
data Extent { depth: Size, end: Size }

pub type Source {
  pub readonly line_at: List<Size> = [],  // the mail's line for each position that a piece can have
  exact: Index = Index {},
  loose: Index = Index {},
  long_lines: Set<(Size, Text)> = Set(),  // loosened, with their depths
  sizes: Set<Size> = Set(),               // of the loosened lines
  words: Text = " ",                      // all the lines, with one space around each word
  extents: List<Extent> = [],
}

// Mail programs wrap at about 72 columns, which include the marks. A tab may become 8 spaces.
fn could_be_wrapped(line: Line) -> Bool {
  2 * line.depth + line.text.size + 7 * line.text.count("\t") >= 60
}

pub fn Source.new(lines: [Line]) -> Source {
  var source = Source {}
  for at, line in lines {
    if line.is_blank() { continue }
    source.line_at.push(at)
    source.exact.push(line.depth, line.text)
    loosened = quoting.loosen(line.text)
    source.words.add("{loosened} ")
    source.extents.push(Extent { depth: line.depth, end: source.words.size - 1 })
    if could_be_wrapped(line) { source.long_lines.add((line.depth, loosened)) }
    source.sizes.add(loosened.size)
    source.loose.push(line.depth, loosened)
  }

  source
}

pub fn Source.has(self, depth: Size, text: Str) -> Bool {
  @loose.tokens.has((depth, quoting.loosen(text)))
}

pub fn Source.has_long(self, depth: Size, text: Str) -> Bool {
  @long_lines.has((depth, quoting.loosen(text)))
}

fn Source.token(self, line: Line) -> Token? {
  @loose.tokens.get((line.depth, quoting.loosen(line.text)))
}

// Whether the source has these two lines in a row, with at least `gap` blank ones between them.
pub fn Source.has_pair(self, above: Line, below: Line, gap: Size) -> Bool {
  (some(first), some(second)) = (@token(above), @token(below)) else return false
  @loose.sequence.has_any([first, second], start => {
    @line_at.get(start + 1) is some(next) and next - @line_at[start] > gap
  })
}

// Takes a copy, in lines that the source has, and returns the positions of those that were added.
pub fn Source.additions(self, copied: [Line], may_recur: fn(Size) -> Bool) -> List<Size> {
  tokens =
    copied.map(line => @token(line) else panic("only lines that the source has are looked for"))
  @loose.sequence.additions(tokens, may_recur)
}

// Takes lines that the source has, with the depths that they have in it. Indentation can tell two
// lines apart, but it's trusted only if the reviewer's mail program kept it on every line.
pub fn Source.locate(self, runs: [List<Line>]) -> List<Piece> {
  if @exact.locate(runs) is some(pieces) { return pieces }
  loosened = runs.map(run => run.map(line => Line { ..line, text: quoting.loosen(line.text) }))
  @loose.locate(loosened) else panic("only lines that the source has are looked for")
}

// Takes the offset of a space in `words`. If `texts` begins with the words from there to the end of
// a line, returns that end and how many texts that took.
fn Source.match_to_line_end(self, from: Size, texts: [Text]) -> (Size, Size)? {
  var end = from
  for at, text in texts {
    wanted = " {quoting.loosen(text)} "
    if not @words.bytes[end..].starts_with(wanted) { return none }
    end += wanted.size - 1
    line = @extents.partition_point(extent => extent.end < end)
    if @extents[line].end == end { return (end, at + 1) }
  }

  none
}

// Whether the source has the texts at these positions in this order, at any depth. One may be the
// start of a wrapped line, if the texts after it are the rest.
pub fn Source.has_in_order(self, texts: [Text], positions: [Size]) -> Bool {
  var from: Size = 0, matched: Size = 0
  for at in positions {
    while matched <= at {
      from += @words.bytes[from..].find_bytes(" {quoting.loosen(texts[at])} ") else return false
      if @match_to_line_end(from, texts[at..]) is some((end, count)) {
        from = end
        matched = at + count
      } else {
        from += 1
      }
    }
  }

  true
}

// Anything shorter is too likely to be found by chance.
pub const min_fragment_bytes = 8

fn is_in_word(c: Char) -> Bool { unicode.is_letter(c) or c.is_digit() or c == '_' }

// Returns the size of the longest line of the source that a text begins with. Only one that's too
// long to be there by chance may have no space after it.
pub fn Source.line_at_start(self, depth: Size, text: Str) -> Size? {
  var found: Size? = none, loose_size = 0, last = ' '
  for (offset, c) in unicode.char_indices(text) {
    may_end = c.is_space()
      or (loose_size >= min_fragment_bytes and not (is_in_word(last) and is_in_word(c)))
    if may_end and not last.is_space() and @sizes.has(loose_size) and @has(depth, text[..offset]) {
      found = offset
    }

    if not c.is_space() {
      loose_size += c.utf8_size() + if last.is_space() and loose_size > 0 { 1 } else { 0 }
    }

    last = c
  }

  found
}

pub fn without_ellipses(text: Str) -> Str {
  var rest = text
  for mark in ["[...]", "...", "…"] { rest = rest.trim_prefix(mark).trim_suffix(mark).trim() }
  rest
}

// Returns the position of each line in which these whole words end, wherever they begin.
pub fn Source.fragment_ends(self, depth: Size, text: Str) -> List<Size> {
  loosened = quoting.loosen(text)
  fragment = without_ellipses(loosened)
  if fragment.size < min_fragment_bytes { return [] }
  var wanted = " {fragment} ", ends = List<Size>(), from = 0
  while @words.bytes[from..].find_bytes(wanted) is some(offset) {
    from += offset + 1
    position = @extents.partition_point(extent => extent.end < from + fragment.size)
    if @extents[position].depth == depth and ends.last() != position { ends.push(position) }
  }

  ends
}

fn own_lines(text: Str) -> List<Line> { text.lines().map(line => Line { depth: 0, text: line }) }

test "indentation settles a repeat only if all of it survived" {
  source = Source.new(own_lines("+\ta\n\n+\t\tx\n+\tx"))
  expect source.locate([own_lines("+\ta"), own_lines("+\tx")])[1].starts[..] == [2]
  expect source.locate([own_lines("+  a"), own_lines("+\tx")])[1].starts[..] == [1, 2]
  expect source.line_at == [0, 2, 3] and not source.has(0, "-\ta")
}

test "a fragment is whole words, and enough of them" {
  source = Source.new(own_lines("take the lock\nand drop the\nlock again"))
  expect source.fragment_ends(0, "the  lock") == [0, 2]
    and source.fragment_ends(1, "the lock") == []
  expect source.fragment_ends(0, "... lock and drop the [...]") == [1]
  expect source.fragment_ends(0, "ake the lock") == [] and source.fragment_ends(0, "drop") == []
}
