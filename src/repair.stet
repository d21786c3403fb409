// Undoes what mail programs do to quotations. Every line keeps its position in the mail.
import ./quoting { Line }

// A line of a patch or of prose isn't wrapped into more lines than this. A longer paragraph is
// still found, as a fragment.
const max_wrapped_lines = 8

// Returns the longest known line that a quoted line and the next few make up, and where it ends.
pub fn rejoin(lines: [Line], first: Size, is_known: fn(Line) -> Bool) -> (Line, Size)? {
  var joined = copy lines[first], found: (Line, Size)? = none
  for at in first + 1..min(first + max_wrapped_lines, lines.size) {
    if lines[at].is_blank() or lines[at].depth > joined.depth { break }
    joined.text.add(" {lines[at].text}")
    if is_known(joined) { found = (joined, at) }
  }

  found
}

// The rest of a wrapped line may have lost its marks, and would then pass for a comment. But below
// a whole line, such as a lone "+", unmarked words are the reviewer's unless they make a long one.
pub fn unwrap(edit lines: List<Line>, is_known: fn(Line) -> Bool, is_long: fn(Line) -> Bool) {
  is_whole = lines.map(line => line.depth > 0 and is_known(line))
  for at in 0..lines.size {
    if lines[at].depth == 0 or lines[at].is_blank() { continue }
    if is_whole[at] and is_whole.get(at + 1) == true { continue }
    (joined, last) = rejoin(lines, at, is_known) else continue
    if is_whole[at] and lines[last].depth == 0 and not is_long(joined) { continue }
    for rest in at + 1..=last { lines[rest] = Line { depth: joined.depth, text: "" } }
    lines[at] = joined
  }
}

test "two whole lines aren't joined, even if they spell a third" {
  known = ["+", "}", "+ }"]
  var lines: List<Line> = [quoting.parse("> +"), quoting.parse("> }")]
  unwrap(edit lines, line => known.has(line.text), _ => true)
  expect lines.map(line => line.text) == ["+", "}"]
}
