// Tells quoted lines from a mail's own.
import unicode

// `depth` counts the ">" marks that came before the text, so it's 0 for the author's own words.
pub data Line { depth: Size, text: Text }

const spaces = ascii_set(" ")

// Each mark may have one space after it. A second space is text, as in a patch's unchanged line.
pub fn parse(raw: Str) -> Line {
  claim if raw.size > 0 and raw[0] == '>' { result.depth > 0 }

  var rest = raw.trim_start_chars(spaces), depth: Size = 0
  while rest.strip_prefix(">") is some(after) {
    rest = after.trim_prefix(" ")
    depth += 1
  }

  Line { depth, text: if depth == 0 { raw.trim_end() } else { rest.trim_end() } }
}

// Reads a line that's its author's own whatever it begins with, as it is in a quotation of it.
pub fn parse_own(raw: Str) -> Line {
  Line { depth: 0, text: if raw.starts_with(">") { parse(raw).text } else { raw.trim_end() } }
}

pub fn Line.is_blank(self) -> Bool { unicode.trim(@text).is_empty() }

// Returns the lines, with these others at their positions.
pub fn replaced(lines: [Line], others: Map<Size, Line>) -> List<Line> {
  List.filled_by(lines.size, at => others.get(at) else lines[at])
}

// What's left of a text after mail programs have changed its tabs and spaces.
pub fn loosen(text: Str) -> Text { unicode.words(text).join(" ") }

test "marks are counted, however they're spaced" {
  expect parse("> > +a") == Line { depth: 2, text: "+a" } and parse(">>+a ") == parse("> > +a")
  expect parse(">  > 0") == Line { depth: 1, text: " > 0" }
  expect parse("  > -a") == Line { depth: 1, text: "-a" }
  expect parse("  a > b") == Line { depth: 0, text: "  a > b" }
}

expect loosen(" +\t\tif\u{a0} (x) ") == "+ if (x)"
