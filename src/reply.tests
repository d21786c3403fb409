import ./people { Person }
import ./quoting

fn read(text: Str) -> Reply {
  lines = text.lines().map(raw => quoting.parse(raw))
  parse(lines, framing.find(lines, Person { name: "Bo" }, Person { name: "Ann" }))
}

test "a comment belongs to the last quoted line above it that isn't blank" {
  expect read("Hi,\n> +a\n> +b\n>\n\nWhy?\n\nReally.\n\n> +c\n") == Reply {
    runs: [[1, 2], [9]],
    passages: [Passage { lines: [0], anchor: none }, Passage { lines: [5, 6, 7], anchor: 2 }],
  }
}

test "a marked cut ends a run, and isn't a comment" {
  mark = each("[...]", "...", "<snip>", "-- snip --", "[trimmed]", "> [...]", "> ...", "")
  expect read("> +a\n{mark}\n> +b") == Reply { runs: [[0], [2]] }
}

test "code isn't taken for a marked cut" {
  code = each("-\t...)", " \t...", "+...", "-")
  expect read("> +a\n> {code}").runs == [[0, 1]]
}

test "a change of depth ends a run" { expect read(">> +a\n> Why?").runs == [[0], [1]] }

test "the line that introduces the quotation isn't a comment" {
  attribution = each(
    "On Tue, Jan 05, 2027 at 10:00:00AM +0100, Ann wrote:",
    "On Tue, Jan 5, 2027 at 10:00 AM Ann Lee\n<ann@example.org> wrote:",
    "Ann <ann@example.org> writes:",
    "在 2027/1/5 10:00, Ann 写道：",
  )
  expect read("{attribution}\n> +a").passages.is_empty()
  expect read("This goes against what Dave wrote:\n> +a").passages.size == 1
}

test "signatures aren't comments, but a long text after dashes is" {
  footer = "{"_".repeat(47)}\nA mailing list\nlist@example.org"
  expect read("> +a\nNo.\n-- \nBo\n\n{footer}").passages[0].lines == [1]
  expect read("> +a\nNo.\n--\n{"more\n".repeat(7)}").passages[0].lines.size == 9
}
