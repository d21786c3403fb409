import ./framing { Framing }
import ./reply

const patch: List<Text> = ["+a", "+}", "+b", "+}", "+c"]

// Each reply answers the one before. Returns the origins of the last one's last quoted line.
fn origins_in(replies: [Str], has_gap: Bool = false) -> List<Text> {
  var tracer = Tracer.new(patch), ancestors: List<Size> = [0], last: Size = 0
  for text in replies {
    lines = text.lines().map(raw => quoting.parse(raw))
    runs = reply.parse(lines, Framing { signature_start: lines.size }).runs
    trace = tracer.trace(lines, runs, Ancestry { mails: ancestors, has_gap })
    tracer.add_reply(lines, lines.map(line => line.depth), trace)
    ancestors.insert(0, ancestors.size)
    last = runs.last()?.last() else 0
  }

  tracer.origins(replies.size, last)
    .map(origin => match origin {
      :written(mail, line) => "{mail}:{line}"
      :unknown(_, _) => "unknown"
    })
    .sorted()
}

test "a direct quotation is traced to the patch" {
  expect origins_in(["> +b\n> +}"]) == ["0:3"]
  expect origins_in(["> +}"]) == ["0:1", "0:3"]
  expect origins_in(["> -b"]) == ["unknown"]
}

test "what a reply settled stays settled, however little of it is quoted again" {
  expect origins_in(["> +b\n> +}\nWhy?", "> > +}\nSo.", ">>> +}"]) == ["0:3"]
}

test "what a reply left open stays open" {
  expect origins_in(["> +}\nWhy?", "> > +}"]) == ["0:1", "0:3"]
  expect origins_in(["> gone\nWhy?", "> > gone"]) == ["unknown"]
}

test "depth tells a suggested line from the patch's" {
  expect origins_in(["> +b\nTry:\n+b", "> +b"]) == ["1:2"]
  expect origins_in(["> +b\nTry:\n+b", "> > +b"]) == ["0:2"]
}

test "lines that are pasted from the patch aren't taken for the parent's quotation" {
  expect origins_in(["> +b\n> +}\nWhy?", "> +a\n> +}"]) == ["0:1"]
  expect origins_in(["> +b\n> +}\nWhy?", "> +}"]) == ["0:1", "0:3"]
  expect origins_in(["> +b\nWhy?", "> +a\n> +}\n> Why?"]) == ["1:1"]
}

test "past a missing mail, lines are found at any depth" {
  expect origins_in(["> +b\nWhy?", "> > Why?"], has_gap: true) == ["1:1"]
  expect origins_in([">>> +c"], has_gap: true) == ["0:4"]
}

test "other code isn't taken for the patch because it ends alike" {
  expect origins_in(["> +x\n> +y\n> +c"]) == ["unknown"]
  expect origins_in(["> +x\n> +}\n> +c"]) == ["0:4"]
}
