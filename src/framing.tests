const bo = Person { name: "Bo Chen", address: "bo@example.org" }
const underscores: Text = "_".repeat(47)

// Returns what's left of a reply from Bo.
fn unframed(text: Str) -> Text {
  lines = text.lines()
  framing = find(lines.map(raw => quoting.parse(raw)), bo)
  List
    .filled_by(lines.size, at => Size(at))
    .filter(at => not framing.has(at))
    .map(at => lines[at])
    .join("\n")
}

test "a signature and a list's footer are left out" {
  signature = each(
    "",
    "-- \n",
    "--\nBo\n",
    "-- \nBest regards,\nBo Chen <bo@acme.example>\nAcme Labs | +1 555 0100\n",
  )
  footer = each(
    "",
    "{underscores}\nTinyfs mailing list\nhttps://example.org/tinyfs\n",
    "{underscores}\nTinyfs mailing list -- fs@example.org\nTo leave, mail fs-leave@example.org\n",
  )
  expect unframed("> +a\nNo.\n{signature}{footer}") == "> +a\nNo."
}

test "other words below a divider are kept" {
  divider = each("--", "-- ", underscores[..])
  below = each(
    "BUG: oops at flush_journal\nPlease fix.",
    "NAK",
    "Bo's test fails",
    "Bo\n\nP.S. it also leaks",
    "Bo\nWhy?",
    "Nacked-by: Bo Chen <bo@example.org>",
    "Bo\n这里有泄漏",
    "2.43.0\n\nWhat do you think?",
    "a.c:1: put(page)\n--\nb.c:7: put(page)",
    "Please copy the mailing list",
    "Bo\n> +b",
  )
  text = "> +a\nI get this:\n{divider}\n{below}"
  expect unframed(text) == text
  expect unframed("{text}\n-- \nBo") == text
}

test "a signature has up to 6 lines" {
  expect unframed("No.\n-- \nBo{"\nAcme".repeat(5)}") == "No."
  expect unframed("No.\n-- \nBo{"\nAcme".repeat(6)}").ends_with("Acme")
}
