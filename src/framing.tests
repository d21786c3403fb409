import ./lists { positions }

const ann = Person { name: "Ann Lee", address: "ann@example.org" }
const bo = Person { name: "Bo Chen", address: "bo@example.org" }
const underscores: Text = "_".repeat(47)

// Returns what's left of Bo's reply to Ann.
fn unframed(text: Str) -> Text {
  lines = text.lines()
  framing = find(lines.map(raw => quoting.parse(raw)), bo, ann)
  positions(lines).filter(at => not framing.has(at)).map(at => lines[at]).join("\n")
}

test "a signature and a list's footer are left out" {
  signature = each(
    "",
    "-- \n",
    "--\nBo\n",
    "-- \nBest regards,\nBo Chen <bo@acme.example>\nAcme Labs | +1 555 0100\n",
  )
  footer = each(
    "",
    "{underscores}\nTinyfs mailing list\nhttps://example.org/tinyfs\n",
    "{underscores}\nTinyfs mailing list -- fs@example.org\nTo leave, mail fs-leave@example.org\n",
  )
  expect unframed("> +a\nNo.\n{signature}{footer}") == "> +a\nNo."
}

test "other words below a divider are kept" {
  divider = each("--", "-- ", underscores[..])
  below = each(
    "BUG: oops at flush_journal\nPlease fix.",
    "NAK",
    "Bo's test fails",
    "Bo\n\nP.S. it also leaks",
    "Bo\nWhy?",
    "Nacked-by: Bo Chen <bo@example.org>",
    "Bo\n这里有泄漏",
    "2.43.0\n\nWhat do you think?",
    "a.c:1: put(page)\n--\nb.c:7: put(page)",
    "Please copy the mailing list",
    "Bo\n> +b",
  )
  text = "> +a\nI get this:\n{divider}\n{below}"
  expect unframed(text) == text
  expect unframed("{text}\n-- \nBo") == text
}

test "a signature has up to 6 lines" {
  expect unframed("No.\n-- \nBo{"\nAcme".repeat(5)}") == "No."
  expect unframed("No.\n-- \nBo{"\nAcme".repeat(6)}").ends_with("Acme")
}

test "a line that only says who wrote the quotation, and when, is left out" {
  attribution = each(
    "Ann Lee wrote:",
    "\"Lee, Ann\" <ann@acme.example> writes:",
    "On 5 Jan, Ann wrote:",
    "On Tue 05-01-27 10:00:00, Cy van Dijk wrote:",
    "On Tue, Jan 5, 2027 at 10:00\u{202f}AM Ann Lee <ann@example.org>\nwrote:",
    "Am 05.01.27 um 10:00 schrieb Ann Lee:",
    "Le mar. 5 janv. 2027 à 10:00, Ann Lee a écrit :",
    "Ann Lee <ann@example.org> 于2027年1月5日周二 10:00写道：",
  )
  expect unframed("Hi,\n{attribution}\nThanks.\n> +a") == "Hi,\nThanks.\n> +a"
  expect unframed("{attribution}\nNothing is quoted.").starts_with(attribution)
}

test "a sentence that ends like an attribution is kept" {
  sentence = each(
    "Here is the test for 4k blocks that I wrote:",
    "As Dave wrote:",
    "As Ann wrote:",
    "Direct writes:",
    "On 4k writes:",
    "Ann, 4k writes:",
    "On 5 Jan at 10:00 I hit a crash in what Ann wrote:",
    "On 32-bit machines this breaks\nwhat Ann wrote:",
  )
  expect unframed("{sentence}\nNo.") == "{sentence}\nNo."
  expect unframed("{sentence}\n> +a") == "{sentence}\n> +a"
  expect unframed("{sentence}\nOn 5 Jan, Ann wrote:\n> +a") == "{sentence}\n> +a"
}

fn without_marked(text: Str) -> Text {
  lines = text.lines()
  found = find_marked(lines.map(raw => quoting.parse(raw)), bo, ann, _ => false)
  positions(lines).filter(at => not found.has(at)).map(at => lines[at]).join("\n")
}

test "a marked attribution, signature or footer is found, and the lines around it aren't" {
  framed = each(
    "> \u{feff}On Jan 5, 2027, at 9:00 AM, Ann Lee <ann@example.org> wrote:",
    "> On Jan 5, 2027, at 9:00 AM, Ann Lee\n> <ann@example.org> wrote:",
    "> --",
    "> -- \n> Best regards,\n>\n> Ann Lee\n> Acme Labs",
    "> {underscores}\n> Tinyfs mailing list\n> fs@example.org",
  )
  typed = each("> It leaks.", ">> NAK", "> As Ann wrote:", "> Does di@example.org know?")
  expect without_marked("{typed}\n{framed}\n{typed}") == "{typed}\n{typed}"
}
