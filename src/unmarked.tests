import ./headers

// The answered mail has just the line "+a".
fn own_words(text: Str) -> List<Text> {
  var lines = text.lines().map(raw => quoting.parse(raw))
  header = headers.find_outlook(lines, "[PATCH] free the page", line => line.text == "+a")
    else panic("each text has a header")
  mark_copy(edit lines, header.end, line => line.text == "+a")
  lines.remove_range(header.start, header.end)
  lines.filter(line => line.depth == 0 and not line.is_blank()).map(line => line.text)
}

test "a copied header is left out, and a comment that's straight below it is kept" {
  header = each(
    "-----Original Message-----",
    "From: Ann\nSent: Tuesday",
    "From: Ann\nSent: Tuesday\nTo: Bo;\nCy <cy@example.org>\nSubject: [PATCH] free\nthe page",
    "Von: Ann\nGesendet: Dienstag\nAn: Bo\nBetreff: [PATCH] free the page",
  )
  expect own_words("{header}\nIt leaks.\n+a") == ["It leaks."]
}

test "a comment isn't left out for looking like part of a header" {
  expect own_words("From: Ann\nSent: Tuesday\nSubject: x\nCc: stable?") == ["Cc: stable?"]
  expect own_words("--- see my original message\nabout leaks").size == 2
}
