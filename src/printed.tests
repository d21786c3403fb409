// Reads a printed report back as a person would, for other tests.

// `lines` leaves out any quotation that's shown with the comment.
pub data Turn { depth: Int, byline: Text, lines: List<Text> = [] }

// `beneath` is a position in `Report.rows`, or none if it comes after the patch.
pub data Discussion {
  beneath: Int?,
  is_uncertain: Bool,
  places: List<Text>,
  turns: List<Turn> = [],
}

pub data Report {
  rows: List<Text> = [],  // the patch's lines and their numbers, with single spaces
  discussions: List<Discussion> = [],
  pointers: List<(Int, Text)> = [],  // each with the row that it's beneath
  approvals: Text,
}

pub fn single_spaced(text: Str) -> Text { text.words().list().join(" ") }

fn Discussion.add(edit self, text: Str) {
  if text.cut_text("│").1 is some(words) {
    if words.starts_with(" > ") { return }
    @turns[@turns.size - 1].lines.push(words.trim_prefix(" "))
  } else if text.strip_prefix("  - ") is some(place) {
    @places.push(place)
  } else {
    @turns.push(Turn { depth: (text.size - text.trim_start().size) / 2, byline: text.trim() })
  }
}

pub fn parse(text: Str) -> Report {
  (body, some(approvals)) = text.cut_text("\nApprovals:") else panic("no approvals")
  (patch, others) = body.cut_text("\nOther comments:\n")
  patch_lines = patch.lines()
  var report = Report { approvals }
  for at, padded in patch_lines + (others else "").lines() {
    line = padded.trim_start()
    if at < 3 or line == "┗" { continue }
    if line.strip_prefix("┏ ") is some(heading) {
      is_uncertain = heading.starts_with("UNCERTAIN")
      report.discussions.push(Discussion {
        beneath: if at < patch_lines.size { report.rows.size - 1 } else { none },
        is_uncertain,
        places: if is_uncertain { [] } else { [heading] },
      })
    } else if line.strip_prefix("┃ ") is some(inside) {
      report.discussions[report.discussions.size - 1].add(inside)
    } else if line.strip_prefix("? UNCERTAIN: ") is some(pointer) {
      report.pointers.push((report.rows.size - 1, pointer))
    } else {
      report.rows.push(single_spaced(line))
    }
  }

  report
}
