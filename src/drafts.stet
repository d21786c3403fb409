// Gives each passage of a reply its text and its quotation. People put ">" before a log that they
// paste, and a wrapped sentence may begin with one. So marked lines next to a passage that can't
// be traced are taken to be pasted, and are printed with it.
import ./quoting { Line }
import ./reply { Reply }

// A comment that has no place yet. Lines are named by their positions in the mail.
pub data Draft {
  lines: List<Size>,
  anchor: Size?,
  text: List<Text>,
  quote: List<Text> = [],
  is_last: Bool,                  // nothing is quoted below it
  pasted_below: List<Size> = [],  // the pasted lines in its text
  pasted_above: List<Size> = [],  // and those in its quote
  is_only_approval: Bool = false,
  is_marked: Bool = false,
}

pub const quote_lines = 3

// Returns the pasted lines at the start of a quotation.
fn pasted_start(quoted: [Size], is_pasted: fn(Size) -> Bool) -> List<Size> {
  copy quoted[..quoted.find_where(at => not is_pasted(at)) else quoted.size]
}

// Returns the end of the quotation above a comment, with all the pasted lines that are there.
fn quote_end(quoted: [Size], parsed: Reply, is_pasted: fn(Size) -> Bool) -> List<Size> {
  anchor = quoted.last() else return []
  if is_pasted(anchor) {
    return copy quoted[(quoted.find_last_where(at => not is_pasted(at)) else 0)..]
  }

  run = parsed.runs[parsed.runs.partition_point(each => each[0] <= anchor) - 1]
  run.last_items(quote_lines).filter(at => not is_pasted(at))
}

// `raw` is the mail's own lines, and `approving` are those with approvals on them.
pub fn of_passages(
  raw: [Text],
  lines: [Line],
  parsed: Reply,
  approving: Set<Size>,
  is_pasted: fn(Size) -> Bool,
) -> List<Draft> {
  is_bare = parsed.passages.map(
    passage => passage.lines.all(
      at => approving.has(at) or lines[at].is_blank() or reply.is_cut_mark(lines[at])
    )
  )
  quotations = parsed.quotations()
  var drafts = List<Draft>()
  for number, passage in parsed.passages {
    // Pasted lines that reach the next comment are shown with that one.
    below = quotations[number + 1]
    var pasted = pasted_start(below, is_pasted)
    if pasted.size == below.size and is_bare.get(number + 1) == false { pasted.clear() }

    is_only_approval = is_bare[number] and pasted.is_empty()
    quoted = if is_only_approval { [] } else { quote_end(quotations[number], parsed, is_pasted) }
    drafts.push(Draft {
      lines: passage.lines,
      anchor: passage.anchor,
      text: passage.lines.map(at => lines[at].text) + pasted.map(at => raw[at]),
      quote: quoted.map(at => if is_pasted(at) { raw[at] } else { "> {lines[at].text}" }),
      is_last: below.is_empty(),
      pasted_below: pasted,
      pasted_above: quoted.filter(at => is_pasted(at)),
      is_only_approval,
    })
  }

  drafts
}
