// Some mail programs, such as Outlook, copy the earlier mail under its header with no ">" marks.
import ./headers
import ./mail { Mail }
import ./patch { Place }
import ./quoting { Line }
import ./repair
import ./reply

// Whether a line is the diff's, and not a comment typed in it. A comment damages its hunk, where
// "-" may then begin a list or a signature, and "+1" is no code.
fn is_in_diff(text: Str, place: Place) -> Bool {
  place is :removed(_, _) | :added(_, _)
    or text.starts_with("@@")
    or text.starts_with("diff --git ")
    or (text.starts_with("+") and text.get(1) is not some('0'..='9'))
}

// Whether a reply has a diff other than its parent's, copied under an Outlook header. A new version
// shares most of its lines with the old one, so all of a copy's have to be the parent's, in order.
pub fn has_own_diff(mail: Mail, parent_has_in_order: fn([Size]) -> Bool) -> Bool {
  places = patch.parse(mail.lines).places
  start = places.find_where(place => place != :message) else return false
  above = mail.lines[..start].map(raw => quoting.parse(raw))
  var diff = List<Size>()
  for at in start..places.size {
    if is_in_diff(mail.lines[at], places[at]) { diff.push(at) }
  }

  headers.find_outlook_start(above) is none or not parent_has_in_order(diff)
}

// Marking the start of a wrapped line is enough for `repair.unwrap` to find the rest.
fn is_from_parent(lines: [Line], at: Size, parent_has: fn(Line) -> Bool) -> Bool {
  not lines[at].is_blank()
    and (parent_has(lines[at]) or repair.rejoin(lines, at, parent_has) is not none)
}

// Outlook can be set to mark its quotations. Then it comes to a mark of its own before any line
// that's just as the parent has it. Anyone may type "[...]", so that shows nothing, and nor does
// a marked line that isn't a quotation.
pub fn has_marks(
  lines: [Line],
  start: Size,
  parent_has: fn(Line) -> Bool,
  is_quotation: fn(Size) -> Bool,
) -> Bool {
  for at in start..lines.size {
    line = lines[at]
    if line.depth == 0 and reply.is_cut_mark(line) { continue }
    if is_from_parent(lines, at, parent_has) {
      return line.depth > 0 and parent_has(Line { ..line, depth: line.depth - 1 })
    }

    if line.depth > 0 and is_quotation(at) { return true }
  }

  false
}

// Adds any missing mark to each line from `start` on that was copied. The other lines were typed
// between those, and stay as comments.
pub fn mark_copy(edit lines: List<Line>, start: Size, is_copied: fn(Line) -> Bool) {
  for at in start..lines.size {
    if is_from_parent(lines, at, is_copied) { lines[at].depth += 1 }
  }
}
