// Some mail programs, such as Outlook, copy the earlier mail under its header with no ">" marks.
import ./header_lines { Field, announces, is_only_announcement, is_unmarked_field }
import ./headers
import ./mail { Mail }
import ./patch { Place }
import ./quoting { Line }
import ./repair
import ./reply

// Whether `lines` begins with a "From:" line, and one of these fields follows closely.
fn begins_header(lines: [Line], fields: [Field]) -> Bool {
  is_unmarked_field(lines[0], [:sender])
    and lines[1..].first_items(2).any(line => is_unmarked_field(line, fields))
}

fn begins_original(lines: [Line]) -> Bool {
  (lines[0].depth == 0 and announces(lines[0], :original)) or begins_header(lines, [:sent])
}

fn find_original(lines: [Line]) -> Size? {
  for at in 0..lines.size {
    if begins_original(lines[at..]) { return at }
  }

  none
}

// Whether a line is the diff's, and not a comment typed in it. A comment damages its hunk, where
// "-" may then begin a list or a signature, and "+1" is no code.
fn is_in_diff(text: Str, place: Place) -> Bool {
  place is :removed(_, _) | :added(_, _)
    or text.starts_with("@@")
    or text.starts_with("diff --git ")
    or (text.starts_with("+") and text.get(1) is not some('0'..='9'))
}

// Whether a reply has a diff other than its parent's, copied under an Outlook header. A new version
// shares most of its lines with the old one, so all of a copy's have to be the parent's, in order.
pub fn has_own_diff(mail: Mail, parent_has_in_order: fn([Size]) -> Bool) -> Bool {
  places = patch.parse(mail.lines).places
  start = places.find_where(place => place != :message) else return false
  above = mail.lines[..start].map(raw => quoting.parse(raw))
  var diff = List<Size>()
  for at in start..places.size {
    if is_in_diff(mail.lines[at], places[at]) { diff.push(at) }
  }

  find_original(above) is none or not parent_has_in_order(diff)
}

// Returns where another mail begins in this one, whether it's answered, forwarded or pasted.
pub fn find_other_mail(lines: [Line]) -> Size? {
  for at, line in lines {
    is_other = begins_original(lines[at..])
      or (line.depth == 0 and announces(line, :forwarded))
      or begins_header(lines[at..], [:date, :subject])
    if is_other { return at }
  }

  none
}

pub data Span { start: Size = 0, end: Size = 0 }

// Returns where the first header in a reply is, if it's the answered mail's. One that names the
// reply's sender may be of an old review of theirs.
pub fn find_answered_header(mail: Mail, answered: Mail) -> Span? {
  if mail.is_forwarded() or mail.author.matches(answered.author) { return none }
  lines = mail.lines.map(raw => quoting.parse(raw))
  start = try find_other_mail(lines)
  sender = if is_unmarked_field(lines[start], [:sender]) {
    start
  } else {
    start + 1 + try lines[start + 1..].find_where(line => not line.is_blank())
  }

  header = try headers.read(lines, sender, answered.subject, _ => false)
  (first, last) = (header.lines[0], header.lines[header.lines.size - 1])
  is_unbroken = lines[sender].depth == 0 and header.lines.size == last + 1 - first
  if not is_unbroken or not header.names(answered.author) or header.names(mail.author) {
    return none
  }

  Span { start: min(start, first), end: last + 1 }
}

// A comment may come straight below a copied header, with no blank line between them. The list of
// recipients and the subject may be wrapped.
fn header_size(lines: [Line], subject: Str) -> Size {
  var is_past_subject = false
  for at, line in lines {
    if line.depth > 0 or line.is_blank() { return at }
    is_header = is_only_announcement(line, :original)
      or is_unmarked_field(line, [:sender, :sent, :date])
      or if is_past_subject {
        quoting.loosen(subject).contains(quoting.loosen(line.text))
      } else {
        is_unmarked_field(line, [:recipients, :subject]) or line.text.has('@')
      }

    if not is_header { return at }
    if is_unmarked_field(line, [:subject]) { is_past_subject = true }
  }

  lines.size
}

// Marking the start of a wrapped line is enough for `repair.unwrap` to find the rest.
fn is_from_parent(lines: [Line], at: Size, parent_has: fn(Line) -> Bool) -> Bool {
  not lines[at].is_blank()
    and (parent_has(lines[at]) or repair.rejoin(lines, at, parent_has) is not none)
}

// Outlook can be set to mark its quotations. Then it comes to a mark of its own before any line
// that's just as the parent has it. Anyone may type "[...]", so that shows nothing, and nor does
// a marked line that isn't a quotation.
fn has_marks(
  lines: [Line],
  start: Size,
  parent_has: fn(Line) -> Bool,
  is_quotation: fn([Line], Size) -> Bool,
) -> Bool {
  for at in start..lines.size {
    line = lines[at]
    if line.depth == 0 and reply.is_cut_mark(line) { continue }
    if is_from_parent(lines, at, parent_has) {
      return line.depth > 0 and parent_has(Line { ..line, depth: line.depth - 1 })
    }

    if line.depth > 0 and is_quotation(lines, at) { return true }
  }

  false
}

// Blanks the copied header, and adds any missing mark to each line below it that the parent has.
// The other lines were typed between those, and stay as comments. `subject` is the parent's, and
// `parent_had` tells its lines that were blanked or rejoined. Returns the header's lines.
pub fn mark_original(
  edit lines: List<Line>,
  subject: Str,
  parent_has: fn(Line) -> Bool,
  parent_had: fn(Line) -> Bool,
  is_quotation: fn([Line], Size) -> Bool,
) -> List<Text> {
  var at = find_original(lines) else lines.size, header = List<Text>()

  // The parent's text may begin with a field of its own, but not above the header's subject.
  end = at + header_size(lines[at..], subject)
  sure = at + (lines[at..end].find_where(line => is_unmarked_field(line, [:subject])) else -1)
  while at < end {
    if at > sure and parent_has(lines[at]) and not begins_original(lines[at..]) { break }
    header.push(replace(edit lines[at].text, ""))
    at += 1
  }

  if has_marks(lines, at, parent_has, is_quotation) { return header }
  for below in at..lines.size {
    if is_from_parent(lines, below, line => parent_has(line) or parent_had(line)) {
      lines[below].depth += 1
    }
  }

  header
}
