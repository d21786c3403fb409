// Recognizes the header of another mail, which programs such as Outlook put above a quotation or a
// copy. There are five questions, and how strict each is depends on what a mistake would cost.
//
// Of lines with no ">" marks:
// - `find_other_mail`: where does any other mail begin? The tags below it are in doubt, which loses
//   no text, so a banner or two fields are enough, whoever they name.
// - `find_outlook`: which lines are the header above an Outlook copy? They aren't printed, so each
//   has to look like a header's. It may name anyone, as only the parent's lines count as copied.
// - `find_excused`: is the first header the answered mail's? Tags below it may then count, so it
//   has to be whole, and name that mail's author and not the sender.
//
// Of lines with marks:
// - `find_marked`: which are the answered mail's header? They count for nothing, even beside a
//   comment, so the header has to name that mail's author.
// - `find_any_marked`: which look like anyone's header, in any language? That only keeps them from
//   being comments of their own, so their shape is enough.
//
// A header that has to name someone is parsed by `read`.
import unicode
import ./header_lines { Field, announces, field_of, is_rule, is_unmarked_field, mentions }
import ./lists { positions }
import ./mail { Mail }
import ./people { Person }
import ./quoting { Line }

pub data Span { start: Size, end: Size }

// The answered mail's header in a reply. Its `lines` count for nothing, with marks or without. One
// with no marks is only among them if it's `excused`, so that it casts no doubt on the tags below.
pub data AnsweredHeader { lines: Set<Size> = Set(), excused: Span? = none }

// Whether this could be part of a list of people, and isn't a sentence or a tag.
fn is_people(text: Str) -> Bool {
  text.bytes.last() is not some('.' | '?' | '!')
    and not text.replace("mailto:", "").has(':')
    and text.words().all(word => {
      first = word.trim_chars(ascii_set("<>\"'();,")).get(0) else return true
      first is 'A'..='Z' | 0x80..=0xff or (first != '@' and word.has('@'))
    })
}

// Whether a line is plainly the rest of the field above it. It may have lost its marks.
fn is_wrapped(field: Field, above: Line, line: Line, subject: Str) -> Bool {
  if field == :subject {
    last_word = above.text.words().last() else ""
    (whole, rest) = (" {quoting.loosen(subject)} ", " {quoting.loosen(line.text)} ")
    return whole.contains(" {last_word}{rest}")
      or (whole.starts_with(rest) and not whole.ends_with(" {last_word} "))
  }

  is_unfinished = above.text.bytes.last() is some(';' | ',')
  field == :recipients
    and is_people(line.text)
    and (is_unfinished or (line.depth == above.depth and line.text.has('@')))
}

// Whether a line between two fields could be the rest of the first. With no marks it may be a
// comment, such as "Add dave@example.org", so it has to go on from a name in a list.
fn may_be_wrapped(field: Field, above: Line, line: Line, is_known: fn(Line) -> Bool) -> Bool {
  if field is not :sender | :recipients { return false }
  if line.depth > 0 { return not is_known(line) }
  ends_in_name = above.text.words().last()?.has('@') == false
  is_people(line.text)
    and (field == :sender
      or line.text.starts_with("<")
      or (ends_in_name and (above.text.has(';') or line.text.has(';') or line.text.has('<'))))
}

// Returns the lines of the header whose From is at `start`. A comment may be between its fields,
// and the quotation may follow with no blank line. `is_known` tells the lines that can be quoted.
fn read_fields(lines: [Line], start: Size, subject: Str, is_known: fn(Line) -> Bool) -> List<Size> {
  var header: List<Size> = [start], field = Field.sender, is_past_subject = false
  var sure: Size = 1  // the lines after these are the header's only if another field follows
  for at in start + 1..lines.size {
    line = lines[at]
    is_next = header.last() == at - 1 and not line.is_blank()
    if line.depth == lines[start].depth and field_of(line) is some(next) {
      // A patch has Cc lines too, which are often the header's.
      if next == :sender or (is_known(line) and (is_past_subject or not is_next)) { break }
      header.push(at)
      field = next
      if field == :subject { is_past_subject = true }
      if field == :subject or not is_known(line) { sure = header.size }
    } else if is_next and is_wrapped(field, lines[at - 1], line, subject) {
      header.push(at)
      sure = header.size
    } else if is_next and may_be_wrapped(field, lines[at - 1], line, is_known) {
      header.push(at)
    } else if line.depth > 0 or is_past_subject {
      break
    }
  }

  header.truncate(sure)
  header
}

// `sender` is its From field, with any wrapped lines joined.
data Header { lines: List<Size>, sender: Text }

// The field may be like "From: list@example.org On Behalf Of Ann [mailto:ann@example.org]".
fn Header.names(self, person: Person) -> Bool {
  field = @sender.replace("：", ":").replace("[mailto:", "<").replace("]", ">")
  value = field.cut(':').1 else ""
  behalf = value.lower_ascii().cut_text("on behalf of ").1
  person.is_named_by(unicode.trim((behalf else value).trim_prefix("*")))
    or (behalf is none and value.has('(') and people.parse_sender(value).may_be(person))
}

// Returns the nearest line above this one that isn't blank, if it has the same marks.
fn text_above(lines: [Line], at: Size) -> Size? {
  above = try lines[..at].find_last_where(line => not line.is_blank())
  if lines[above].depth == lines[at].depth { above } else { none }
}

// Returns the banner above the field at `start`. A rule that can be quoted is the thread's own
// text, unless it says what it is.
fn banner_above(lines: [Line], start: Size, is_known: fn(Line) -> Bool) -> Size? {
  above = try text_above(lines, start)
  line = lines[above]
  if is_rule(line) and (mentions(line, :original) or not is_known(line)) { above } else { none }
}

// Returns the header whose From is at `start`, with its banner, unless it's a forwarded mail's.
// `subject` is the answered mail's.
fn read(lines: [Line], start: Size, subject: Str, is_known: fn(Line) -> Bool) -> Header? {
  if field_of(lines[start]) != :sender { return none }
  fields = read_fields(lines, start, subject, is_known)
  wrapped = fields[1..].find_where(at => field_of(lines[at]) is not none) else 0
  sender = fields[..=wrapped].map(at => lines[at].text).join(" ")
  first = banner_above(lines, start, is_known) else start
  is_forwarded = [start, first].any(at => {
    text_above(lines, at) is some(above) and mentions(lines[above], :forwarded)
  })

  is_dated = fields.any(at => field_of(lines[at]) is some(:sent | :date))
  if is_forwarded or (first == start and not is_dated) { return none }
  Header { lines: List.filled_by(start - first, at => Size(first + at)) + fields, sender }
}

// Outlook's header has "Original Message" or a Sent field, and a copy of the answered mail follows
// it. Any other is that of a forwarded or pasted mail, or has Date for Sent.
type Style = outlook | other

// Returns the style of the header with no marks that `lines` begins with, if there is one.
fn opening_style(lines: [Line]) -> Style? {
  if lines[0].depth > 0 { return none }
  if announces(lines[0], :original) { return :outlook }
  if announces(lines[0], :forwarded) { return :other }
  if field_of(lines[0]) != :sender { return none }
  close_below = lines[1..].first_items(2)
  if close_below.any(line => is_unmarked_field(line, [:sent])) { return :outlook }
  if close_below.any(line => is_unmarked_field(line, [:date, :subject])) { :other } else { none }
}

// Returns where another mail begins in this one, whether it's answered, forwarded or pasted.
pub fn find_other_mail(lines: [Line]) -> Size? {
  for at in 0..lines.size {
    if opening_style(lines[at..]) is not none { return at }
  }

  none
}

pub fn find_outlook_start(lines: [Line]) -> Size? {
  for at in 0..lines.size {
    if opening_style(lines[at..]) == :outlook { return at }
  }

  none
}

// Returns how many of the lines look like an Outlook header's. Unlike `read_fields`, it stops at
// the first that doesn't, since a comment may come straight below with no blank line. The list of
// recipients and the subject may be wrapped.
fn outlook_size(lines: [Line], subject: Str) -> Size {
  var is_past_subject = false
  for at, line in lines {
    if line.depth > 0 or line.is_blank() { return at }
    is_in_header = header_lines.is_only_announcement(line, :original)
      or is_unmarked_field(line, [:sender, :sent, :date])
      or if is_past_subject {
        quoting.loosen(subject).contains(quoting.loosen(line.text))
      } else {
        is_unmarked_field(line, [:recipients, :subject]) or line.text.has('@')
      }

    if not is_in_header { return at }
    if is_unmarked_field(line, [:subject]) { is_past_subject = true }
  }

  lines.size
}

// Returns the first Outlook header, whose end is where the copy begins. `subject` is the parent's.
pub fn find_outlook(lines: [Line], subject: Str, parent_has: fn(Line) -> Bool) -> Span? {
  start = try find_outlook_start(lines)
  end = start + outlook_size(lines[start..], subject)

  // The parent's text may begin with a field of its own, but not above the header's subject.
  subject_field = lines[start..end].find_where(line => is_unmarked_field(line, [:subject]))
  first_unsure = if subject_field is some(offset) { start + offset + 1 } else { start }
  for at in first_unsure..end {
    if parent_has(lines[at]) and opening_style(lines[at..]) != :outlook {
      return Span { start, end: at }
    }
  }

  Span { start, end }
}

// Returns the first header with no marks, if it's the answered mail's. One that names the reply's
// sender may be of an old review of theirs.
pub fn find_excused(mail: Mail, answered: Mail) -> Span? {
  if mail.is_forwarded() or mail.author.may_be(answered.author) { return none }
  lines = mail.lines.map(raw => quoting.parse(raw))
  start = try find_other_mail(lines)
  sender = if is_unmarked_field(lines[start], [:sender]) {
    start
  } else {
    start + 1 + try lines[start + 1..].find_where(line => not line.is_blank())
  }

  header = try read(lines, sender, answered.subject, _ => false)
  (first, last) = (header.lines[0], header.lines[header.lines.size - 1])
  is_unbroken = lines[sender].depth == 0 and header.lines.size == last + 1 - first
  if not is_unbroken or not header.names(answered.author) or header.names(mail.author) {
    return none
  }

  Span { start: min(start, first), end: last + 1 }
}

// Returns the lines of the answered mail's headers that have ">" marks, each with the blank line
// that ends it. One that an earlier mail has, as text or as a header, is an ordinary quotation.
pub fn find_marked(
  lines: [Line],
  answered: Mail,
  is_known: fn(Line) -> Bool,
  was_header: fn(Line) -> Bool,
) -> Set<Size> {
  var found = Set<Size>()
  for start, line in lines {
    if line.depth == 0 { continue }
    header = read(lines, start, answered.subject, is_known) else continue
    is_quotation = header.lines.all(at => is_known(lines[at]) or was_header(lines[at]))
    if is_quotation or not header.names(answered.author) { continue }
    found.extend(header.lines)
    end = header.lines[header.lines.size - 1] + 1
    if lines.get(end) is some(below) and below.depth > 0 and below.is_blank() { found.add(end) }
  }

  found
}

// Takes lines that may each be a field, and that no mail of the thread has.
fn is_header(fields: [Line]) -> Bool {
  fields.count(line => field_of(line) is not none) >= 2
    or (fields.size >= 3 and fields.any(line => line.text.has('@')))
}

// Returns the lines with ">" marks that are any mail's header, or its banner.
pub fn find_any_marked(lines: [Line], subject: Str, is_known: fn(Line) -> Bool) -> Set<Size> {
  var found = Set<Size>()
  for at, line in lines {
    if line.depth == 0 { continue }
    if read(lines, at, subject, is_known) is some(header) { found.extend(header.lines) }
    if is_rule(line) and mentions(line, :original) { found.add(at) }
  }

  is_field = lines.map(
    line => line.depth > 0 and (field_of(line) is not none or header_lines.may_be_field(line))
  )
  for block in positions(lines).chunks_by(at => (is_field[at], lines[at].depth)) {
    if not is_field[block[0]]
        or not is_header(block.map(at => lines[at]).filter(line => not is_known(line))) {
      continue
    }

    found.extend(block)
    if banner_above(lines, block[0], is_known) is some(banner) { found.add(banner) }
  }

  found
}
