// Finds the header of the answered mail, which programs such as Outlook put above a quotation.
import unicode
import ./header_lines { Field, field_of, is_rule, may_be_field, mentions }
import ./lists { positions }
import ./mail { Mail, Person }
import ./quoting { Line }

// Whether this could be part of a list of people, and isn't a sentence or a tag.
fn is_people(text: Str) -> Bool {
  text.bytes.last() is not some('.' | '?' | '!')
    and not text.replace("mailto:", "").has(':')
    and text.words().all(word => {
      first = word.trim_chars(ascii_set("<>\"'();,")).get(0) else return true
      first is 'A'..='Z' | 0x80..=0xff or (first != '@' and word.has('@'))
    })
}

// Whether a line is plainly the rest of the field above it. It may have lost its marks.
fn is_wrapped(field: Field, above: Line, line: Line, subject: Str) -> Bool {
  if field == :subject {
    last_word = above.text.words().last() else ""
    (whole, rest) = (" {quoting.loosen(subject)} ", " {quoting.loosen(line.text)} ")
    return whole.contains(" {last_word}{rest}")
      or (whole.starts_with(rest) and not whole.ends_with(" {last_word} "))
  }

  is_unfinished = above.text.bytes.last() is some(';' | ',')
  field == :recipients
    and is_people(line.text)
    and (is_unfinished or (line.depth == above.depth and line.text.has('@')))
}

// Whether a line between two fields could be the rest of the first. With no marks it may be a
// comment, such as "Add dave@example.org", so it has to go on from a name in a list.
fn may_be_wrapped(field: Field, above: Line, line: Line, is_known: fn(Line) -> Bool) -> Bool {
  if field is not :sender | :recipients { return false }
  if line.depth > 0 { return not is_known(line) }
  ends_in_name = above.text.words().last()?.has('@') == false
  is_people(line.text)
    and (field == :sender
      or line.text.starts_with("<")
      or (ends_in_name and (above.text.has(';') or line.text.has(';') or line.text.has('<'))))
}

// Returns the lines of the header whose From is at `start`. A comment may be between its fields,
// and the quotation may follow with no blank line. `is_known` tells the lines that can be quoted.
fn read_fields(lines: [Line], start: Size, subject: Str, is_known: fn(Line) -> Bool) -> List<Size> {
  var header: List<Size> = [start], field = Field.sender, is_past_subject = false
  var sure: Size = 1  // the lines after these are the header's only if another field follows
  for at in start + 1..lines.size {
    line = lines[at]
    is_next = header.last() == at - 1 and not line.is_blank()
    if line.depth == lines[start].depth and field_of(line) is some(next) {
      // A patch has Cc lines too, which are often the header's.
      if next == :sender or (is_known(line) and (is_past_subject or not is_next)) { break }
      header.push(at)
      field = next
      if field == :subject { is_past_subject = true }
      if field == :subject or not is_known(line) { sure = header.size }
    } else if is_next and is_wrapped(field, lines[at - 1], line, subject) {
      header.push(at)
      sure = header.size
    } else if is_next and may_be_wrapped(field, lines[at - 1], line, is_known) {
      header.push(at)
    } else if line.depth > 0 or is_past_subject {
      break
    }
  }

  header.truncate(sure)
  header
}

// `sender` is its From field, with any wrapped lines joined.
pub data Header { lines: List<Size>, sender: Text }

// The field may be like "From: list@example.org On Behalf Of Ann [mailto:ann@example.org]".
pub fn Header.names(self, person: Person) -> Bool {
  field = @sender.replace("：", ":").replace("[mailto:", "<").replace("]", ">")
  value = field.cut(':').1 else ""
  behalf = value.lower_ascii().cut_text("on behalf of ").1
  person.is_named_by(unicode.trim((behalf else value).trim_prefix("*")))
    or (behalf is none and value.has('(') and mail.parse_sender(value).matches(person))
}

// Returns the nearest line above this one that isn't blank, if it has the same marks.
fn text_above(lines: [Line], at: Size) -> Size? {
  above = try lines[..at].find_last_where(line => not line.is_blank())
  if lines[above].depth == lines[at].depth { above } else { none }
}

// Returns the banner above the field at `start`. A rule that can be quoted is the thread's own
// text, unless it says what it is.
fn banner_above(lines: [Line], start: Size, is_known: fn(Line) -> Bool) -> Size? {
  above = try text_above(lines, start)
  line = lines[above]
  if is_rule(line) and (mentions(line, :original) or not is_known(line)) { above } else { none }
}

// Returns the header whose From is at `start`, with its banner, unless it's a forwarded mail's.
// `subject` is the answered mail's.
pub fn read(lines: [Line], start: Size, subject: Str, is_known: fn(Line) -> Bool) -> Header? {
  if field_of(lines[start]) != :sender { return none }
  fields = read_fields(lines, start, subject, is_known)
  wrapped = fields[1..].find_where(at => field_of(lines[at]) is not none) else 0
  sender = fields[..=wrapped].map(at => lines[at].text).join(" ")
  first = banner_above(lines, start, is_known) else start
  is_forwarded = [start, first].any(at => {
    text_above(lines, at) is some(above) and mentions(lines[above], :forwarded)
  })

  is_dated = fields.any(at => field_of(lines[at]) is some(:sent | :date))
  if is_forwarded or (first == start and not is_dated) { return none }
  Header { lines: List.filled_by(start - first, at => Size(first + at)) + fields, sender }
}

// Returns the lines of the answered mail's headers that have ">" marks, each with the blank line
// that ends it. One that an earlier mail has, as text or as a header, is an ordinary quotation.
pub fn find_marked(
  lines: [Line],
  answered: Mail,
  is_known: fn(Line) -> Bool,
  was_header: fn(Line) -> Bool,
) -> Set<Size> {
  var found = Set<Size>()
  for start, line in lines {
    if line.depth == 0 { continue }
    header = read(lines, start, answered.subject, is_known) else continue
    is_quotation = header.lines.all(at => is_known(lines[at]) or was_header(lines[at]))
    if is_quotation or not header.names(answered.author) { continue }
    found.extend(header.lines)
    end = header.lines[header.lines.size - 1] + 1
    if lines.get(end) is some(below) and below.depth > 0 and below.is_blank() { found.add(end) }
  }

  found
}

// Takes lines that may each be a field, and that no mail of the thread has.
fn is_header(fields: [Line]) -> Bool {
  fields.count(line => field_of(line) is not none) >= 2
    or (fields.size >= 3 and fields.any(line => line.text.has('@')))
}

// Returns the lines with ">" marks that are any mail's header, or its banner.
pub fn find_any_marked(lines: [Line], subject: Str, is_known: fn(Line) -> Bool) -> Set<Size> {
  var found = Set<Size>()
  for at, line in lines {
    if line.depth == 0 { continue }
    if read(lines, at, subject, is_known) is some(header) { found.extend(header.lines) }
    if is_rule(line) and mentions(line, :original) { found.add(at) }
  }

  is_field =
    lines.map(line => line.depth > 0 and (field_of(line) is not none or may_be_field(line)))
  for block in positions(lines).chunks_by(at => (is_field[at], lines[at].depth)) {
    if not is_field[block[0]]
        or not is_header(block.map(at => lines[at]).filter(line => not is_known(line))) {
      continue
    }

    found.extend(block)
    if banner_above(lines, block[0], is_known) is some(banner) { found.add(banner) }
  }

  found
}
