// Finds the header of the answered mail, which programs such as Outlook put above a quotation.
import unicode
import ./mail { Mail, Person }
import ./quoting { Line }

pub type Field = sender | sent | date | recipients | subject | importance

const field_names: List<(Field, List<Text>)> = [
  (:sender, ["From:", "Von:", "De :", "发件人"]),
  (:sent, ["Sent:", "Gesendet:", "Envoyé", "发送时间"]),
  (:date, ["Date:"]),
  (:recipients, ["To:", "Cc:", "CC:", "An:", "À :", "Cc :", "收件人", "抄送"]),
  (:subject, ["Subject:", "Betreff:", "Objet", "主题"]),
  (:importance, ["Importance:"]),
]

pub fn field_of(line: Line) -> Field? {
  text = line.text.trim_prefix("*")
  field_names.first_where(((_, names)) => names.any(name => text.starts_with(name)))?.0
}

// Whether this could be part of a list of people, and isn't a sentence or a tag.
fn is_people(text: Str) -> Bool {
  text.bytes.last() is not some('.' | '?' | '!')
    and not text.replace("mailto:", "").has(':')
    and text.words().all(word => {
      first = word.trim_chars(ascii_set("<>\"'();,")).get(0) else return true
      first is 'A'..='Z' | 0x80..=0xff or (first != '@' and word.has('@'))
    })
}

// Whether a line is plainly the rest of the field above it. It may have lost its marks.
fn is_wrapped(field: Field, above: Line, line: Line, subject: Str) -> Bool {
  if field == :subject {
    joint = quoting.loosen("{above.text.words().last() else ""} {line.text}")
    return " {quoting.loosen(subject)} ".contains(" {joint} ")
  }

  is_unfinished = above.text.bytes.last() is some(';' | ',')
  field == :recipients
    and is_people(line.text)
    and (is_unfinished or (line.depth == above.depth and line.text.has('@')))
}

// Whether a line between two fields could be the rest of the first. With no marks it may be a
// comment, such as "Add dave@example.org", so it has to go on from a name in a list.
fn may_be_wrapped(field: Field, above: Line, line: Line, is_known: fn(Line) -> Bool) -> Bool {
  if field is not :sender | :recipients { return false }
  if line.depth > 0 { return not is_known(line) }
  ends_in_name = above.text.words().last()?.has('@') == false
  is_people(line.text)
    and (field == :sender
      or line.text.starts_with("<")
      or (ends_in_name and (above.text.has(';') or line.text.has(';') or line.text.has('<'))))
}

// Returns the lines of the header whose From is at `start`. A comment may be between its fields,
// and the quotation may follow with no blank line. `is_known` tells the lines that can be quoted.
fn read_fields(lines: [Line], start: Size, subject: Str, is_known: fn(Line) -> Bool) -> List<Size> {
  var header: List<Size> = [start], field = Field.sender, is_past_subject = false
  var sure: Size = 1  // the lines after these are the header's only if another field follows
  for at in start + 1..lines.size {
    line = lines[at]
    is_next = header.last() == at - 1 and not line.is_blank()
    if line.depth == lines[start].depth and field_of(line) is some(next) {
      // A patch has Cc lines too, which are often the header's.
      if next == :sender or (is_known(line) and (is_past_subject or not is_next)) { break }
      header.push(at)
      field = next
      if field == :subject { is_past_subject = true }
      if field == :subject or not is_known(line) { sure = header.size }
    } else if is_next and is_wrapped(field, lines[at - 1], line, subject) {
      header.push(at)
      sure = header.size
    } else if is_next and may_be_wrapped(field, lines[at - 1], line, is_known) {
      header.push(at)
    } else if line.depth > 0 or is_past_subject {
      break
    }
  }

  header.truncate(sure)
  header
}

// Takes a From field, such as "From: list@example.org On Behalf Of Ann [mailto:ann@example.org]".
fn names(field: Str, person: Person) -> Bool {
  value = field.replace("：", ":").replace("[mailto:", "<").replace("]", ">").cut(':').1 else ""
  behalf = value.lower_ascii().cut_text("on behalf of ").1
  person.is_named_by(unicode.trim((behalf else value).trim_prefix("*")))
}

// Such as "-----Original Message-----" in any language, or a row of underscores.
fn is_banner(text: Str) -> Bool {
  (text.starts_with("-----") and text.ends_with("-----")) or text.bytes.all(byte => byte == '_')
}

// Returns the lines of the header whose From is at `start`, if it's that of the answered mail.
fn read(lines: [Line], start: Size, answered: Mail, is_known: fn(Line) -> Bool) -> List<Size> {
  header = read_fields(lines, start, answered.subject, is_known)
  sender = header[..1 + (header[1..].find_where(at => field_of(lines[at]) is not none) else 0)]
  if not names(sender.map(at => lines[at].text).join(" "), answered.author) { return [] }
  above = lines[..start].find_last_where(line => not line.is_blank())
  if above is some(first) and lines[first].depth == lines[start].depth {
    text = lines[first].text.lower_ascii()
    if text.contains("forwarded message") { return [] }
    if is_banner(text) and (text.contains("original message") or not is_known(lines[first])) {
      return List.filled_by(start - first, at => Size(first + at)) + header
    }
  }

  if header.any(at => field_of(lines[at]) is some(:sent | :date)) { header } else { [] }
}

// Returns the lines of the answered mail's headers that have ">" marks, each with the blank line
// that ends it. A patch may begin with its own From and Date, and those are an ordinary quotation.
pub fn find_marked(lines: [Line], answered: Mail, is_known: fn(Line) -> Bool) -> Set<Size> {
  var found = Set<Size>()
  for start, line in lines {
    if line.depth == 0 or field_of(line) != :sender { continue }
    header = read(lines, start, answered, is_known)
    if header.all(at => is_known(lines[at])) { continue }
    found.extend(header)
    end = header[header.size - 1] + 1
    if lines.get(end) is some(below) and below.depth > 0 and below.is_blank() { found.add(end) }
  }

  found
}
