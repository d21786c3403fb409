// Says what one line of a copied header is: a field, or the banner above the fields.
import ./quoting { Line }

pub type Field = sender | sent | date | recipients | subject | importance

const field_names: List<(Field, List<Text>)> = [
  (:sender, ["From:", "Von:", "De :", "发件人"]),
  (:sent, ["Sent:", "Gesendet:", "Envoyé", "发送时间"]),
  (:date, ["Date:"]),
  (:recipients, ["To:", "Cc:", "CC:", "An:", "À :", "Cc :", "收件人", "抄送"]),
  (:subject, ["Subject:", "Betreff:", "Objet", "主题"]),
  (:importance, ["Importance:"]),
]

pub fn field_of(line: Line) -> Field? {
  text = line.text.trim_prefix("*")
  field_names.first_where(((_, names)) => names.any(name => text.starts_with(name)))?.0
}

pub fn is_unmarked_field(line: Line, fields: [Field]) -> Bool {
  line.depth == 0 and field_of(line) is some(field) and fields.has(field)
}

// Such as "Enviado el: martes", in a language that isn't known, but not a tag or a sentence.
pub fn may_be_field(line: Line) -> Bool {
  (label, some(value)) = line.text.cut(':') else return false
  label.words().count() <= 2
    and not label.lower_ascii().ends_with("-by")
    and value.starts_with(" ")
    and value.bytes.last() is not some('.' | '?' | '!')
}

// A banner has three tests, because each is trusted with something different:
// - `is_rule` goes by its shape, in any language. That's too little to show that a header follows,
//   so it only tells a banner from other text above fields that have been recognized.
// - `announces` goes by its English words, which are enough to show that another mail begins.
// - `is_only_announcement` is for taking an unmarked line out. One that says any more, such as
//   "--- see my original message", may be a comment.

// Such as "-----Mensaje original-----", or a row of underscores.
pub fn is_rule(line: Line) -> Bool {
  (line.text.starts_with("-----") and line.text.ends_with("-----"))
    or line.text.bytes.all(c => c == '_')
}

pub table Announcement | words: Str {
  original             | "original message"
  forwarded            | "forwarded message"
}

pub fn mentions(line: Line, announcement: Announcement) -> Bool {
  line.text.lower_ascii().contains(announcement.words)
}

pub fn announces(line: Line, announcement: Announcement) -> Bool {
  line.text.starts_with("---") and mentions(line, announcement)
}

pub fn is_only_announcement(line: Line, announcement: Announcement) -> Bool {
  line.text.trim_chars(ascii_set("- ")).equals_no_case_ascii(announcement.words)
}
