// Reads mail from an mbox file or a single message, and keeps what a review needs of it.
import unicode
import zone
import extra/mbox
import extra/mime
import ./people { Person }

pub data Mail {
  id: Text? = none,
  references: List<Text> = [],  // the mails that this one answers, nearest first
  author: Person = Person {},
  sent: Moment? = none,
  subject: Text = "",
  lines: List<Text> = [],
  attached_lines: Size = 0,  // how many of the last lines are a reply's attached diffs
  flaw: Flaw? = none,
}

pub table Flaw | message: Str {
  html_only    | "it has text that's only in HTML, which isn't read"
  no_text      | "it has only attachments, which aren't read"
  incomplete   | "it's malformed or cut short, so some of its text may be missing"
  runs_on      | "it has another mail inside it, which isn't read as a separate one"
}

// Lists put their own tags first, as in "[f2fs-dev] Re: [PATCH] …".
fn skip_tags(subject: Str) -> Str {
  var rest = subject.trim()
  while rest.starts_with("[") and rest.cut(']').1 is some(after) { rest = after.trim() }
  rest
}

// The words in brackets at the start of a subject.
fn tags_of(subject: Str) -> List<Str> {
  subject.trim().trim_suffix(skip_tags(subject)).split_in(ascii_set("[], "))
}

// Such as PATCHv2, RESEND-PATCH, RFC or 3/12, but not the name of a list, as in gcc-patches.
fn is_patch_tag(tag: Str) -> Bool {
  lower = tag.lower_ascii()
  lower.split('-').any(word => word == "rfc" or (word.starts_with("patch") and word != "patches"))
    or (tag.cut('/') is (number, some(_)) and number.parse_digits(10) is not none)
}

const reply_words: List<Text> = [
  "re", "fw", "fwd", "aw", "wg", "sv", "vs", "antw", "odp", "r", "rif", "res", "ynt", "ответ",
  "回复", "答复", "回覆", "答覆", "返信", "회신",
]

// Returns what follows the subject's "Re:", "Re[2]:" or "RE :", or none if it hasn't one. After a
// patch's own tags, such a word names a subsystem, as in "[PATCH] fw: …".
fn after_reply_prefix(subject: Str) -> Str? {
  if tags_of(subject).any(tag => is_patch_tag(tag)) { return none }
  rest = skip_tags(subject)
  prefix = rest.cut(':').0.cut_text("：").0
  if not reply_words.has(unicode.lower(unicode.trim(prefix.cut('[').0))) { return none }
  rest[prefix.size..].strip_prefix(":") else rest[prefix.size..].strip_prefix("：")
}

pub fn Mail.has_reply_subject(self) -> Bool { after_reply_prefix(@subject) is not none }

pub fn Mail.is_forwarded(self) -> Bool {
  skip_tags(@subject).cut(':').0.trim().lower_ascii() is "fw" | "fwd" | "wg"
}

// The subject without any "Re:". It keeps the tags after that, which tell versions apart.
pub fn Mail.topic(self) -> Text {
  var rest = @subject[..]
  while after_reply_prefix(rest) is some(after) { rest = after }
  rest.words().list().join(" ")
}

// A reply has no tags of its own.
fn Mail.tags(self) -> List<Str> {
  if @has_reply_subject() { [] } else { tags_of(@subject) }
}

pub fn Mail.has_patch_subject(self) -> Bool { @tags().any(tag => is_patch_tag(tag)) }

// A cover letter is number 0 of a series, as in "[PATCH v2 00/12] …".
pub fn Mail.is_cover_letter(self) -> Bool {
  @tags().any(word => word.cut('/') is (number, some(_)) and number.parse_digits(10) == 0)
}

// What all the mails of a series have in their subjects. v1 has no `versions`, and a subject may
// have several, as "[PATCH v6.1 v2 1/3]" does.
pub data Edition { versions: List<Text>, total: Int }

pub data Numbering { number: Int, edition: Edition }

fn parse_fraction(tag: Str) -> (Int, Int)? {
  (number, total) = tag.cut('/')
  (try number.parse_digits(10), try (try total).parse_digits(10))
}

// Takes a word such as "v2", "v02" or "patchv2.1", and returns what follows the "v" and its zeros.
fn parse_version(word: Str) -> Text? {
  var rest = word
  for prefix in ["rfc", "resend", "patch", "set"] { rest = rest.trim_prefix(prefix) }
  version = try rest.strip_prefix("v")
  if (try version.get(0)).is_digit() { version.trim_start_chars("0") } else { none }
}

// Reads a subject such as "[PATCH v2 3/12] …".
pub fn Mail.numbering(self) -> Numbering? {
  (number, total) = try @tags().filter_map(tag => parse_fraction(tag)).min()
  versions = @tags()
    .join("-")
    .lower_ascii()
    .split_in(ascii_set("-_"))
    .filter_map(word => parse_version(word))
    .filter(version => version != "1")
  Numbering { number, edition: Edition { versions, total } }
}

fn is_attached_patch(part: mime.Part) -> Bool {
  name = part.headers.file_name() else ""
  kind = part.headers.content_type()
  kind == "text/x-patch"
    or kind == "text/x-diff"
    or name.ends_with(".patch")
    or name.ends_with(".diff")
}

fn message_ids(headers: mime.Headers, field: Str) -> List<Text> {
  mime.parse_message_ids(headers.get(field) else [])
}

// Returns none if a mail with no plain text really has nothing in it.
fn why_blank(message: mime.Part) -> Flaw? {
  if message.body_parts("text/html").any(part => not part.text_lossy().is_blank()) {
    return :html_only
  }

  if message.attachments().is_empty() { none } else { :no_text }
}

fn has_field(lines: [Str], name: Str) -> Bool {
  lines.any(line => line.first_bytes(name.size).equals_no_case_ascii(name))
}

// Files may have been joined with no separator that can be recognized. The later mails are then in
// the first one's body, or after its last part.
fn runs_on(bytes: [u8], message: mime.Part) -> Bool {
  tail = bytes[(message.parts.last()?.end else message.body_start)..].utf8_lossy()
  tail.lines().split_where(line => line.is_blank()).any(paragraph => {
    has_field(paragraph, "subject:")
      and (has_field(paragraph, "message-id:") or has_field(paragraph, "in-reply-to:"))
  })
}

const mail_fields: List<Text> = ["from", "subject", "date", "message-id", "content-type"]

// A bare diff's first line may look like a field, as "xfs: fix the flush" does.
fn has_false_header(bytes: [u8]) -> Bool {
  headers = mime.Headers.parse(bytes)
  not headers.raw.trim().is_empty() and mail_fields.all(name => headers.get(name) is none)
}

fn parse_message(bytes: [u8]) -> Mail {
  if has_false_header(bytes) { return parse_message(concat(["\n", bytes])) }
  (message, problems) = mime.parse(bytes, mime.Limits {})
  headers = message.headers
  var mail = Mail {
    id: message_ids(headers, "message-id").first(),
    references: message_ids(headers, "in-reply-to") + message_ids(headers, "references").reversed(),
    author: people.parse_sender(headers.get("from") else []),
    sent: zone.parse_email_date(headers.get_text("date") else "")?.moment(),
    subject: headers.get_text("subject") else "",
  }

  body = message.body_parts("text/plain")
  var parts = body.filter(part => part.headers.content_type() == "text/plain")

  // A list may add a plain footer to HTML mail.
  if parts.size < body.size { mail.flaw = :html_only }
  if problems.any(problem => problem != :stray_line) { mail.flaw = :incomplete }

  for part in message.attachments() {
    is_new = body.all(shown => shown.start != part.start)
    if is_new and is_attached_patch(part) { parts.push(part) }
  }

  // A reply's diffs are read as if they were pasted at its end.
  var attached = List<Text>()
  for part in parts {
    _ = part.decoded_body_strict() catch _ { mail.flaw = :incomplete }
    is_attached = mail.has_reply_subject() and is_attached_patch(part)
    edit lines = if is_attached { attached } else { mail.lines }
    if is_attached { lines.push("") }
    for line in part.text_lossy().lines() { lines.push(line) }
  }

  mail.attached_lines = attached.size
  mail.lines.append(attached)
  if mail.flaw is none and mail.lines.all(line => line.is_blank()) {
    mail.flaw = why_blank(message)
  }

  if runs_on(bytes, message) { mail.flaw = :runs_on }

  mail
}

const byte_order_mark = "\u{feff}"

pub fn parse_file(file: [u8]) -> List<Mail> {
  bytes = file.strip_prefix(byte_order_mark) else file
  messages = mbox.parse(bytes) catch mbox.FormatError {} { return [parse_message(bytes)] }
  messages.filter(each => not each.is_folder_data()).map(each => parse_message(each.bytes))
}
