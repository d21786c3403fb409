// Reads senders, and compares people. A name or an address is always enough, since many people sign
// with another address. There are three comparisons:
// - `is_named_by` takes text that someone wrote, such as a tag or a copied header's From.
// - `is_one_person` takes two senders, and is for all of `--status`. A list's address doesn't count
//   there, or one reviewer could lift another's Nacked-by.
// - `may_be` takes two senders too, but any address counts. It's for where the mails have more in
//   common, as two copies with one id have, or where a doubt is enough to refuse something.
import unicode
import extra/mime

pub data Person { name: Text = "", address: Text = "" }

pub fn Person.label(self) -> Text {
  if @address.is_empty() {
    return if @name.is_empty() { "an unknown sender" } else { @name }
  }

  if @name.is_empty() { @address } else { "{@name} <{@address}>" }
}

pub fn Person.short_label(self) -> Text {
  if @name.is_empty() { @label() } else { @name }
}

// Drops an employer in parentheses, and the " via some-list" that a list adds to a sender's name.
fn name_key(name: Str) -> Text {
  unicode.name_key(name.cut('(').0.cut_text(" via ").0.replace("\"", "").trim())
}

// Takes what follows a tag's or a field's colon.
pub fn Person.is_named_by(self, text: Str) -> Bool {
  (name, bracketed) = text.cut('#').0.cut('<')
  address = (bracketed else name).cut('>').0.trim()
  (not address.is_empty() and address.equals_no_case_ascii(@address))
    or (not name_key(name).is_empty() and name_key(name) == name_key(@name))
}

pub type SenderKey = name(Text) | address(Text) | unknown

pub fn Person.keys(self) -> List<SenderKey> {
  var keys = List<SenderKey>()
  if not name_key(@name).is_empty() { keys.push(:name(name_key(@name))) }
  if not @address.is_empty() { keys.push(:address(@address.lower_ascii())) }
  if keys.is_empty() { [:unknown] } else { keys }
}

pub fn Person.may_be(self, other: Person) -> Bool { @keys().any(key => other.keys().has(key)) }

// The keys that nobody else has. A list that adds " via" puts its address on everyone's mail.
pub fn Person.own_keys(self) -> List<SenderKey> {
  var keys = @keys()
  if @name.contains(" via ") { keys.truncate(1) }
  keys
}

// Whether two lists of `own_keys` are one person's.
pub fn is_one_person(first: [SenderKey], second: [SenderKey]) -> Bool {
  first.any(key => second.has(key))
}

// Returns what's in the first parentheses of a From field's first mailbox.
fn first_comment(field: [u8]) -> List<u8>? {
  var comment = List<u8>(), depth = 0, is_quoted = false, is_escaped = false
  for byte in field {
    if is_escaped {
      is_escaped = false
    } else if byte == '\\' {
      is_escaped = true
      continue
    } else if depth == 0 {
      if byte == '"' { is_quoted = not is_quoted }
      if byte == ',' and not is_quoted { return none }
      if byte == '(' and not is_quoted { depth = 1 }
      continue
    } else if byte == '(' {
      depth += 1
    } else if byte == ')' {
      depth -= 1
      if depth == 0 { return comment }
    }

    if depth > 0 { comment.push(byte) }
  }

  none
}

// With no other name, the one in parentheses is taken, as in "bo at example.org (Bo Chen)".
pub fn parse_sender(field: [u8]) -> Person {
  var sender = Person {}
  if mime.parse_mailboxes_lossy(field).first() is some(first) {
    sender = Person { name: first.name, address: first.address }
  }

  // A name that comes alone, as in "Bo Chen (Acme)", is read as an address.
  is_name =
    sender.address.has(' ') and not (sender.address.has('@') or sender.address.contains(" at "))
  if sender.name.is_empty() and not is_name and first_comment(field) is some(comment) {
    sender.name = mime.decode_header_text(comment).trim().trim_chars("\"")
  }

  sender
}
