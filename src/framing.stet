// Recognizes what mail programs and lists put around a reply. These lines aren't printed, so
// whatever might be a sentence of the author's mustn't be taken for one of them.
import unicode
import ./mail { Person }
import ./quoting { Line }

pub data Framing { signature_start: Size }

pub fn Framing.has(self, line: Size) -> Bool { line >= @signature_start }

const punctuation = ascii_set(",:<>()[]\"'|-")

fn words(text: Str) -> List<Str> {
  unicode.words(text).map(word => word.trim_chars(punctuation)).filter(word => not word.is_empty())
}

// The words of a person's name and address, in lower case.
fn name_words(person: Person) -> List<Text> {
  (words(person.name) + words(person.address)).map(word => unicode.lower(word))
}

fn is_address(text: Str) -> Bool { text.has('@') or text.contains("://") }

fn is_capitalized(word: Str) -> Bool { word[0] is 'A'..='Z' }

// Such as "Best regards," or "Acme Labs, +1 555 0100".
fn is_signature_line(text: Str, names: [Text]) -> Bool {
  text.bytes.last() is not some('.' | '?' | '!' | ';')
    and not text.contains("-by:")
    and words(text).all(word => {
      names.has(unicode.lower(word))
        or is_capitalized(word)
        or is_address(word)
        or word[0] is '0'..='9' | '+'
        or word == "regards"
    })
}

fn is_signature(lines: [Line], author: Person) -> Bool {
  names = name_words(author)
  lines.all(line => is_signature_line(line.text, names))
    and lines.any(line => words(line.text).any(word => names.has(unicode.lower(word))))
}

// Mailman writes the list's name, and then its addresses.
fn is_list_footer(lines: [Line]) -> Bool {
  lines.size > 1
    and (lines[0].text.ends_with(" mailing list") or lines[0].text.contains(" mailing list -- "))
    and lines[1..].all(line => is_address(line.text))
}

fn is_divider(text: Str) -> Bool {
  text == "--" or (text.size >= 40 and text.bytes.all(byte => byte == '_'))
}

const max_signature_lines = 6

// There may be two, the author's and the list's. Returns the mail's end if there's none.
fn find_signatures(lines: [Line], author: Person) -> Size {
  var end: Size = lines.size
  while lines[..end].find_last_where(line => line.depth > 0 or is_divider(line.text)) is some(at) {
    below = lines[at + 1..end].filter(line => not line.is_blank())
    if lines[at].depth > 0 or below.size > max_signature_lines { break }
    if not (below.is_empty() or is_signature(below, author) or is_list_footer(below)) { break }
    end = at
  }

  end
}

pub fn find(lines: [Line], author: Person) -> Framing {
  Framing { signature_start: find_signatures(lines, author) }
}
