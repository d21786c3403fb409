// Recognizes what mail programs and lists put around a reply. These lines aren't printed, so
// whatever might be a sentence of the author's mustn't be taken for one of them.
import unicode
import ./people { Person }
import ./quoting { Line }

pub data Framing { attribution: List<Size> = [], header: Set<Size> = Set(), signature_start: Size }

pub fn Framing.has(self, line: Size) -> Bool {
  line >= @signature_start or @attribution.has(line) or @header.has(line)
}

const punctuation = ascii_set(",:<>()[]\"'|-")

fn words(text: Str) -> List<Str> {
  unicode.words(text).map(word => word.trim_chars(punctuation)).filter(word => not word.is_empty())
}

// The words of a person's name and address, in lower case.
fn name_words(person: Person) -> List<Text> {
  (words(person.name) + words(person.address)).map(word => unicode.lower(word))
}

fn is_address(text: Str) -> Bool { text.has('@') or text.contains("://") }

fn is_capitalized(word: Str) -> Bool { word[0] is 'A'..='Z' }

fn has_digit(text: Str) -> Bool { text.bytes.any(byte => byte.is_digit()) }

fn has_name(text: Str, names: [Text]) -> Bool {
  words(text).any(word => names.has(unicode.lower(word)))
}

const writing_verbs: List<Text> = [
  "wrote", "writes", "schrieb", "écrit", "escribió", "scritto", "napisał", "пишет", "写道",
]

const linking_words: List<Text> = [
  "at", "am", "pm", "via", "um", "à", "a", "las", "de", "van", "von", "giorno", "alle", "ore", "ha",
  "在",
]

fn begins_with_date(text: Str) -> Bool {
  ["On ", "Am ", "Le ", "El ", "Il "].any(word => text.starts_with(word)) and has_digit(text)
}

// Such as 9:30.
fn is_time(word: Str) -> Bool {
  word.cut(':') is (hour, some(rest)) and hour.parse_digits(10) is some(0..=23) and has_digit(rest)
}

// Such as "On Tue, Jan 5, 2027, Ann wrote:". It says who wrote or when, and nothing else.
fn is_attribution(text: Str, names: [Text]) -> Bool {
  if not (text.ends_with(":") or text.ends_with("：")) { return false }
  has_time = words(text).any(word => is_time(word))
  is_dated = has_time or begins_with_date(text)
  writing_verbs.any(verb => text.contains(verb))
    and (has_time or has_name(text, names))
    and words(text).all(word => {
      has_name(word, names)
        or is_address(word)
        or writing_verbs.any(verb => word.starts_with(verb))
        or linking_words.has(word)
        or (is_dated and (has_digit(word) or is_capitalized(word) or word.ends_with(".")))
    })
}

// Returns how many lines the attribution that begins with `text` has, if there is one. It may be
// wrapped into the line `below`.
fn attribution_size(text: Str, below: read Line?, names: [Text]) -> Size? {
  if is_attribution(text, names) { return 1 }
  is_wrapped = begins_with_date(text)
    and below is some(rest)
    and not begins_with_date(rest.text)
    and is_attribution("{text} {rest.text}", names)
  if is_wrapped { 2 } else { none }
}

// With no marks, all of it has to be above the first quotation.
fn find_attribution(lines: [Line], answered: Person) -> List<Size> {
  opening = lines[..lines.find_where(line => line.depth > 0) else return []]
  names = name_words(answered)
  for at, line in opening {
    size = attribution_size(line.text, opening.get(at + 1), names) else continue
    return List.filled_by(size, offset => Size(at + offset))
  }

  []
}

// Such as "Best regards," or "Acme Labs, +1 555 0100".
fn is_signature_line(text: Str, names: [Text]) -> Bool {
  text.bytes.last() is not some('.' | '?' | '!' | ';')
    and not text.contains("-by:")
    and words(text).all(word => {
      has_name(word, names)
        or is_capitalized(word)
        or is_address(word)
        or word[0] is '0'..='9' | '+'
        or word == "regards"
    })
}

fn is_signature(lines: [Line], author: Person) -> Bool {
  names = name_words(author)
  lines.all(line => is_signature_line(line.text, names))
    and lines.any(line => has_name(line.text, names))
}

// Mailman writes the list's name, and then its addresses.
fn is_list_footer(lines: [Line]) -> Bool {
  lines.size > 1
    and (lines[0].text.ends_with(" mailing list") or lines[0].text.contains(" mailing list -- "))
    and lines[1..].all(line => is_address(line.text))
}

fn is_divider(text: Str) -> Bool {
  text == "--" or (text.size >= 40 and text.bytes.all(byte => byte == '_'))
}

const max_signature_lines = 6

// There may be two, the author's and the list's. Returns the mail's end if there's none.
fn find_signatures(lines: [Line], author: Person) -> Size {
  var end: Size = lines.size
  while lines[..end].find_last_where(line => line.depth > 0 or is_divider(line.text)) is some(at) {
    below = lines[at + 1..end].filter(line => not line.is_blank())
    if lines[at].depth > 0 or below.size > max_signature_lines { break }
    if not (below.is_empty() or is_signature(below, author) or is_list_footer(below)) { break }
    end = at
  }

  end
}

// `answered` wrote the mail that this one answers.
pub fn find(lines: [Line], author: Person, answered: Person) -> Framing {
  Framing {
    attribution: find_attribution(lines, answered),
    signature_start: find_signatures(lines, author),
  }
}

// Returns how many of the lines are a signature or a footer. They begin with a divider, and a
// comment or a quotation may come straight below them.
fn marked_signature_size(lines: [Line], people: [Person], is_known: fn(Line) -> Bool) -> Size {
  var below = List<Line>(), size: Size = 1
  for at in 1..lines.size {
    if lines[at].is_blank() { continue }
    if lines[at].depth != lines[0].depth or below.size == max_signature_lines { break }
    if is_known(lines[at]) { break }
    below.push(lines[at])
    ends_footer = is_list_footer(below) and is_address(lines[at].text.words().last() else "")
    if ends_footer or people.any(person => is_signature(below, person)) { size = at + 1 }
  }

  size
}

// Returns the lines with ">" marks that are attributions, signatures or footers, wherever they are.
pub fn find_marked(
  lines: [Line],
  author: Person,
  answered: Person,
  is_known: fn(Line) -> Bool,
) -> Set<Size> {
  var found = Set<Size>()
  names = name_words(answered)
  for at, line in lines {
    if line.depth == 0 { continue }
    text = line.text.trim_prefix("\u{feff}")  // Apple Mail begins its attribution with this.
    size: Size = if is_divider(text) {
      marked_signature_size(lines[at..], [author, answered], is_known)
    } else {
      attribution_size(text, lines.get(at + 1), names) else continue
    }

    for each in at..at + size { found.add(each) }
  }

  found
}
