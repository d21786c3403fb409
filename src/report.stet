// Writes a patch for a person to read.
import time
import unicode
import ./mail { Mail }
import ./patch { Patch, Place }

const tab_width = 8

// Expands tabs, which the margin would push out of line. Mail comes from strangers, so anything
// else that could control a terminal is replaced.
pub fn printable(text: Str) -> Text {
  var shown = "", column = 0
  for c in text.chars {
    if c == '\t' {
      spaces = tab_width - column % tab_width
      shown.add(" ".repeat(spaces))
      column += spaces
    } else {
      safe = if c.is_unsafe_to_print() { '�' } else { c }
      shown.push_char(safe)
      column += unicode.char_width(safe)
    }
  }

  shown
}

type Page { text: Text = "" }

fn Page.line(edit self, margin: Str, content: Str) {
  @text.add("{margin}{printable(content)}".trim_end())
  @text.push('\n')
}

fn byline(mail: Mail) -> Text {
  sent = mail.sent else return mail.author.label()
  clock = time.time_of_day(sent)
  "{mail.author.label()}, {time.date(sent)} {clock.hour.zero_pad(2)}:{clock.minute.zero_pad(2)} UTC"
}

// The old and the new number that are shown beside a line.
fn numbers(place: Place) -> (Text, Text) {
  match place {
    :unchanged(_, old_line, new_line) => ("{old_line}", "{new_line}")
    :removed(_, old_line) => ("{old_line}", "")
    :added(_, new_line) => ("", "{new_line}")
    :message | :header(_) | :unnumbered(_) | :footer => ("", "")
  }
}

fn number_width(patch: Patch) -> Int {
  patch.places.map(place => numbers(place)).map(((a, b)) => max(a.size, b.size)).max() else 0
}

pub fn write(mail: Mail, patch: Patch) -> Text {
  var page = Page {}
  page.line("", "Subject: {mail.subject}")
  page.line("", "From: {byline(mail)}")
  page.line("", "")
  width = number_width(patch)
  for at, line in mail.lines {
    (old_number, new_number) = numbers(patch.places[at])
    page.line("{old_number.pad_start(width)} {new_number.pad_start(width)}  ", line)
  }

  page.text
}

expect printable("+\ta\tb") == "+       a       b"
expect printable("\u{1b}[2J\r") == "�[2J�"
