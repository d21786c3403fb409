// All the words of a thread, on every branch, to tell whether a marked line was quoted from it.
import unicode
import ./lists { positions }
import ./quoting { Line }
import ./sequence { Sequence, Token }
import ./source
import ./threads { Thread }

// `marks` counts those at the start of its line.
data Word { marks: Size, begins_line: Bool }

// Most threads never need this, so it's empty until it's first asked. The mails are then in the
// order that they were sent, and `starts` says where each post begins.
pub type Wording {
  thread: read Thread,
  tokens: Map<Text, Token> = Map(),
  sequence: Sequence = Sequence.new(),
  words: List<Word> = [],
  starts: Map<Size, Size> = Map(),
}

pub fn Wording.of(thread: Thread) -> Wording { Wording { thread } }

const marks_and_spaces = ascii_set("> \t")

// Spaces may have come between a line's marks, and wrapping may have made a mark of any ">".
fn split(text: Str) -> (Size, List<Str>) {
  rest = text.trim_start_chars(marks_and_spaces)
  words =
    unicode.words(rest).map(word => word.trim_start_chars(">")).filter(word => not word.is_empty())
  (text.trim_suffix(rest).count(">"), words)
}

fn Wording.add(edit self, text: Str, is_in_patch: Bool) {
  (marks, words) = split(text)
  for at, word in words {
    unused = Token(@tokens.size)
    @sequence.push(@tokens.get_or_insert(word, unused))
    @words.push(Word { marks: if is_in_patch { 0 } else { marks }, begins_line: at == 0 })
  }
}

// An answer comes after what it answers, whatever its clock said.
fn oldest_first(thread: Thread) -> List<Size> {
  var dates = List<(Bool, Moment)>()
  for post in thread.posts {
    date = threads.sending_order(post.mail)
    dates.push(
      if post.parent is some(parent) and date < dates[parent] { dates[parent] } else { date }
    )
  }

  positions(dates).sorted_by(at => dates[at])
}

fn Wording.read_thread(edit self) {
  thread = @thread
  for post in oldest_first(thread) {
    mail = thread.posts[post].mail
    @starts[post] = @words.size
    @add("From: {mail.author.label()}", post == 0)
    @add("Subject: {mail.subject}", post == 0)
    for line in mail.lines { @add(line, post == 0) }
  }
}

// Whether a mail before this post has these words with fewer marks: two people may type the same.
fn Wording.has_words(self, post: Size, marks: Size, words: [Str]) -> Bool {
  var tokens = List<Token>()
  for word in words { tokens.push(@tokens.get(word) else return false) }
  is_long = words.join(" ").size >= source.min_fragment_bytes
  before = @starts[post]
  @sequence.has_any(tokens, start => {
    end = start + tokens.size
    end <= before
      and @words[start].marks < marks
      and (is_long or (@words[start].begins_line and @words[end].begins_line))
  })
}

// Whether a post's marked line is a line of an earlier mail, or enough of its words. A short piece
// of a wrapped line is enough along with the marked line above it or below.
pub fn Wording.has(edit self, post: Size, lines: [Line], at: Size) -> Bool {
  if @starts.is_empty() { @read_thread() }
  (inner, words) = split(source.without_ellipses(lines[at].text))
  marks = lines[at].depth + inner
  words.is_empty()
    or @has_words(post, marks, words)
    or (lines.get(at - 1) is some(above)
      and is_piece(above)
      and @has_words(post, marks, split(above.text).1 + words))
    or (lines.get(at + 1) is some(below)
      and is_piece(below)
      and @has_words(post, marks, words + split(below.text).1))
}

fn is_piece(line: Line) -> Bool { line.depth > 0 and not line.is_blank() }
