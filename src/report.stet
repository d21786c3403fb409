// Writes a review for a person to read.
import time
import unicode
import ./excerpt { Excerpt, Position }
import ./linking { Discussion, Turn }
import ./mail { Mail }
import ./patch { Patch, Place }
import ./quoting
import ./review { Review }
import ./tags { Tag }
import ./threads { Thread }

const tab_width = 8

// Deeper answers stay at this level. Each says whom it answers, so nothing is lost.
const max_indent = 8

// Expands tabs, which the margin would push out of line. Mail comes from strangers, so anything
// else that could control a terminal is replaced.
pub fn printable(text: Str) -> Text {
  var shown = "", column = 0
  for c in text.chars {
    if c == '\t' {
      spaces = tab_width - column % tab_width
      shown.add(" ".repeat(spaces))
      column += spaces
    } else {
      safe = if c.is_unsafe_to_print() { '�' } else { c }
      shown.push_char(safe)
      column += unicode.char_width(safe)
    }
  }

  shown
}

pub fn format_line(margin: Str, content: Str) -> Text {
  "{margin}{printable(content)}".trim_end() + "\n"
}

type Page { thread: read Thread, review: read Review, text: Text = "" }

fn Page.line(edit self, margin: Str, content: Str) { @text.add(format_line(margin, content)) }

pub fn byline(mail: Mail) -> Text {
  sent = mail.sent else return mail.author.label()
  clock = time.time_of_day(sent)
  "{mail.author.label()}, {time.date(sent)} {clock.hour.zero_pad(2)}:{clock.minute.zero_pad(2)} UTC"
}

// The old and the new number that are shown beside a line.
fn numbers(place: Place) -> (Text, Text) {
  match place {
    :unchanged(_, old_line, new_line) => ("{old_line}", "{new_line}")
    :removed(_, old_line) => ("{old_line}", "")
    :added(_, new_line) => ("", "{new_line}")
    :message | :header(_) | :unnumbered(_) | :footer => ("", "")
  }
}

fn number_width(patch: Patch) -> Int {
  patch.places.map(place => numbers(place)).map(((a, b)) => max(a.size, b.size)).max() else 0
}

fn Page.turn(edit self, margin: Str, turn: Turn, shows_quote: Bool) {
  comment = @review.comments[turn.comment]
  post = @thread.posts[comment.post]
  var heading = byline(post.mail), quote = if shows_quote { comment.quote } else { [] }
  if comment.answers is some(answered) {
    earlier = @review.comments[answered]
    heading.add(", answering {@thread.posts[earlier.post].mail.author.short_label()}")

    // An answer to the middle of a comment needs its quotation to make sense.
    last = earlier.text.last()
      .map(line => if earlier.is_marked { quoting.parse_own(line).text } else { line })
    if comment.quote.last()?.trim_prefix("> ") != last { quote = comment.quote }
  } else if post.parent is some(parent) and parent > 0 and not post.has_gap {
    heading.add(", in a reply to {@thread.posts[parent].mail.author.short_label()}")
  }

  indented = margin + "  ".repeat(min(turn.depth, max_indent))
  @line(indented, heading)
  for line in quote { @line("{indented}│ ", line) }
  for line in comment.text { @line("{indented}│ ", line) }
}

fn Page.discussion(edit self, margin: Str, discussion: Discussion) {
  inside = "{margin}┃ "
  match discussion.verdict {
    :certain(line) => @line("{margin}┏ ", @review.patch.describe(line))
    :uncertain(lines, or_elsewhere) => {
      @line("{margin}┏ ", "UNCERTAIN: this could be on any of these")
      for line in lines { @line("{inside}  - ", @review.patch.describe(line)) }
      if or_elsewhere {
        @line("{inside}  - ", "something other than a line of the patch")
      }
    }
    :general => @line("{margin}┏ ", "the patch as a whole")
    :not_found =>
      @line("{margin}┏ ", "NOT FOUND: what this quotes isn't in the patch or its thread")
  }

  for turn in discussion.turns {
    @turn(inside, turn, shows_quote: turn.depth == 0 and discussion.verdict is :not_found)
  }

  @line("{margin}┗", "")
}

// An uncertain discussion is written under the first of its lines that's shown, and the others
// point to it.
fn Page.under_line(edit self, margin: Str, line: Size, discussion: Discussion, position: Position) {
  if position is :beneath(first) and first != line {
    opener = @thread.posts[@review.comments[discussion.turns[0].comment].post].mail.author
    place = @review.patch.describe(first)
    @line("{margin}? ", "UNCERTAIN: {opener.short_label()}'s comment under {place} could be here")
  } else {
    @discussion(margin, discussion)
  }
}

fn Page.annotated_patch(edit self, excerpt: Excerpt) {
  lines = @thread.patch_mail().lines
  var beneath = List.filled(lines.size, List<Size>())
  for at, discussion in @review.discussions {
    for line in discussion.verdict.lines() { beneath[line].push(at) }
  }

  positions = @review.discussions.map(discussion => excerpt.position(discussion.verdict))
  width = number_width(@review.patch)
  margin = " ".repeat(2 * width + 3)
  for line, text in lines {
    if not excerpt.shows[line] { continue }
    (old_number, new_number) = numbers(@review.patch.places[line])
    @line("{old_number.pad_start(width)} {new_number.pad_start(width)}  ", text)
    for at in beneath[line] {
      @under_line(margin, line, @review.discussions[at], positions[at])
    }
  }
}

fn Page.other_comments(edit self, excerpt: Excerpt) {
  others = @review.discussions.filter(each => excerpt.position(each.verdict) == :after_patch)
  if others.is_empty() { return }
  @text.add("\nOther comments:\n")
  for discussion in others { @discussion("  ", discussion) }
}

fn Page.approval(edit self, tag: Tag) {
  @line("  ", tag.text())
  if tag.doubt is some(doubt) {
    @line("    ", "from {byline(@thread.posts[tag.post].mail)}: {doubt.message}")
  }
}

fn write_approvals(thread: Thread, review: Review) -> Text {
  var page = Page { thread, review }
  page.text.add(if review.approvals.is_empty() { "\nApprovals: none\n" } else { "\nApprovals:\n" })
  for tag in review.approvals { page.approval(tag) }
  if not review.doubted.is_empty() { page.text.add("\nNot counted as approvals:\n") }
  for tag in review.doubted { page.approval(tag) }
  page.text
}

fn not_shown(excerpt: Excerpt) -> Text {
  if excerpt.files_left_out == 0 { return "" }
  "\nNot shown: {excerpt.files_left_out} of {excerpt.files_left_out + excerpt.files_shown} files\n"
}

// With any `paths`, the files that they don't choose are left out.
pub fn write(thread: Thread, review: Review, paths: [Text] = []) -> Text {
  // The approvals are the same whatever the paths, and only the count of files comes after them.
  claim result.ends_with(
    write_approvals(thread, review)
      + not_shown(Excerpt.of(thread.patch_mail().lines, review.patch, paths))
  )

  excerpt = Excerpt.of(thread.patch_mail().lines, review.patch, paths)
  var page = Page { thread, review }
  page.line("Subject: ", thread.patch_mail().subject)
  page.line("From: ", byline(thread.patch_mail()))
  page.line("", "")
  page.annotated_patch(excerpt)
  page.other_comments(excerpt)
  page.text + write_approvals(thread, review) + not_shown(excerpt)
}

// Writes some of a review's discussions without the patch, in the order that its report has them.
pub fn write_discussions(thread: Thread, review: Review, discussions: [Discussion]) -> Text {
  var page = Page { thread, review }
  end = thread.patch_mail().lines.size
  for discussion in discussions.sorted_by(each => each.verdict.lines().first() else end) {
    page.discussion("  ", discussion)
  }

  page.text
}

expect printable("+\ta\tb") == "+       a       b"
expect printable("\u{1b}[2J\r") == "�[2J�"
