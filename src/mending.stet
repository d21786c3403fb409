// Undoes what a reply's mail program did: it blanks copied headers, adds missing quotation marks
// and rejoins wrapped lines. Every line keeps its position in the mail.
import ./headers { AnsweredHeader, Span }
import ./incoming { Incoming }
import ./lists { positions }
import ./quoting { Line }
import ./repair
import ./reply
import ./threads { Thread }
import ./tracing { Ancestry }
import ./unmarked

pub data Mended {
  lines: List<Line>,
  sent_depths: List<Size>,  // how many marks each line has in the mail itself
  header: AnsweredHeader,
  blanked: List<Text>,  // what the lines of this reply's headers said
}

// What mending has taken out of the replies so far, loosened. `posts` has the replies that had each
// line in a header. `altered` has each reply's blanked or rejoined lines, as it sent them.
pub data Blanked { posts: Map<Text, Set<Size>> = Map(), altered: Map<Size, Set<Line>> = Map() }

pub fn Blanked.add(edit self, post: Size, raw: [Text], mended: Mended) {
  for text in mended.blanked {
    if not text.is_empty() { @posts.get_or_insert(quoting.loosen(text), Set()).add(post) }
  }

  for at, line in mended.lines {
    sent = quoting.parse(raw[at])
    if sent.text != line.text { @altered.get_or_insert(post, Set()).add(loosened(sent)) }
  }
}

fn loosened(line: Line) -> Line { Line { ..line, text: quoting.loosen(line.text) } }

pub data Mender { incoming: read Incoming, earlier: read Blanked }

const blank_line = Line { depth: 0, text: "" }

// If the mail that a post answers is missing, its author isn't known.
pub fn excusable_header(thread: Thread, post: Size) -> Span? {
  if thread.posts[post].lacks_parent() { return none }
  answered = thread.posts[try thread.posts[post].parent].mail
  headers.find_excused(thread.posts[post].mail, answered)
}

fn Mender.is_in_earlier_header(self, line: Line) -> Bool {
  @earlier.posts.get(quoting.loosen(line.text)) is some(posts)
    and @incoming.ancestry.mails.any(post => posts.has(post))
}

fn Mender.was_altered(self, line: Line) -> Bool {
  @earlier.altered.get(@incoming.ancestry.parent())?.has(loosened(line)) == true
}

// Returns the lines that repeat an earlier reply's header. A patch may have a header's From or Cc
// line too, and a wrapped one may have no marks, so those need a surer line beside them.
fn Mender.find_earlier_headers(self, lines: [Line]) -> List<Size> {
  if @earlier.posts.is_empty() { return [] }
  in_header = lines.map(line => @is_in_earlier_header(line))
  is_sure = List.filled_by(lines.size, at => {
    in_header[at] and lines[at].depth > 0 and not @incoming.could_quote(lines[at])
  })

  positions(lines).filter(at => {
    is_beside = is_sure.get(at - 1) == true or (lines[at].depth > 0 and is_sure.get(at + 1) == true)
    is_sure[at] or (in_header[at] and is_beside)
  })
}

// What's blank in an earlier mail is blank in a quotation of it. A copy with no added marks becomes
// part of `header`, or the marks that it came with would pass for this reply's.
fn Mender.blank_earlier_headers(self, edit lines: List<Line>, edit header: Set<Size>) {
  found = @find_earlier_headers(lines)
  if found.is_empty() { return }
  in_parent = Set.of(@incoming.answered().lines.map(raw => quoting.parse(raw)))
  for at in found {
    line = replace(edit lines[at], blank_line)
    is_quoted = line.depth > 0
      and (not in_parent.has(line) or in_parent.has(Line { ..line, depth: line.depth - 1 }))
    if is_quoted {
      lines[at].depth = line.depth
    } else {
      header.add(at)
      if lines.get(at + 1) is some(below) and below.depth > 0 and below.is_blank() {
        lines[at + 1] = blank_line
        header.add(at + 1)
      }
    }
  }
}

// Whether the first text from line `start` on is a marked quotation of the reply's parent. A line
// that the parent has with the same marks may begin a copy that has none of its own.
fn Mender.opens_with_quotation(self, lines: [Line], start: Size) -> Bool {
  offset = lines[start..].find_where(line => not line.is_blank() and not reply.is_cut_mark(line))
    else return false
  (first, parent) = (start + offset, @incoming.ancestry.parent())
  may_be_copied = @incoming.tracer.mail_has(parent, lines[first])
    or @incoming.answered().lines.has(@incoming.mail().lines[first])
  if lines[first].depth == 0 or may_be_copied { return false }
  @quotes(lines, first, Ancestry { mails: [parent] })
}

// Whether a marked line is quoted from one of these mails, even if it's wrapped or shortened.
fn Mender.quotes(self, lines: [Line], at: Size, ancestry: Ancestry) -> Bool {
  @incoming.tracer.knows(lines[at], ancestry)
    or repair.rejoin(lines, at, line => @incoming.tracer.knows(line, ancestry)) is not none
    or @incoming.tracer.knows_part(lines[at], ancestry)
}

// Whether a marked line shows that the reply's mail program adds marks. It doesn't if it was typed,
// or is just as the parent has it.
fn Mender.shows_marks(self, lines: [Line], at: Size) -> Bool {
  if @incoming.lacks_parent() { return true }
  is_quoted = lines[at].is_blank()
    or @quotes(lines, at, @incoming.ancestry)
    or @incoming.tracer.line_at_start(lines[at], @incoming.ancestry) is not none
  is_quoted and not @incoming.answered().lines.has(@incoming.mail().lines[at])
}

// Takes the lines that were given a mark for being in a copy, which may have copies in it too.
fn Mender.blank_copied_headers(self, edit lines: List<Line>, copied: [Size]) {
  if copied.is_empty() or @earlier.posts.is_empty() { return }
  repair.unwrap(edit lines, line => @is_in_earlier_header(line), _ => true)
  for at in @find_earlier_headers(lines) { lines[at].text = "" }
}

// A short answer, such as "Done.", may be a line that the copy has already. But a reviewer who
// cuts the patch may quote a line of it twice.
fn Mender.unmark_typed(self, edit lines: List<Line>, edit copied: List<Size>) {
  parent = @incoming.answered_as_sent()
  copied.retain(at => parent.has(lines[at].depth - 1, lines[at].text))
  texts = copied.map(at => unmark(lines[at]))
  var typed = Set.of(
    parent
      .additions(texts, number => @incoming.tracer.mail_has(0, texts[number]))
      .map(number => copied[number])
  )
  typed.retain(at => not @was_altered(unmark(lines[at])))
  for at in typed { lines[at].depth -= 1 }
  copied.retain(at => not typed.has(at))
}

// Blank lines that came with a copy are part of it. Those that were typed may stand for a cut.
fn Mender.mark_copied_blanks(self, edit lines: List<Line>, copied: [Size]) {
  parent = @incoming.answered_as_sent()
  for number in 1..copied.size {
    (above, below) = (copied[number - 1], copied[number])
    is_gap = above + 1 < below and lines[above + 1..below].all(line => line.is_blank())
    if is_gap and parent.has_pair(unmark(lines[above]), unmark(lines[below]), gap: 1) {
      for at in above + 1..below { lines[at].depth = max(lines[at].depth, 1) }
    }
  }
}

fn unmark(line: Line) -> Line { Line { ..line, depth: line.depth - 1 } }

pub fn Mender.mend(self) -> Mended {
  claim result.header.excused is none
    or result.header.excused == excusable_header(@incoming.thread, @incoming.post)

  answered = @incoming.answered()
  var lines = @incoming.mail().lines.map(raw => quoting.parse(raw)), blanked = List<Text>()
  sent_depths = lines.map(line => line.depth)
  var header = headers.find_marked(
    lines,
    answered,
    line => @incoming.could_quote(line),
    line => @is_in_earlier_header(line),
  )
  for at in header { blanked.push(replace(edit lines[at], blank_line).text) }
  @blank_earlier_headers(edit lines, edit header)

  var excused = excusable_header(@incoming.thread, @incoming.post)
  if excused is some(span) and not @opens_with_quotation(lines, span.end) { excused = none }
  if headers.find_outlook(lines, answered.subject, line => @incoming.could_copy(line))
      is some(outlook) {
    for at in outlook.start..outlook.end { blanked.push(replace(edit lines[at], blank_line).text) }
    has_marks = unmarked.has_marks(
      lines,
      outlook.end,
      line => @incoming.could_copy(line),
      (all, at) => @shows_marks(all, at),
    )
    if not has_marks {
      unmarked.mark_copy(
        edit lines,
        outlook.end,
        line => @incoming.could_copy(line) or @was_altered(line),
      )
    }
  }

  if excused is some(span) {
    for at in span.start..span.end {
      header.add(at)
      blanked.push(replace(edit lines[at], blank_line).text)
    }
  }

  var copied = positions(lines).filter(at => lines[at].depth > sent_depths[at])
  @blank_copied_headers(edit lines, copied)
  repair.unwrap(
    edit lines,
    line => @incoming.could_quote(line),
    line => @incoming.tracer.knows_long(line, @incoming.ancestry),
  )

  @unmark_typed(edit lines, edit copied)
  @mark_copied_blanks(edit lines, copied)
  Mended { lines, sent_depths, header: AnsweredHeader { lines: header, excused }, blanked }
}
