// Undoes what a reply's mail program did: it blanks copied headers, adds missing quotation marks
// and rejoins wrapped lines. Every line keeps its position in the mail.
import ./headers { AnsweredHeader, Span }
import ./incoming { Incoming }
import ./lists { positions }
import ./quoting { Line }
import ./repair
import ./reply
import ./threads { Thread }
import ./tracing { Ancestry }
import ./unmarked

pub data Mended {
  lines: List<Line>,
  sent_depths: List<Size>,  // how many marks each line has in the mail itself
  header: AnsweredHeader,
}

// What mending has changed in the replies so far. An answer quotes or copies them as they were
// sent, so it has the lines that the tracer was never given. All the text here is loosened.
pub data History {
  header_lines: Map<Text, Set<Size>> = Map(),  // for each, the replies that had it in a header
  altered: Map<Size, Set<Line>> = Map(),       // each reply's blanked or rejoined lines, as sent
}

fn History.add(edit self, incoming: Incoming, header_texts: [Text], mended: [Line]) {
  for text in header_texts {
    if text.is_empty() { continue }
    @header_lines.get_or_insert(quoting.loosen(text), Set()).add(incoming.post)
  }

  for at, line in mended {
    sent = quoting.parse(incoming.mail().lines[at])
    if sent.text != line.text {
      @altered.get_or_insert(incoming.post, Set()).add(loosened(sent))
    }
  }
}

fn loosened(line: Line) -> Line { Line { ..line, text: quoting.loosen(line.text) } }

// An old header is one that a reply above this one had. It's known by its text, and not its shape.
fn History.is_in_old_header(self, incoming: Incoming, line: Line) -> Bool {
  @header_lines.get(quoting.loosen(line.text)) is some(posts)
    and incoming.ancestry.mails.any(post => posts.has(post))
}

fn History.was_altered_in_parent(self, incoming: Incoming, line: Line) -> Bool {
  @altered.get(incoming.ancestry.parent())?.has(loosened(line)) == true
}

// A reply that's partly mended. Its passes are in the order that `mend` runs them.
type Mender {
  incoming: read Incoming,
  history: read History,
  lines: List<Line>,
  ignored: Set<Size> = Set(),     // the lines of its `AnsweredHeader`
  header_texts: List<Text> = [],  // what the headers that it added said
}

const blank_line = Line { depth: 0, text: "" }

// Takes a line of a header that this reply added, which is an old one to its answers.
fn Mender.blank_new_header(edit self, at: Size) {
  @header_texts.push(replace(edit @lines[at], blank_line).text)
}

fn Mender.blank_marked_header(edit self) {
  @ignored = headers.find_marked(
    @lines,
    @incoming.answered(),
    line => @incoming.could_quote(line),
    line => @history.is_in_old_header(@incoming, line),
  )
  for at in copy @ignored { @blank_new_header(at) }
}

// A patch may have a header's From or Cc line too, and a wrapped one may have no marks, so those
// need a surer line beside them.
fn Mender.find_old_headers(self) -> List<Size> {
  if @history.header_lines.is_empty() { return [] }
  in_header = @lines.map(line => @history.is_in_old_header(@incoming, line))
  is_sure = List.filled_by(@lines.size, at => {
    in_header[at] and @lines[at].depth > 0 and not @incoming.could_quote(@lines[at])
  })

  positions(@lines).filter(at => {
    is_beside =
      is_sure.get(at - 1) == true or (@lines[at].depth > 0 and is_sure.get(at + 1) == true)
    is_sure[at] or (in_header[at] and is_beside)
  })
}

// What's blank in an earlier mail is blank in a quotation of it. One that was copied along with its
// marks is ignored altogether, or those marks would pass for this reply's.
fn Mender.blank_old_headers_with_marks(edit self) {
  found = @find_old_headers()
  if found.is_empty() { return }
  in_parent = Set.of(@incoming.answered().lines.map(raw => quoting.parse(raw)))
  for at in found {
    line = replace(edit @lines[at], blank_line)
    is_quoted = line.depth > 0 and (not in_parent.has(line) or in_parent.has(unmark(line)))
    if is_quoted {
      @lines[at].depth = line.depth
    } else {
      @ignored.add(at)
      if @lines.get(at + 1) is some(below) and below.depth > 0 and below.is_blank() {
        @lines[at + 1] = blank_line
        @ignored.add(at + 1)
      }
    }
  }
}

fn unmark(line: Line) -> Line { Line { ..line, depth: line.depth - 1 } }

// If the mail that a post answers is missing, its author isn't known.
pub fn excusable_header(thread: Thread, post: Size) -> Span? {
  if thread.posts[post].lacks_parent() { return none }
  answered = thread.posts[try thread.posts[post].parent].mail
  headers.find_excused(thread.posts[post].mail, answered)
}

// Whether a marked line is quoted from one of these mails, even if it's wrapped or shortened.
fn Mender.quotes(self, at: Size, ancestry: Ancestry) -> Bool {
  tracer = @incoming.tracer
  tracer.knows(@lines[at], ancestry)
    or repair.rejoin(@lines, at, line => tracer.knows(line, ancestry)) is not none
    or tracer.knows_part(@lines[at], ancestry)
}

// Whether the answered mail has a line exactly as this reply sent it.
fn Mender.is_verbatim(self, at: Size) -> Bool {
  @incoming.answered().lines.has(@incoming.mail().lines[at])
}

// Whether the first text from line `start` on is a marked quotation of the reply's parent. A line
// that the parent has with the same marks may begin a copy that has none of its own.
fn Mender.opens_with_quotation(self, start: Size) -> Bool {
  offset = @lines[start..].find_where(line => not line.is_blank() and not reply.is_cut_mark(line))
    else return false
  (first, parent) = (start + offset, @incoming.ancestry.parent())
  may_be_copied = @incoming.tracer.mail_has(parent, @lines[first]) or @is_verbatim(first)
  @lines[first].depth > 0 and not may_be_copied and @quotes(first, Ancestry { mails: [parent] })
}

// Returns where the text below it begins, if there is one.
fn Mender.blank_outlook_header(edit self) -> Size? {
  subject = @incoming.answered().subject
  header = try headers.find_outlook(@lines, subject, line => @incoming.could_copy(line))
  for at in header.start..header.end { @blank_new_header(at) }
  header.end
}

// Whether a marked line shows that the reply's mail program adds marks. It doesn't if it was typed,
// or is just as the parent has it.
fn Mender.shows_marks(self, at: Size) -> Bool {
  if @incoming.lacks_parent() { return true }
  is_quoted = @lines[at].is_blank()
    or @quotes(at, @incoming.ancestry)
    or @incoming.tracer.line_at_start(@lines[at], @incoming.ancestry) is not none
  is_quoted and not @is_verbatim(at)
}

// Makes a quotation of the copy from line `start` on, unless Outlook has marked it already.
fn Mender.mark_copy(edit self, start: Size) {
  (incoming, history) = (@incoming, @history)
  if unmarked.has_marks(@lines, start, line => incoming.could_copy(line), at => @shows_marks(at)) {
    return
  }

  unmarked.mark_copy(edit @lines, start, line => {
    incoming.could_copy(line) or history.was_altered_in_parent(incoming, line)
  })
}

fn Mender.blank_excused_header(edit self, header: Span) {
  for at in header.start..header.end {
    @ignored.add(at)
    @blank_new_header(at)
  }
}

// A copy may have copies in it, whose headers it may have wrapped. They keep their marks, like the
// rest of it.
fn Mender.blank_old_headers_in_copy(edit self) {
  if @history.header_lines.is_empty() { return }
  repair.unwrap(edit @lines, line => @history.is_in_old_header(@incoming, line), _ => true)
  for at in @find_old_headers() { @lines[at].text = "" }
}

fn Mender.rejoin_wrapped(edit self) {
  repair.unwrap(
    edit @lines,
    line => @incoming.could_quote(line),
    line => @incoming.tracer.knows_long(line, @incoming.ancestry),
  )
}

// Takes the mark back from each line that the copy has once too often, and from `copied`. A short
// answer, such as "Done.", may be a line that the copy has already. But a reviewer who cuts the
// patch may quote a line of it twice.
fn Mender.unmark_additions(edit self, edit copied: List<Size>) {
  parent = @incoming.answered_as_sent()
  copied.retain(at => parent.has(@lines[at].depth - 1, @lines[at].text))
  texts = copied.map(at => unmark(@lines[at]))
  var additions = Set.of(
    parent
      .additions(texts, number => @incoming.tracer.mail_has(0, texts[number]))
      .map(number => copied[number])
  )
  additions.retain(at => not @history.was_altered_in_parent(@incoming, unmark(@lines[at])))
  for at in additions { @lines[at].depth -= 1 }
  copied.retain(at => not additions.has(at))
}

// Blank lines that came with a copy are part of it. Those that were typed may stand for a cut.
fn Mender.mark_copied_blanks(edit self, copied: [Size]) {
  parent = @incoming.answered_as_sent()
  for number in 1..copied.size {
    (above, below) = (copied[number - 1], copied[number])
    is_gap = above + 1 < below and @lines[above + 1..below].all(line => line.is_blank())
    if is_gap and parent.has_pair(unmark(@lines[above]), unmark(@lines[below]), gap: 1) {
      for at in above + 1..below { @lines[at].depth = max(@lines[at].depth, 1) }
    }
  }
}

// Mends a reply, and adds what was changed to `history`.
pub fn mend(incoming: Incoming, edit history: History) -> Mended {
  claim result.header.excused is none
    or result.header.excused == excusable_header(incoming.thread, incoming.post)

  sent = incoming.mail().lines.map(raw => quoting.parse(raw))
  sent_depths = sent.map(line => line.depth)
  var mender = Mender { incoming, history, lines: sent }

  // Headers with marks go first. The next two steps judge a reply by its first marked line, and a
  // header's mustn't be taken for a quotation. The new one is found by its shape, so it has to go
  // while it still has the fields that it shares with an old one.
  mender.blank_marked_header()
  mender.blank_old_headers_with_marks()

  // A header is excused only above a quotation, which a copy looks like once it has marks.
  var excused = excusable_header(incoming.thread, incoming.post)
  if excused is some(header) and not mender.opens_with_quotation(header.end) { excused = none }

  // The excused header is often the Outlook one, so it stays until that has shown where to begin.
  if mender.blank_outlook_header() is some(start) { mender.mark_copy(start) }
  if excused is some(header) { mender.blank_excused_header(header) }

  // Old headers and wrapped lines are only looked for where there are marks, which a copy now has.
  // Its lines are noted first, since rejoining gives a mark to the rest of any wrapped line.
  var copied = positions(sent_depths).filter(at => mender.lines[at].depth > sent_depths[at])
  if not copied.is_empty() { mender.blank_old_headers_in_copy() }
  mender.rejoin_wrapped()

  // A copy can only be compared with the answered mail in whole lines. Its blank lines go by the
  // copied lines on either side, so they're last.
  mender.unmark_additions(edit copied)
  mender.mark_copied_blanks(copied)

  Mender { lines, ignored, header_texts, .. } = take mender
  history.add(incoming, header_texts, lines)
  Mended { lines, sent_depths, header: AnsweredHeader { lines: ignored, excused } }
}
