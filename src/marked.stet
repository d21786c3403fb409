// Makes comments of the marked lines that aren't from the thread, and have no comment next to them.
// Mail can't tell those that were typed from a damaged quotation, so all are printed.
import ./drafts { Draft, quote_lines }
import ./framing
import ./headers
import ./incoming { Incoming }
import ./lists { positions }
import ./mending { Mended }
import ./quoting { Line }
import ./reply
import ./tracing { Trace }
import ./wording { Wording }

// `beginnings` has the quoted line that each comment begins with, if any. `aside` are the marked
// lines that quote nothing.
pub type Marked {
  pub readonly drafts: List<Draft> = [],
  beginnings: Map<Size, Line> = Map(),
  aside: Set<Size>,
}

// Returns the lines that are the author's own, and those that a mail program or a list added. The
// rest of `unshown` are from the thread after all.
fn sort(
  incoming: Incoming,
  mended: Mended,
  unshown: Set<Size>,
  edit wording: Wording,
) -> (Set<Size>, Set<Size>) {
  // The answered mail's header counts for nothing, so the lines around it are neighbors.
  kept = positions(mended.lines).filter(at => not mended.header.lines.has(at))
  lines = kept.map(at => mended.lines[at])
  (mail, answered) = (incoming.mail(), incoming.answered())
  var frame =
    framing.find_marked(lines, mail.author, answered.author, line => incoming.could_quote(line))
  frame.add_all(
    headers.find_any_marked(lines, answered.subject, line => incoming.could_quote(line))
  )

  var own = Set<Size>(), added = Set<Size>()
  for number, at in kept {
    if not unshown.has(at) { continue }
    line = lines[number]
    if incoming.could_copy(line) or wording.has(incoming.post, lines, number) { continue }
    if frame.has(number) or reply.is_cut_mark(Line { ..line, depth: 0 }) {
      added.add(at)
    } else {
      own.add(at)
    }
  }

  (own, added)
}

// Most added or removed lines begin with a blank one. So a lone sign counts only in its place.
fn beginning(incoming: Incoming, line: Line, above: Line?) -> Line? {
  start = try incoming.tracer.line_at_start(line, incoming.ancestry)
  is_sign = start.text.trim_chars(ascii_set("+-")).is_empty()
  if is_sign and not incoming.tracer.knows_pair(try above, start, incoming.ancestry) {
    none
  } else {
    start
  }
}

// `untraced` are the marked lines that couldn't be traced, of which other comments show the
// `pasted` ones. Returns none if there's no comment among the rest.
pub fn find(
  incoming: Incoming,
  mended: Mended,
  runs: [List<Size>],
  pasted: Set<Size>,
  untraced: Set<Size>,
  edit wording: Wording,
) -> Marked? {
  if pasted.has_all(untraced) { return none }
  (own, added) = sort(incoming, mended, untraced.difference(pasted), edit wording)
  if own.is_empty() { return none }

  (lines, raw) = (mended.lines, incoming.mail().lines)
  var marked = Marked { aside: pasted.union(added) }
  var quoted = List<Size>(), above: Line? = none, is_below_comment = false
  for run in runs {
    for at in run {
      if marked.aside.has(at) { continue }
      if not own.has(at) {
        if quoted.last() is some(last) and last < run[0] { quoted.clear() }
        quoted.push(at)
        above = lines[at]
        is_below_comment = false
        continue
      }

      var draft = Draft { lines: [], anchor: at, text: [], is_last: false, is_marked: true }
      if beginning(incoming, lines[at], above) is some(start) {
        marked.beginnings[at] = start
        above = start
      } else {
        marked.aside.add(at)
        draft.anchor = quoted.last()
        draft.quote = quoted.last_items(quote_lines).map(each => "> {lines[each].text}")
      }

      if marked.beginnings.has(at) or not is_below_comment { marked.drafts.push(draft) }
      edit comment = marked.drafts[marked.drafts.size - 1]
      comment.lines.push(at)
      comment.text.push(raw[at])
      comment.is_last = at == runs.last()?.last()
      is_below_comment = true
    }
  }

  marked
}

// Traces the reply as if the comments weren't there, since they may have outnumbered the lines that
// it does quote. They couldn't be left out at first, because it took a trace to find them.
pub fn Marked.trace_without(self, incoming: Incoming, lines: [Line], runs: [List<Size>]) -> Trace {
  incoming.tracer.trace(quoting.replaced(lines, @beginnings), runs, incoming.ancestry, @aside)
}

// Returns the comments' lines as an answer would quote them. `raw` is the mail's lines.
pub fn Marked.as_own_lines(self, raw: [Text]) -> Map<Size, Line> {
  Map.of(@drafts.flat_map(draft => draft.lines), at => (at, quoting.parse_own(raw[at])))
}
