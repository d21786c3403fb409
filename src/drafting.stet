// Finds a reply's comments, and traces its quotations to the mails that they come from.
import ./drafts { Draft }
import ./framing { Framing }
import ./incoming { Incoming }
import ./marked
import ./mending { Mended }
import ./quoting { Line }
import ./reply { Reply }
import ./tracing { Trace }
import ./wording { Wording }

// `drafts` are in the mail's order. `marked_comments` is as `Tracer.add_reply` takes it.
pub data Drafted { drafts: List<Draft>, trace: Trace, marked_comments: Map<Size, Line> = Map() }

fn divide(incoming: Incoming, mended: Mended) -> Reply {
  frame = framing.find(mended.lines, incoming.mail().author, incoming.answered().author)
  reply.parse(mended.lines, Framing { ..frame, header: mended.header.lines })
}

// Returns the marked lines that may be the author's own, since they can't be traced. If the
// answered mail is missing, any of them may be from that. And a line that got its mark for being in
// a copy is the parent's, even if it can't be traced.
fn find_untraced(incoming: Incoming, mended: Mended, parsed: Reply, trace: Trace) -> Set<Size> {
  if incoming.lacks_parent() { return Set() }
  Set.of(parsed.runs.flat_map(run => {
    run.filter(at => mended.lines[at].depth == mended.sent_depths[at] and trace.is_lost(at))
  }))
}

// `approving` are the lines that have approvals on them.
pub fn draft(
  incoming: Incoming,
  mended: Mended,
  approving: Set<Size>,
  edit wording: Wording,
) -> Drafted {
  (raw, lines) = (incoming.mail().lines, mended.lines)
  parsed = divide(incoming, mended)
  trace = incoming.tracer.trace(lines, parsed.runs, incoming.ancestry)

  // An untraced line is shown with a comment that's next to it, or else may be one of its own.
  untraced = find_untraced(incoming, mended, parsed, trace)
  var found = drafts.of_passages(raw, lines, parsed, approving, at => untraced.has(at))
  pasted = Set.of(found.flat_map(each => each.pasted_below + each.pasted_above))
  comments = marked.find(incoming, mended, parsed.runs, pasted, untraced, edit wording)
    else return Drafted { drafts: found, trace }

  found.extend(comments.drafts)
  found.sort_by(each => each.lines[0])
  Drafted {
    drafts: found,
    trace: comments.trace_without(incoming, lines, parsed.runs),
    marked_comments: comments.as_own_lines(raw),
  }
}
