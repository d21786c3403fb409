// Traces each quoted line of a thread back to the lines where it may first have been written.
// Mails are named by the order in which they're added, so the patch is 0.
import ./order { Piece }
import ./quoting { Line }
import ./source { Source }

// A line that its mail's author wrote, or a quotation of something that isn't in the thread.
pub type Origin = written(mail: Size, line: Size) | unknown(mail: Size, line: Size)

// The mails that a reply answers, nearest first. With a gap, the first isn't its direct parent.
pub data Ancestry { mails: List<Size>, has_gap: Bool = false }

// The answered mail, or with a gap the nearest one above it.
pub fn Ancestry.parent(self) -> Size { @mails[0] }

// The lines of one depth in one mail, as it was sent or as it was understood.
data View { mail: Size, depth: Size, is_as_sent: Bool = false }

// A quoted line is `offset` lines into one of its mail's pieces. A refilled one is in the middle of
// a fragment, so it's from the thread, but has no line of its own there.
type Link = own | lost | refilled | quotes(mail: Size, piece: Size, offset: Size)

// Where each line of a mail comes from.
pub type Trace { links: List<Link>, pieces: List<Piece> = [] }

pub fn Trace.is_lost(self, line: Size) -> Bool { @links[line] == :lost }

// `as_sent` has the same lines as `source`, if any of them had other marks in the mail itself. It's
// what an answer quotes or copies. `marked_comments` are the marked lines that are its own.
data Traced {
  source: Source,
  as_sent: Source? = none,
  trace: Trace,
  marked_comments: Set<Size> = Set(),
}

pub type Tracer { mails: List<Traced> }

// Every line of the patch is its own, even a quotation in the commit message.
pub fn Tracer.new(patch: [Text]) -> Tracer {
  source = Source.new(patch.map(raw => quoting.parse_own(raw)))
  Tracer { mails: [Traced { source, trace: Trace { links: List.filled(patch.size, Link.own) } }] }
}

// Where a quotation may come from, likeliest first. Replying adds one mark to the parent's lines,
// but people also paste from further up.
fn Tracer.views(self, depth: Size, ancestry: Ancestry) -> List<View> {
  var views = ancestry.mails.map(mail => View { mail, depth: 0 })
  if depth == 0 or ancestry.has_gap { return views }
  parent = View { mail: ancestry.parent(), depth: depth - 1 }
  if depth > 1 { views.insert(0, parent) }
  if @mails[parent.mail].as_sent is not none {
    views.insert(0, View { ..parent, is_as_sent: true })
  }

  views
}

// Returns a mail's lines with the marks that it was sent with.
pub fn Tracer.as_sent(self, mail: Size) -> read Source {
  if @mails[mail].as_sent is some(sent) { sent } else { @mails[mail].source }
}

fn Tracer.source(self, view: View) -> read Source {
  if view.is_as_sent { @as_sent(view.mail) } else { @mails[view.mail].source }
}

fn Tracer.has(self, view: View, line: Line) -> Bool { @source(view).has(view.depth, line.text) }

// Whether a quoted line is one that the reply could be quoting.
pub fn Tracer.knows(self, line: Line, ancestry: Ancestry) -> Bool {
  @views(line.depth, ancestry).any(view => @has(view, line))
}

// The same, for a line that's long enough to be wrapped.
pub fn Tracer.knows_long(self, line: Line, ancestry: Ancestry) -> Bool {
  @views(line.depth, ancestry).any(view => @source(view).has_long(view.depth, line.text))
}

// Whether a quoted line is some of the words of a mail that the reply could be quoting.
pub fn Tracer.knows_part(self, line: Line, ancestry: Ancestry) -> Bool {
  @views(line.depth, ancestry)
    .any(view => not @source(view).fragment_ends(view.depth, line.text).is_empty())
}

// Whether two quoted lines are next to each other in a mail that the reply could be quoting.
pub fn Tracer.knows_pair(self, above: Line, below: Line, ancestry: Ancestry) -> Bool {
  @views(below.depth, ancestry).any(view => {
    @source(view)
      .has_pair(Line { ..above, depth: view.depth }, Line { ..below, depth: view.depth }, gap: 0)
  })
}

// Returns the longest line that a marked one begins with. A short one, such as "Thanks,", has to
// have the marks that quoting would give it.
pub fn Tracer.line_at_start(self, line: Line, ancestry: Ancestry) -> Line? {
  sizes = @views(line.depth, ancestry).filter_map(view => {
    size = try @source(view).line_at_start(view.depth, line.text)
    if size >= source.min_fragment_bytes or view.depth + 1 == line.depth { size } else { none }
  })

  Line { ..line, text: line.text[..try sizes.max()] }
}

pub fn Tracer.mail_has(self, mail: Size, line: Line) -> Bool {
  @has(View { mail, depth: line.depth }, line)
}

pub fn Tracer.mail_has_in_order(self, mail: Size, texts: [Text], positions: [Size]) -> Bool {
  @mails[mail].source.has_in_order(texts, positions)
}

// A view that has less than half of a run is no source: other code has braces and returns too.
fn Tracer.best_view(self, lines: [Line], run: [Size], ancestry: Ancestry) -> View? {
  var best: View? = none, best_count = (run.size - 1) / 2
  for view in @views(lines[run[0]].depth, ancestry) {
    count = run.count(at => @has(view, lines[at]))
    if count == run.size { return view }
    if count > best_count {
      best = view
      best_count = count
    }
  }

  best
}

// Returns the view that each line comes from. What a run's best view lacks is looked for again.
fn Tracer.choose_views(self, lines: [Line], runs: [List<Size>], ancestry: Ancestry) -> List<View?> {
  var views = List<View?>.filled(lines.size, none), pending = copy runs
  while pending.pop() is some(run) {
    view = @best_view(lines, run, ancestry) else continue
    for at in run {
      if @has(view, lines[at]) { views[at] = view }
    }

    for stretch in run.chunks_by(at => views[at]) {
      if views[stretch[0]] is none { pending.push(copy stretch) }
    }
  }

  views
}

// Links runs to the one mail that they all come from, whose order they share.
fn Trace.link(edit self, runs: [List<Size>], mail: Size, take pieces: List<Piece>) {
  var quoted = runs.flat_map(run => run), next = 0
  for piece in take pieces {
    for offset in 0..piece.size {
      @links[quoted[next + offset]] = :quotes(mail, @pieces.size, offset)
    }

    next += piece.size
    @pieces.push(piece)
  }
}

// People quote half a line, and editors refill a quoted paragraph. So the words of lines that
// weren't found are looked for. That gives the last of them a place, for its comment.
fn Tracer.link_fragment(self, edit trace: Trace, lines: [Line], lost: [Size], ancestry: Ancestry) {
  anchor = lost[lost.size - 1]
  words = lost.map(at => lines[at].text).join(" ")
  for view in @views(lines[anchor].depth, ancestry) {
    starts = @source(view).fragment_ends(view.depth, words)
    if not starts.is_empty() {
      for at in lost { trace.links[at] = :refilled }
      return trace.link([[anchor]], view.mail, [Piece { size: 1, starts: Frozen.of(starts) }])
    }
  }
}

// Lets fragments take part in the order of a mail's quotations, unless that order is in doubt. The
// pieces from `first_fragment` on are fragments.
fn Trace.settle_fragments(edit self, first_fragment: Size) {
  var by_mail = Map<Size, List<Size>>()
  for link in @links {
    if link is :quotes(mail, piece, 0) { by_mail.get_or_insert(mail, []).push(piece) }
  }

  for _, quoted in by_mail {
    whole = quoted.filter(piece => piece < first_fragment).map(piece => @pieces[piece])
    if whole.size == quoted.size or order.narrow(whole) != whole { continue }
    var pieces = quoted.map(piece => @pieces[piece])

    // Two fragments in a row may be parts of one line.
    for at in 1..quoted.size {
      if min(quoted[at - 1], quoted[at]) >= first_fragment { pieces[at - 1].size = 0 }
    }

    for at, piece in order.narrow(pieces) else [] { @pieces[quoted[at]].starts = piece.starts }
  }
}

// The lines that are `aside` are known not to be quotations. They stay lost, and cut their runs.
pub fn Tracer.trace(
  self,
  lines: [Line],
  runs: [List<Size>],
  ancestry: Ancestry,
  aside: Set<Size> = Set(),
) -> Trace {
  quoted = runs.map(run => run.filter(at => not aside.has(at))).filter(run => not run.is_empty())
  views = @choose_views(lines, quoted, ancestry)
  var by_source = Map<View, (List<List<Size>>, List<List<Line>>)>()
  for run in runs {
    for stretch in run.chunks_by(at => views[at]) {
      view = views[stretch[0]] else continue
      edit found = by_source.get_or_insert(View { ..view, depth: 0 }, ([], []))
      found.0.push(copy stretch)
      found.1.push(stretch.map(at => Line { depth: view.depth, text: lines[at].text }))
    }
  }

  var trace = Trace { links: lines.map(line => if line.depth == 0 { Link.own } else { Link.lost }) }
  for view, (positions, as_in_source) in by_source {
    trace.link(positions, view.mail, @source(view).locate(as_in_source))
  }

  first_fragment = trace.pieces.size
  is_unfound = List.filled_by(lines.size, at => views[at] is none and not aside.has(at))
  for run in runs {
    for stretch in run.chunks_by(at => is_unfound[at]) {
      if is_unfound[stretch[0]] { @link_fragment(edit trace, lines, stretch, ancestry) }
    }
  }

  trace.settle_fragments(first_fragment)
  trace
}

// `sent_depths` counts the marks that each line has in the mail itself. `marked_comments` has the
// marked lines that are its own, from `quoting.parse_own`.
pub fn Tracer.add_reply(
  edit self,
  lines: [Line],
  sent_depths: [Size],
  take trace: Trace,
  marked_comments: Map<Size, Line> = Map(),
) {
  is_as_sent = marked_comments.is_empty()
    and every at in 0..lines.size { lines[at].depth == sent_depths[at] or lines[at].is_blank() }
  as_sent: Source? = if is_as_sent {
    none
  } else {
    Source.new(List.filled_by(lines.size, at => Line { ..lines[at], depth: sent_depths[at] }))
  }

  @mails.push(Traced {
    source: if marked_comments.is_empty() {
      Source.new(lines)
    } else {
      Source.new(quoting.replaced(lines, marked_comments))
    },
    as_sent,
    trace,
    marked_comments: Set.of(marked_comments.keys()),
  })
}

// Returns everything that a line may stand for, which is never nothing. A marked comment stands for
// the line that it begins with, but a quotation of it stands for the comment.
pub fn Tracer.origins(self, mail: Size, line: Size) -> List<Origin> {
  var origins = Set<Origin>(), seen = Set<(Size, Size)>()
  var pending: List<(Size, Size)> = [(mail, line)]
  while pending.pop() is some((in_mail, at)) {
    trace = @mails[in_mail].trace
    is_comment = in_mail != mail and @mails[in_mail].marked_comments.has(at)
    match if is_comment { Link.own } else { trace.links[at] } {
      :own => origins.add(:written(in_mail, at))
      :lost | :refilled => origins.add(:unknown(in_mail, at))
      :quotes(quoted, piece, offset) => for start in trace.pieces[piece].starts {
        next = (quoted, @mails[quoted].source.line_at[start + offset])
        if not seen.has(next) {
          seen.add(next)
          pending.push(next)
        }
      }
    }
  }

  origins.keys()
}
