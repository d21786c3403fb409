// Turns a thread into discussions of its patch.
import ./approvals
import ./drafting { Drafted }
import ./drafts { Draft }
import ./incoming { Incoming }
import ./ledger { Given, Ledger, is_fresh_in }
import ./lists { positions }
import ./mending
import ./patch { Patch }
import ./threads { Thread }
import ./tracing { Origin, Tracer }
import ./verdict { Site, Verdict }
import ./wording { Wording }

pub data Comment {
  post: Size,
  text: List<Text>,
  quote: List<Text>,       // the end of the quotation above it, with marks
  sites: List<Site> = [],  // an answer has none, and is wherever its discussion is
  answers: Size? = none,   // a position in `Review.comments`, before its own
  is_only_approval: Bool = false,
  is_marked: Bool = false,  // all its lines have ">" marks
}

// `depth` is 0 for the comment that begins a discussion, 1 for an answer to it, and so on.
pub data Turn { comment: Size, depth: Size }
pub data Discussion { verdict: Verdict, turns: List<Turn> }

pub data Review {
  patch: Patch,
  comments: List<Comment>,
  discussions: List<Discussion>,
  approvals: List<Given>,
  doubted: List<Given>,
  tags: List<Given>,  // all that the replies have, with repeats and Nacked-by
}

spec fn key_of(thread: Thread, given: Given) -> Text {
  approvals.line_key(thread.posts[given.post].mail.lines[given.approval.line])
}

type Builder {
  thread: read Thread,
  patch: Patch,
  tracer: Tracer,
  tags: Ledger,
  comments: List<Comment> = [],
  history: mending.History = mending.History {},
  wording: Wording,
  comment_at: Map<Origin, Size> = Map(),
  sole_comment: Map<Size, Size> = Map(),  // for each post that has just one
}

fn Builder.sites_of(self, origin: Origin) -> List<Site> {
  if @comment_at.get(origin) is some(comment) {
    var first = comment
    while @comments[first].answers is some(earlier) { first = earlier }
    return @comments[first].sites
  }

  match origin {
    :written(0, line) if @patch.places[line] != :footer => [:line(line)]
    :written(_, _) => [:whole_patch]
    :unknown(_, _) => [:unknown]
  }
}

// A comment answers another only if everything that its quotation may stand for is in that one.
fn Builder.inline_comment(self, take comment: Comment, anchor: Size) -> Comment {
  origins = @tracer.origins(comment.post, anchor)
  answers = @comment_at.get(origins[0])
  if answers is not none and origins.all(origin => @comment_at.get(origin) == answers) {
    return Comment { ..comment, answers }
  }

  // Repeats would multiply with each answer that may be to several comments.
  var sites = Set<Site>()
  for origin in origins { sites.extend(@sites_of(origin)) }
  Comment { ..comment, sites: sites.keys() }
}

// With no quotation to go by, a mail that says one thing answers a mail that said one thing.
fn Builder.opening_comment(self, take comment: Comment, is_alone: Bool) -> Comment {
  post = @thread.posts[comment.post]
  if is_alone and not post.has_gap and post.parent is some(parent) and @sole_comment.has(parent) {
    return Comment { ..comment, answers: @sole_comment[parent] }
  }

  Comment { ..comment, sites: [:whole_patch] }
}

fn Builder.add_comment(edit self, post: Size, draft: Draft, is_alone: Bool) {
  if is_alone { @sole_comment[post] = @comments.size }
  for at in draft.lines { @comment_at[:written(post, at)] = @comments.size }
  for at in draft.pasted_below { @comment_at[:unknown(post, at)] = @comments.size }

  // An answer below a quoted signature is to the comment that was signed.
  if draft.is_last {
    end = @thread.posts[post].mail.lines.size
    for at in draft.lines[0]..end { @comment_at[:written(post, at)] = @comments.size }
  }

  comment = Comment {
    post,
    text: draft.text,
    quote: draft.quote,
    is_only_approval: draft.is_only_approval,
    is_marked: draft.is_marked,
  }

  @comments.push(match draft.anchor {
    _ if comment.is_only_approval => Comment { ..comment, sites: [:whole_patch] }
    some(anchor) => @inline_comment(comment, anchor)
    none => @opening_comment(comment, is_alone)
  })
}

fn Builder.add_reply(edit self, post: Size) {
  require post > 0

  incoming = Incoming.of(@thread, @tracer, post)
  mended = mending.mend(incoming, edit @history)
  approving = @tags.add_tags(incoming, mended)
  @tags.note_diff(incoming)
  Drafted { drafts: found, trace, marked_comments } =
    drafting.draft(incoming, mended, approving, edit @wording)
  @tracer.add_reply(mended.lines, mended.sent_depths, trace, marked_comments)
  for draft in found { @add_comment(post, draft, is_alone: found.size == 1) }
}

// Each comment is followed by its answers, and otherwise the oldest comes first.
fn discussions(thread: Thread, comments: [Comment]) -> List<Discussion> {
  var by_date = positions(comments)
  by_date.sort_by(at => threads.sending_order(thread.posts[comments[at].post].mail))
  var openers = List<Size>(), answers = List.filled(comments.size, List<Size>())
  for at in by_date {
    if comments[at].answers is some(earlier) { answers[earlier].push(at) } else { openers.push(at) }
  }

  // A bare approval is listed with the approvals, and isn't a discussion until it's answered.
  openers.retain(at => not comments[at].is_only_approval or not answers[at].is_empty())
  openers.map(opener => {
    var turns = List<Turn>(), pending: List<Turn> = [Turn { comment: opener, depth: 0 }]
    while pending.pop() is some(turn) {
      turns.push(turn)
      for comment in reverse answers[turn.comment] {
        pending.push(Turn { comment, depth: turn.depth + 1 })
      }
    }

    Discussion { verdict: verdict.judge(comments[opener].sites), turns }
  })
}

pub fn Review.of(thread: Thread) -> Review {
  claim result.patch == patch.parse(thread.patch_mail().lines)
  claim every given in result.approvals { is_fresh_in(thread, given) }
  claim every given in result.tags {
    if given.approval.doubt is none { is_fresh_in(thread, given) }
  }

  // No line of the patch's message is counted as an approval.
  claim every given in result.tags {
    every at, place in result.patch.places {
      if given.approval.doubt is none and given.approval.kind != :nacked and place == :message {
        approvals.line_key(thread.patch_mail().lines[at]) != key_of(thread, given)
      }
    }
  }

  claim every given in result.approvals {
    every at, place in result.patch.places {
      if place == :message {
        approvals.line_key(thread.patch_mail().lines[at]) != key_of(thread, given)
      }
    }
  }

  lines = thread.patch_mail().lines
  parsed = patch.parse(lines)
  var builder = Builder {
    thread,
    tags: Ledger.new(thread, parsed),
    patch: parsed,
    wording: Wording.of(thread),
    tracer: Tracer.new(lines),
  }

  for post in 1..thread.posts.size { builder.add_reply(post) }
  (counted, doubted) =
    ledger.tally(thread, builder.tags.given.filter(given => given.approval.kind != :nacked))
  Review {
    approvals: counted,
    doubted,
    tags: builder.tags.given,
    discussions: discussions(thread, builder.comments),
    patch: builder.patch,
    comments: builder.comments,
  }
}
