// Links each comment to the one that it answers, or else to the places that it may be about.
import ./drafts { Draft }
import ./lists { positions }
import ./patch { Patch }
import ./threads { Thread }
import ./tracing { Origin, Tracer }
import ./verdict { Site, Verdict }

pub data Comment {
  post: Size,
  text: List<Text>,
  quote: List<Text>,       // the end of the quotation above it, with marks
  sites: List<Site> = [],  // an answer has none, and is wherever its discussion is
  answers: Size? = none,   // a position in `Review.comments`, before its own
  is_only_approval: Bool = false,
  is_marked: Bool = false,  // all its lines have ">" marks
}

// `depth` is 0 for the comment that begins a discussion, 1 for an answer to it, and so on.
pub data Turn { comment: Size, depth: Size }
pub data Discussion { verdict: Verdict, turns: List<Turn> }

pub type Linker {
  thread: read Thread,
  patch: read Patch,
  comments: List<Comment> = [],
  comment_at: Map<Origin, Size> = Map(),
  sole_comment: Map<Size, Size> = Map(),  // for each post that has just one
}

pub fn Linker.new(thread: Thread, patch: Patch) -> Linker { Linker { thread, patch } }

fn Linker.sites_of(self, origin: Origin) -> List<Site> {
  if @comment_at.get(origin) is some(comment) {
    var first = comment
    while @comments[first].answers is some(earlier) { first = earlier }
    return @comments[first].sites
  }

  match origin {
    :written(0, line) if @patch.places[line] != :footer => [:line(line)]
    :written(_, _) => [:whole_patch]
    :unknown(_, _) => [:unknown]
  }
}

// A comment answers another only if everything that its quotation may stand for is in that one.
fn Linker.inline_comment(self, take comment: Comment, origins: [Origin]) -> Comment {
  answers = @comment_at.get(origins[0])
  if answers is not none and origins.all(origin => @comment_at.get(origin) == answers) {
    return Comment { ..comment, answers }
  }

  // Repeats would multiply with each answer that may be to several comments.
  var sites = Set<Site>()
  for origin in origins { sites.extend(@sites_of(origin)) }
  Comment { ..comment, sites: sites.keys() }
}

// With no quotation to go by, a mail that says one thing answers a mail that said one thing.
fn Linker.opening_comment(self, take comment: Comment, is_alone: Bool) -> Comment {
  post = @thread.posts[comment.post]
  if is_alone and not post.has_gap and post.parent is some(parent) and @sole_comment.has(parent) {
    return Comment { ..comment, answers: @sole_comment[parent] }
  }

  Comment { ..comment, sites: [:whole_patch] }
}

fn Linker.add_comment(edit self, tracer: Tracer, post: Size, draft: Draft, is_alone: Bool) {
  if is_alone { @sole_comment[post] = @comments.size }
  for at in draft.lines { @comment_at[:written(post, at)] = @comments.size }
  for at in draft.pasted_below { @comment_at[:unknown(post, at)] = @comments.size }

  // An answer below a quoted signature is to the comment that was signed.
  if draft.is_last {
    end = @thread.posts[post].mail.lines.size
    for at in draft.lines[0]..end { @comment_at[:written(post, at)] = @comments.size }
  }

  comment = Comment {
    post,
    text: draft.text,
    quote: draft.quote,
    is_only_approval: draft.is_only_approval,
    is_marked: draft.is_marked,
  }

  @comments.push(match draft.anchor {
    _ if comment.is_only_approval => Comment { ..comment, sites: [:whole_patch] }
    some(anchor) => @inline_comment(comment, tracer.origins(post, anchor))
    none => @opening_comment(comment, is_alone)
  })
}

// `tracer` has to have this post already.
pub fn Linker.add_reply(edit self, tracer: Tracer, post: Size, found: [Draft]) {
  for draft in found { @add_comment(tracer, post, draft, is_alone: found.size == 1) }
}

pub fn Linker.into_comments(take self) -> List<Comment> { take @comments }

// Each comment is followed by its answers, and otherwise the oldest comes first.
pub fn discussions(thread: Thread, comments: [Comment]) -> List<Discussion> {
  var by_date = positions(comments)
  by_date.sort_by(at => threads.sending_order(thread.posts[comments[at].post].mail))
  var openers = List<Size>(), answers = List.filled(comments.size, List<Size>())
  for at in by_date {
    if comments[at].answers is some(earlier) { answers[earlier].push(at) } else { openers.push(at) }
  }

  // A bare approval is listed with the approvals, and isn't a discussion until it's answered.
  openers.retain(at => not comments[at].is_only_approval or not answers[at].is_empty())
  openers.map(opener => {
    var turns = List<Turn>(), pending: List<Turn> = [Turn { comment: opener, depth: 0 }]
    while pending.pop() is some(turn) {
      turns.push(turn)
      for comment in reverse answers[turn.comment] {
        pending.push(Turn { comment, depth: turn.depth + 1 })
      }
    }

    Discussion { verdict: verdict.judge(comments[opener].sites), turns }
  })
}
