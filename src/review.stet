// Turns a thread into discussions of its patch.
import ./approvals { Approval, Context }
import ./drafts { Draft }
import ./framing { Framing }
import ./incoming { Incoming }
import ./lists { positions }
import ./marked { Finder }
import ./mending { Mended }
import ./patch { Patch }
import ./quoting
import ./reply
import ./threads { Thread }
import ./tracing { Ancestry, Origin, Tracer }
import ./unmarked
import ./verdict { Site, Verdict }
import ./wording { Wording }

pub data Comment {
  post: Size,
  text: List<Text>,
  quote: List<Text>,       // the end of the quotation above it, with marks
  sites: List<Site> = [],  // an answer has none, and is wherever its discussion is
  answers: Size? = none,   // a position in `Review.comments`, before its own
  is_only_approval: Bool = false,
  is_marked: Bool = false,  // all its lines have ">" marks
}

// `depth` is 0 for the comment that begins a discussion, 1 for an answer to it, and so on.
pub data Turn { comment: Size, depth: Size }
pub data Discussion { verdict: Verdict, turns: List<Turn> }

pub data Given { post: Size, approval: Approval }

pub data Review {
  patch: Patch,
  comments: List<Comment>,
  discussions: List<Discussion>,
  approvals: List<Given>,
  doubted: List<Given>,
  tags: List<Given>,  // all that the replies have, with repeats and Nacked-by
}

// Post 0 is the patch, whose own tags never count.
pub spec fn is_fresh_in(thread: Thread, given: Given) -> Bool {
  0 < given.post < thread.posts.size
    and (approvals.is_fresh(thread.posts[given.post].mail, given.approval, none)
      or (mending.excusable_header(thread, given.post) is some(header)
        and approvals.is_fresh(thread.posts[given.post].mail, given.approval, header)))
}

spec fn key_of(thread: Thread, given: Given) -> Text {
  approvals.line_key(thread.posts[given.post].mail.lines[given.approval.line])
}

type Builder {
  thread: read Thread,
  patch: Patch,
  patch_message: Frozen<Set<Text>>,
  tracer: Tracer,
  comments: List<Comment> = [],
  given: List<Given> = [],
  posts_with_diffs: Set<Size> = Set(),  // replies only, with diffs of their own
  counted_in: Map<Text, Set<Size>> = Map(),  // for each tag's `copy_key`, the posts where it counts
  given_already: Map<Size, Frozen<Set<Text>>> = Map(),  // for the answers to each post
  history: mending.History = mending.History {},
  wording: Wording? = none,  // made when it's first needed
  comment_at: Map<Origin, Size> = Map(),
  sole_comment: Map<Size, Size> = Map(),  // for each post that has just one
}
  claim every given in @given {
    if given.approval.doubt is none {
      is_fresh_in(@thread, given)
        and not approvals.is_carried(@thread.posts[given.post].mail, given.approval, @patch_message)
    }
  }

fn Builder.sites_of(self, origin: Origin) -> List<Site> {
  if @comment_at.get(origin) is some(comment) {
    var first = comment
    while @comments[first].answers is some(earlier) { first = earlier }
    return @comments[first].sites
  }

  match origin {
    :written(0, line) if @patch.places[line] != :footer => [:line(line)]
    :written(_, _) => [:whole_patch]
    :unknown(_, _) => [:unknown]
  }
}

// A comment answers another only if everything that its quotation may stand for is in that one.
fn Builder.inline_comment(self, take comment: Comment, anchor: Size) -> Comment {
  origins = @tracer.origins(comment.post, anchor)
  answers = @comment_at.get(origins[0])
  if answers is not none and origins.all(origin => @comment_at.get(origin) == answers) {
    return Comment { ..comment, answers }
  }

  // Repeats would multiply with each answer that may be to several comments.
  var sites = Set<Site>()
  for origin in origins { sites.extend(@sites_of(origin)) }
  Comment { ..comment, sites: sites.keys() }
}

// With no quotation to go by, a mail that says one thing answers a mail that said one thing.
fn Builder.opening_comment(self, take comment: Comment, is_alone: Bool) -> Comment {
  post = @thread.posts[comment.post]
  if is_alone and not post.has_gap and post.parent is some(parent) and @sole_comment.has(parent) {
    return Comment { ..comment, answers: @sole_comment[parent] }
  }

  Comment { ..comment, sites: [:whole_patch] }
}

// Takes all the tags that a post has unmarked, even those that it copied. An answer may copy them
// in turn, under a header that can't be recognized, so those that have been given mustn't count.
fn Builder.note_given(edit self, post: Size, tags: [Approval], ancestry: Ancestry) {
  var keys = Set<Text>()
  for tag in tags {
    key = approvals.copy_key(@thread.posts[post].mail.lines[tag.line])
    if tag.doubt is none { @counted_in.get_or_insert(key, Set()).add(post) }
    posts = @counted_in.get(key) else continue
    if posts.has(post) or ancestry.mails.any(above => posts.has(above)) { keys.add(key) }
  }

  if not keys.is_empty() { @given_already[post] = Frozen.of(keys) }
}

// Returns the lines that have approvals on them. In the report, a Nacked-by is a comment.
fn Builder.add_approvals(edit self, post: Size, mended: Mended, ancestry: Ancestry) -> Set<Size> {
  require post > 0
  proved require mended.header.excused is none
    or mended.header.excused == mending.excusable_header(@thread, post)

  lines = mended.lines
  var context = Context {
    is_below_other_diff: ancestry.mails.any(above => @posts_with_diffs.has(above)),
    header: mended.header,
    patch_message: @patch_message,
  }

  if not @thread.posts[post].lacks_parent()
      and @given_already.get(ancestry.parent()) is some(keys) {
    context.given_already = keys
  }

  for at, line in lines {
    if line.depth == 0 and @tracer.knows(line, ancestry) { context.repeats.add(at) }
  }

  mail = @thread.posts[post].mail
  tags = approvals.find(mail, context)
  found = tags.filter(approval => lines[approval.line].depth == 0)
  for approval in found { @given.push(Given { post, approval }) }
  @note_given(post, tags, ancestry)

  has_diff = unmarked.has_own_diff(
    mail,
    diff => @tracer.mail_has_in_order(ancestry.parent(), mail.lines, diff),
  )
  if has_diff { @posts_with_diffs.add(post) }
  Set.of(found.filter(approval => approval.kind != :nacked).map(approval => approval.line))
}

fn Builder.add_comment(edit self, post: Size, draft: Draft, is_alone: Bool) {
  if is_alone { @sole_comment[post] = @comments.size }
  for at in draft.lines { @comment_at[:written(post, at)] = @comments.size }
  for at in draft.pasted { @comment_at[:unknown(post, at)] = @comments.size }

  // An answer below a quoted signature is to the comment that was signed.
  if draft.is_last {
    end = @thread.posts[post].mail.lines.size
    for at in draft.lines[0]..end { @comment_at[:written(post, at)] = @comments.size }
  }

  comment = Comment {
    post,
    text: draft.text,
    quote: draft.quote,
    is_only_approval: draft.is_only_approval,
    is_marked: draft.is_marked,
  }

  @comments.push(match draft.anchor {
    _ if comment.is_only_approval => Comment { ..comment, sites: [:whole_patch] }
    some(anchor) => @inline_comment(comment, anchor)
    none => @opening_comment(comment, is_alone)
  })
}

// Adds a reply to the tracer, and returns its comments in order. A marked line that can't be traced
// may be the author's own, unless the answered mail is missing.
fn Builder.draft_comments(
  edit self,
  post: Size,
  mended: Mended,
  ancestry: Ancestry,
  approving: Set<Size>,
) -> List<Draft> {
  (lines, mail) = (mended.lines, @thread.posts[post].mail)
  parent = @thread.posts[ancestry.parent()].mail
  frame = Framing { ..framing.find(lines, mail.author, parent.author), header: mended.header.lines }
  parsed = reply.parse(lines, frame)
  var trace = @tracer.trace(lines, parsed.runs, ancestry)

  // A line that got its mark for being in a copy is the parent's, even if it can't be traced.
  is_as_sent = List.filled_by(lines.size, at => lines[at].depth == mended.sent_depths[at])
  var untraced =
    Set.of(parsed.runs.flat_map(run => run.filter(at => is_as_sent[at] and trace.is_lost(at))))
  if @thread.posts[post].lacks_parent() { untraced.clear() }
  var found = drafts.of_passages(mail.lines, lines, parsed, approving, at => untraced.has(at))

  shown = Set.of(found.flat_map(draft => draft.pasted + draft.above))
  var typed = Map<Size, quoting.Line>()
  if shown.size < untraced.size {
    if @wording is none { @wording = Wording.of(@thread) }
    wording = @wording else panic("it was just made")
    marked = Finder { incoming: Incoming.of(@thread, @tracer, post), wording, mended }.find(
      parsed.runs,
      shown,
      untraced.difference(shown),
    )
    for at in marked.drafts.flat_map(draft => draft.lines) {
      typed[at] = quoting.parse_own(mail.lines[at])
    }

    // The quotations around those comments may only be found without them.
    if not typed.is_empty() {
      trace = @tracer.trace(
        quoting.replaced(lines, marked.beginnings),
        parsed.runs,
        ancestry,
        marked.aside,
      )
    }

    found.append(marked.drafts)
    found.sort_by(draft => draft.lines[0])
  }

  @tracer.add_reply(lines, mended.sent_depths, trace, typed)
  found
}

fn Builder.add_reply(edit self, post: Size) {
  require post > 0

  ancestry = Ancestry { mails: @thread.ancestors(post), has_gap: @thread.posts[post].has_gap }
  mended = mending.mend(Incoming.of(@thread, @tracer, post), edit @history)
  approving = @add_approvals(post, mended, ancestry)
  found = @draft_comments(post, mended, ancestry, approving)
  for draft in found { @add_comment(post, draft, is_alone: found.size == 1) }
}

// Each comment is followed by its answers, and otherwise the oldest comes first.
fn discussions(thread: Thread, comments: [Comment]) -> List<Discussion> {
  var by_date = positions(comments)
  by_date.sort_by(at => threads.sending_order(thread.posts[comments[at].post].mail))
  var openers = List<Size>(), answers = List.filled(comments.size, List<Size>())
  for at in by_date {
    if comments[at].answers is some(earlier) { answers[earlier].push(at) } else { openers.push(at) }
  }

  // A bare approval is listed with the approvals, and isn't a discussion until it's answered.
  openers.retain(at => not comments[at].is_only_approval or not answers[at].is_empty())
  openers.map(opener => {
    var turns = List<Turn>(), pending: List<Turn> = [Turn { comment: opener, depth: 0 }]
    while pending.pop() is some(turn) {
      turns.push(turn)
      for comment in reverse answers[turn.comment] {
        pending.push(Turn { comment, depth: turn.depth + 1 })
      }
    }

    Discussion { verdict: verdict.judge(comments[opener].sites), turns }
  })
}

spec fn lists(all: [Given], given: Given) -> Bool {
  any listed in all { listed.approval.key() == given.approval.key() }
}

// Returns those that count and those that don't, oldest first, each listed once.
fn tally(thread: Thread, take all: List<Given>) -> (List<Given>, List<Given>) {
  claim every given in result.0 { given.approval.doubt is none and (old all).has(given) }
  claim every given in old all {
    if given.approval.doubt is none {
      any listed in result.0 {
        listed.approval.kind == given.approval.kind
          and listed.approval.approver.lower_ascii() == given.approval.approver.lower_ascii()
      }
    }
  }

  // A tag that's in doubt is listed with a reason, unless the same tag counts.
  claim every given in result.1 { given.approval.doubt is not none }
  claim every given in old all { lists(result.0, given) or lists(result.1, given) }

  all.sort_by(given => threads.sending_order(thread.posts[given.post].mail))
  var seen = Set<(approvals.Kind, Text)>()
  counted = first_of_each(all.filter(given => given.approval.doubt is none), edit seen)
  spec counted_keys = seen
  prove every given in all {
    if counted_keys.has(given.approval.key()) {
      any listed in counted { listed.approval.key() == given.approval.key() }
    }
  }

  (counted, first_of_each(all, edit seen))
}

fn first_of_each(all: [Given], edit seen: Set<(approvals.Kind, Text)>) -> List<Given> {
  claim every given in result { all.has(given) and not (old seen).has(given.approval.key()) }
  claim every given in all { seen.has(given.approval.key()) }
  claim every key in seen {
    (old seen).has(key) or any first in result { first.approval.key() == key }
  }

  claim every given in all {
    (old seen).has(given.approval.key())
      or any first in result { first.approval.key() == given.approval.key() }
  }

  var firsts = List<Given>()
  for given in all {
    invariant every key in old seen { seen.has(key) }

    if not seen.has(given.approval.key()) { firsts.push(given) }
    seen.add(given.approval.key())
  }

  firsts
}

fn message_keys(lines: [Text], parsed: Patch) -> Set<Text> {
  claim every at, place in parsed.places {
    if place == :message { result.has(approvals.line_key(lines[at])) }
  }

  var keys = Set<Text>()
  for at, place in parsed.places {
    if place == :message { keys.add(approvals.line_key(lines[at])) }
  }

  keys
}

pub fn Review.of(thread: Thread) -> Review {
  claim result.patch == patch.parse(thread.patch_mail().lines)
  claim every given in result.approvals { is_fresh_in(thread, given) }
  claim every given in result.tags {
    if given.approval.doubt is none { is_fresh_in(thread, given) }
  }

  // No line of the patch's message is counted as an approval.
  claim every given in result.tags {
    every at, place in result.patch.places {
      if given.approval.doubt is none and given.approval.kind != :nacked and place == :message {
        approvals.line_key(thread.patch_mail().lines[at]) != key_of(thread, given)
      }
    }
  }

  claim every given in result.approvals {
    every at, place in result.patch.places {
      if place == :message {
        approvals.line_key(thread.patch_mail().lines[at]) != key_of(thread, given)
      }
    }
  }

  lines = thread.patch_mail().lines
  parsed = patch.parse(lines)
  patch_message = Frozen.of(message_keys(lines, parsed))
  var builder = Builder { thread, patch: parsed, patch_message, tracer: Tracer.new(lines) }
  for post in 1..thread.posts.size { builder.add_reply(post) }
  (counted, doubted) = tally(thread, builder.given.filter(given => given.approval.kind != :nacked))
  Review {
    approvals: counted,
    doubted,
    tags: builder.given,
    discussions: discussions(thread, builder.comments),
    patch: builder.patch,
    comments: builder.comments,
  }
}
