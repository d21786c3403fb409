// Keeps the tags of a thread's replies, and what each reply means for the tags below it.
import ./tags { Approval, Context }
import ./incoming { Incoming }
import ./mending { Mended }
import ./patch { Patch }
import ./threads { Thread }
import ./unmarked

pub data Given { post: Size, approval: Approval }

// Post 0 is the patch, whose own tags never count.
pub spec fn is_fresh_in(thread: Thread, given: Given) -> Bool {
  0 < given.post < thread.posts.size
    and (tags.is_fresh(thread.posts[given.post].mail, given.approval, none)
      or (mending.excusable_header(thread, given.post) is some(header)
        and tags.is_fresh(thread.posts[given.post].mail, given.approval, header)))
}

pub type Ledger {
  pub readonly thread: read Thread,
  pub readonly patch_message: Frozen<Set<Text>>,  // each line's `line_key`
  pub readonly given: List<Given> = [],
  posts_with_diffs: Set<Size> = Set(),  // replies only, with diffs of their own
  counted_in: Map<Text, Set<Size>> = Map(),  // for each tag's `copy_key`, the posts where it counts
  given_already: Map<Size, Frozen<Set<Text>>> = Map(),  // for the answers to each post
}
  claim every given in @given {
    if given.approval.doubt is none {
      is_fresh_in(@thread, given)
        and not tags.is_carried(@thread.posts[given.post].mail, given.approval, @patch_message)
    }
  }

fn message_keys(lines: [Text], parsed: Patch) -> Set<Text> {
  claim every at, place in parsed.places {
    if place == :message { result.has(tags.line_key(lines[at])) }
  }

  var keys = Set<Text>()
  for at, place in parsed.places {
    if place == :message { keys.add(tags.line_key(lines[at])) }
  }

  keys
}

pub fn Ledger.new(thread: Thread, parsed: Patch) -> Ledger {
  Ledger { thread, patch_message: Frozen.of(message_keys(thread.patch_mail().lines, parsed)) }
}

fn Ledger.context_for(self, incoming: Incoming, mended: Mended) -> Context {
  var context = Context {
    is_below_other_diff: incoming.ancestry.mails.any(above => @posts_with_diffs.has(above)),
    header: mended.header,
    patch_message: @patch_message,
  }

  if not incoming.lacks_parent() and @given_already.get(incoming.ancestry.parent()) is some(keys) {
    context.given_already = keys
  }

  for at, line in mended.lines {
    if line.depth == 0 and incoming.could_quote(line) { context.repeats.add(at) }
  }

  context
}

// Takes all the tags that a reply has unmarked, even those that it copied. An answer may copy them
// in turn, under a header that can't be recognized, so those that have been given mustn't count.
fn Ledger.note_given(edit self, incoming: Incoming, found: [Approval]) {
  var keys = Set<Text>()
  for tag in found {
    key = tags.copy_key(incoming.mail().lines[tag.line])
    if tag.doubt is none { @counted_in.get_or_insert(key, Set()).add(incoming.post) }
    posts = @counted_in.get(key) else continue
    if posts.has(incoming.post) or incoming.ancestry.mails.any(above => posts.has(above)) {
      keys.add(key)
    }
  }

  if not keys.is_empty() { @given_already[incoming.post] = Frozen.of(keys) }
}

// A tag below a reply with a diff of its own may be for that diff.
pub fn Ledger.note_diff(edit self, incoming: Incoming) {
  (mail, parent) = (incoming.mail(), incoming.ancestry.parent())
  has_diff =
    unmarked.has_own_diff(mail, diff => incoming.tracer.mail_has_in_order(parent, mail.lines, diff))
  if has_diff { @posts_with_diffs.add(incoming.post) }
}

// Returns the lines that have approvals on them. In the report, a Nacked-by is a comment.
pub fn Ledger.add_tags(edit self, incoming: Incoming, mended: Mended) -> Set<Size> {
  require incoming.post > 0
  proved require mended.header.excused is none
    or mended.header.excused == mending.excusable_header(@thread, incoming.post)

  post = incoming.post
  found = tags.find(@thread.posts[post].mail, @context_for(incoming, mended))
  own = found.filter(approval => mended.lines[approval.line].depth == 0)
  for approval in own { @given.push(Given { post, approval }) }
  @note_given(incoming, found)
  Set.of(own.filter(approval => approval.kind != :nacked).map(approval => approval.line))
}

spec fn lists(all: [Given], given: Given) -> Bool {
  any listed in all { listed.approval.key() == given.approval.key() }
}

// Returns those that count and those that don't, oldest first, each listed once.
pub fn tally(thread: Thread, take all: List<Given>) -> (List<Given>, List<Given>) {
  claim every given in result.0 { given.approval.doubt is none and (old all).has(given) }
  claim every given in old all {
    if given.approval.doubt is none {
      any listed in result.0 {
        listed.approval.kind == given.approval.kind
          and listed.approval.approver.lower_ascii() == given.approval.approver.lower_ascii()
      }
    }
  }

  // A tag that's in doubt is listed with a reason, unless the same tag counts.
  claim every given in result.1 { given.approval.doubt is not none }
  claim every given in old all { lists(result.0, given) or lists(result.1, given) }

  all.sort_by(given => threads.sending_order(thread.posts[given.post].mail))
  var seen = Set<(tags.Kind, Text)>()
  counted = first_of_each(all.filter(given => given.approval.doubt is none), edit seen)
  spec counted_keys = seen
  prove every given in all {
    if counted_keys.has(given.approval.key()) {
      any listed in counted { listed.approval.key() == given.approval.key() }
    }
  }

  (counted, first_of_each(all, edit seen))
}

fn first_of_each(all: [Given], edit seen: Set<(tags.Kind, Text)>) -> List<Given> {
  claim every given in result { all.has(given) and not (old seen).has(given.approval.key()) }
  claim every given in all { seen.has(given.approval.key()) }
  claim every key in seen {
    (old seen).has(key) or any first in result { first.approval.key() == key }
  }

  claim every given in all {
    (old seen).has(given.approval.key())
      or any first in result { first.approval.key() == given.approval.key() }
  }

  var firsts = List<Given>()
  for given in all {
    invariant every key in old seen { seen.has(key) }

    if not seen.has(given.approval.key()) { firsts.push(given) }
    seen.add(given.approval.key())
  }

  firsts
}
