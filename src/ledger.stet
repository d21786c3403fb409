// Keeps the tags of a thread's replies, and what each reply means for the tags below it.
import ./incoming { Incoming }
import ./lists { first_of_each }
import ./mending { Mended }
import ./patch { Patch }
import ./tags { Context, Tag }
import ./threads { Thread }
import ./unmarked

// Post 0 is the patch, whose own tags never count.
pub spec fn is_fresh_in(thread: Thread, tag: Tag) -> Bool {
  0 < tag.post < thread.posts.size
    and (tags.is_fresh(thread.posts[tag.post].mail, tag, none)
      or (mending.excusable_header(thread, tag.post) is some(header)
        and tags.is_fresh(thread.posts[tag.post].mail, tag, header)))
}

pub type Ledger {
  pub readonly thread: read Thread,
  pub readonly patch_message: Frozen<Set<Text>>,  // each line's `line_key`
  pub readonly given: List<Tag> = [],
  posts_with_diffs: Set<Size> = Set(),  // replies only, with diffs of their own
  counted_in: Map<Text, Set<Size>> = Map(),  // for each tag's `copy_key`, the posts where it counts
  given_already: Map<Size, Frozen<Set<Text>>> = Map(),  // for the answers to each post
}
  claim every tag in @given {
    if tag.doubt is none {
      is_fresh_in(@thread, tag)
        and not tags.is_carried(@thread.posts[tag.post].mail, tag, @patch_message)
    }
  }

fn message_keys(lines: [Text], parsed: Patch) -> Set<Text> {
  claim every at, place in parsed.places {
    if place == :message { result.has(tags.line_key(lines[at])) }
  }

  var keys = Set<Text>()
  for at, place in parsed.places {
    if place == :message { keys.add(tags.line_key(lines[at])) }
  }

  keys
}

pub fn Ledger.new(thread: Thread, parsed: Patch) -> Ledger {
  Ledger { thread, patch_message: Frozen.of(message_keys(thread.patch_mail().lines, parsed)) }
}

fn Ledger.context_for(self, incoming: Incoming, mended: Mended) -> Context {
  var context = Context {
    is_below_other_diff: incoming.ancestry.mails.any(above => @posts_with_diffs.has(above)),
    header: mended.header,
    patch_message: @patch_message,
  }

  if not incoming.lacks_parent() and @given_already.get(incoming.ancestry.parent()) is some(keys) {
    context.given_already = keys
  }

  for at, line in mended.lines {
    if line.depth == 0 and incoming.could_quote(line) { context.repeats.add(at) }
  }

  context
}

// Takes all the tags that a reply has unmarked, even those that it copied. An answer may copy them
// in turn, under a header that can't be recognized, so those that have been given mustn't count.
fn Ledger.note_given(edit self, incoming: Incoming, found: [Tag]) {
  var keys = Set<Text>()
  for tag in found {
    key = tags.copy_key(incoming.mail().lines[tag.line])
    if tag.counts() { @counted_in.get_or_insert(key, Set()).add(incoming.post) }
    posts = @counted_in.get(key) else continue
    if posts.has(incoming.post) or incoming.ancestry.mails.any(above => posts.has(above)) {
      keys.add(key)
    }
  }

  if not keys.is_empty() { @given_already[incoming.post] = Frozen.of(keys) }
}

// A tag below a reply with a diff of its own may be for that diff.
pub fn Ledger.note_diff(edit self, incoming: Incoming) {
  (mail, parent) = (incoming.mail(), incoming.ancestry.parent())
  has_diff =
    unmarked.has_own_diff(mail, diff => incoming.tracer.mail_has_in_order(parent, mail.lines, diff))
  if has_diff { @posts_with_diffs.add(incoming.post) }
}

// Returns the lines that have approvals on them. In the report, a Nacked-by is a comment.
pub fn Ledger.add_tags(edit self, incoming: Incoming, mended: Mended) -> Set<Size> {
  require incoming.post > 0
  proved require mended.header.excused is none
    or mended.header.excused == mending.excusable_header(@thread, incoming.post)

  post = incoming.post
  found = tags.find(@thread.posts[post].mail, post, @context_for(incoming, mended))
  own = found.filter(tag => mended.lines[tag.line].depth == 0)
  @given.extend(own)
  @note_given(incoming, found)
  Set.of(own.filter_map(tag => if tag.is_approval() { tag.line } else { none }))
}

spec fn is_listed_in(all: [Tag], tag: Tag) -> Bool {
  any listed in all { listed.report_key() == tag.report_key() }
}

// Returns those that count and those that don't, oldest first, each listed once.
pub fn tally(thread: Thread, take all: List<Tag>) -> (List<Tag>, List<Tag>) {
  claim every tag in result.0 { tag.doubt is none and (old all).has(tag) }
  claim every tag in old all {
    if tag.doubt is none {
      any listed in result.0 {
        listed.kind == tag.kind and listed.name.lower_ascii() == tag.name.lower_ascii()
      }
    }
  }

  // A tag that's in doubt is listed with a reason, unless the same tag counts.
  claim every tag in result.1 { tag.doubt is not none }
  claim every tag in old all { is_listed_in(result.0, tag) or is_listed_in(result.1, tag) }

  all.sort_by(tag => threads.sending_order(thread.posts[tag.post].mail))
  counted = first_of_each(all.filter(tag => tag.counts()), tag => tag.report_key())
  counted_keys = Set.of(counted.map(tag => tag.report_key()))
  prove every tag in all {
    counted_keys.has(tag.report_key()) == is_listed_in(counted, tag)
  }

  prove every tag in all { is_listed_in(counted, tag) or not tag.counts() }

  doubted = all.filter(tag => not tag.counts() and not counted_keys.has(tag.report_key()))

  (counted, first_of_each(doubted, tag => tag.report_key()))
}
