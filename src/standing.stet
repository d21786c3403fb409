// Decides which tags stand for a patch, from its own replies and from its cover letter's.
import unicode
import ./lists { first_of_each }
import ./people { SenderKey, is_one_person }
import ./review { Review }
import ./tags { Doubt, Kind, Tag }
import ./threads { Thread }

// A tag as `--status` weighs it, with who gave it and when. Its doubt may be one of this module's.
pub data Vote {
  tag: Tag,
  key: Text,  // the tag's `line_key`, which is slow to make
  giver: List<SenderKey>,
  sent: Moment?,
  is_passed: Bool = false,  // if so, the tag's post is in the cover letter's thread
}

pub fn is_before(first: Moment?, second: Moment?) -> Bool {
  first is some(earlier) and second is some(later) and earlier < later
}

// A Tested-by is listed with the approvals, but doesn't approve.
pub fn is_approving(kind: Kind) -> Bool { kind is :reviewed | :acked | :reviewed_and_tested }

// Whether the tag would count, but for the rules of this module.
pub fn Vote.is_set_aside(self) -> Bool { @tag.doubt is some(:partial | :overruled) }

// `sender` sent the patch.
pub fn Vote.approves(self, sender: [SenderKey]) -> Bool {
  @tag.counts() and is_approving(@tag.kind) and not is_one_person(@giver, sender)
}

// Whether one of the tags is this person's approval, sent later than `sent`.
pub spec fn approves_later(
  votes: [Vote],
  sender: [SenderKey],
  person: [SenderKey],
  sent: Moment?,
) -> Bool {
  any vote in votes {
    vote.approves(sender) and is_one_person(person, vote.giver) and is_before(sent, vote.sent)
  }
}

// When each person last approved.
pub data Approvers { latest: Map<SenderKey, Moment> }

pub fn Approvers.of(votes: [Vote], sender: [SenderKey]) -> Approvers {
  claim every key, sent in result.latest {
    any vote in votes {
      vote.approves(sender) and vote.giver.has(key) and vote.sent == sent
    }
  }

  claim every vote in votes {
    if vote.approves(sender) and vote.sent is some(sent) {
      every key in vote.giver { result.latest.get(key) is some(last) and sent <= last }
    }
  }

  var latest = Map<SenderKey, Moment>()
  for vote in votes {
    sent = vote.sent else continue
    if not vote.approves(sender) { continue }
    for key in vote.giver {
      if not is_before(sent, latest.get(key)) { latest[key] = sent }
    }
  }

  Approvers { latest }
}

pub fn Approvers.has_later(self, person: [SenderKey], sent: Moment?) -> Bool {
  person.any(key => is_before(sent, @latest.get(key)))
}

// Returns the tags of the patch's own message, none of which count.
pub fn carried(thread: Thread, review: Review) -> List<Tag> {
  var found = List<Tag>()
  for at, place in review.patch.places {
    if place == :message and tags.read_carried(thread.patch_mail(), at) is some(tag) {
      found.push(tag)
    }
  }

  found
}

const letters = ascii_set_where(c => c is 'a'..='z')

// Whether a line of a comment may single out patches, as "For 1-3:" and "All except the last" do.
fn may_limit(line: Str) -> Bool {
  words = line.lower_ascii().bytes.split_where(byte => not letters.has(byte))
  not tags.is_tag(line)
    and (line.chars.any(c => unicode.is_digit(c)) or words.any(word => word == "except".bytes))
}

// Takes a tag in a cover letter's replies. `limiting` has the posts whose comments may limit it.
fn is_partial(tag: Tag, limiting: Set<Size>) -> Bool {
  tag.counts_in_favor() and (tag.name.has('#') or limiting.has(tag.post))
}

// Whether a tag is this one of a reply's, with that reply's sender and date.
pub spec fn is_read_from(vote: Vote, thread: Thread, given: Tag) -> Bool {
  given.post < thread.posts.size
    and vote.tag.post == given.post
    and vote.tag.kind == given.kind
    and vote.tag.name == given.name
    and vote.giver == thread.posts[given.post].mail.author.own_keys()
    and vote.sent == thread.posts[given.post].mail.sent
}

// Whether a tag is in one of the thread's replies, and the report has no doubt of it.
pub spec fn is_sound(vote: Vote, thread: Thread, review: Review) -> Bool {
  any given in review.tags { given.doubt is none and is_read_from(vote, thread, given) }
}

// Whether a reply has a Nacked-by that counts, and its sender doesn't approve in a later one.
pub spec fn has_standing_nack(thread: Thread, review: Review) -> Bool {
  any nack in review.tags {
    nack.kind == :nacked
      and nack.doubt is none
      and every given in review.tags { not may_lift(thread, given, nack) }
  }
}

spec fn may_lift(thread: Thread, given: Tag, nack: Tag) -> Bool {
  given.post < thread.posts.size
    and nack.post < thread.posts.size
    and given.doubt is none
    and given.kind is :reviewed | :acked | :reviewed_and_tested
    and is_one_person(
      thread.posts[nack.post].mail.author.own_keys(),
      thread.posts[given.post].mail.author.own_keys(),
    )
    and is_before(thread.posts[nack.post].mail.sent, thread.posts[given.post].mail.sent)
}

// Returns the tags of a thread's own replies, oldest first.
fn given_in(thread: Thread, review: Review) -> List<Vote> {
  claim every vote in result {
    not vote.is_passed and if vote.tag.counts() { is_sound(vote, thread, review) }
  }

  claim every given in review.tags {
    if given.kind == :nacked and given.doubt is none {
      any vote in result { vote.tag.counts() and is_read_from(vote, thread, given) }
    }
  }

  is_cover = thread.patch_mail().is_cover_letter()
  limiting = Set.of(review.comments.filter_map(comment => {
    if is_cover and comment.text.any(line => may_limit(line)) { comment.post } else { none }
  }))

  var votes = review.tags.map(given => {
    reply = thread.posts[given.post].mail
    doubt: Doubt? = if is_cover and is_partial(given, limiting) { :partial } else { given.doubt }
    Vote {
      tag: Tag { ..given, doubt },
      key: given.line_key(),
      giver: reply.author.own_keys(),
      sent: reply.sent,
    }
  })

  votes.sort_by(vote => threads.date_order(vote.sent))
  votes
}

// Drops each Nacked-by whose giver approves later among the same tags.
fn without_lifted(votes: [Vote], sender: [SenderKey]) -> List<Vote> {
  claim every vote in result { votes.has(vote) }
  claim every vote in votes {
    result.has(vote)
      == not (vote.tag.counts_against() and approves_later(votes, sender, vote.giver, vote.sent))
  }

  approvers = Approvers.of(votes, sender)
  votes.filter(
    vote => not (vote.tag.counts_against() and approvers.has_later(vote.giver, vote.sent))
  )
}

// Returns the tags of a cover letter that pass to a patch. `had` has the keys of the patch's own.
fn passing(cover: [Vote], sent: Moment?, had: Set<Text>) -> List<Vote> {
  claim every vote in result {
    vote.is_passed
      and cover.any(offer => vote == Vote { ..offer, is_passed: true })
      and (vote.tag.kind == :nacked or (is_before(sent, vote.sent) and not had.has(vote.key)))
  }

  claim if cover.any(vote => vote.tag.counts_against()) {
    result.any(vote => vote.tag.counts_against())
  }

  cover
    .filter(
      vote => vote.tag.counts_against()
        or (vote.tag.counts() and is_before(sent, vote.sent) and not had.has(vote.key))
    )
    .map(vote => Vote { ..vote, is_passed: true })
}

// Sets aside the other tags of everyone whose Nacked-by stands.
fn overrule(votes: [Vote]) -> List<Vote> {
  claim every vote in result {
    if vote.tag.counts() { votes.has(vote) }
  }

  claim every vote in votes {
    if vote.tag.counts_against() { result.has(vote) }
  }

  claim every vote in result {
    if tags.is_counted_approval(vote.tag) {
      every nack in votes {
        not (nack.tag.counts_against() and is_one_person(vote.giver, nack.giver))
      }
    }
  }

  var nackers = Set<SenderKey>()
  for vote in votes {
    if vote.tag.counts_against() { nackers.extend(vote.giver) }
  }

  votes.map(vote => {
    is_overruled = vote.tag.counts_in_favor() and vote.giver.any(key => nackers.has(key))
    doubt: Doubt? = if is_overruled { :overruled } else { vote.tag.doubt }
    Vote { ..vote, tag: Tag { ..vote.tag, doubt } }
  })
}

// Returns the tags of a patch's replies and then those passed to it, with repeats. A Nacked-by that
// counts there stands. `cover` is what the series' cover letter has `offered`.
pub fn settle(thread: Thread, review: Review, cover: [Vote]) -> List<Vote> {
  claim every vote in result {
    if vote.tag.counts() and not vote.is_passed { is_sound(vote, thread, review) }
  }

  claim every vote in result {
    if vote.tag.counts() and vote.is_passed {
      cover.any(offer => vote == Vote { ..offer, is_passed: true })
        and (vote.tag.kind == :nacked or is_before(thread.patch_mail().sent, vote.sent))
    }
  }

  claim if has_standing_nack(thread, review) or cover.any(vote => vote.tag.counts_against()) {
    result.any(vote => vote.tag.counts_against())
  }

  patch = thread.patch_mail()
  own = without_lifted(given_in(thread, review), patch.author.own_keys())
  var had = Set.of(carried(thread, review).map(tag => tag.line_key()))
  had.extend(own.filter_map(vote => if vote.tag.counts() { vote.key } else { none }))
  overrule(own + passing(cover, patch.sent, had))
}

// Returns the tags that may pass from the first thread of a series, if it's a cover letter's. Each
// is tried on every patch, so a reply's repeats are left out.
pub fn offered(thread: Thread, review: Review) -> List<Vote> {
  claim every vote in result {
    thread.patch_mail().is_cover_letter() and is_sound(vote, thread, review)
  }

  claim if thread.patch_mail().is_cover_letter() and has_standing_nack(thread, review) {
    result.any(vote => vote.tag.counts_against())
  }

  if not thread.patch_mail().is_cover_letter() { return [] }
  counted = settle(thread, review, []).filter(vote => vote.tag.counts())
  first_of_each(counted, vote => (vote.tag.post, vote.tag.kind, vote.tag.name))
}
