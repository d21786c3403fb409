// Decides where each patch of a series stands.
import ./approvals { Kind }
import ./review { Discussion, Review }
import ./series { Series }
import ./standing { Tag }
import ./threads { Thread }
import ./unanswered

pub type State = cover | nacked | open | approved | carried | unreviewed

// No list has a tag twice.
pub data Entry {
  state: State,
  carried: List<(Kind, Text)>,
  counted: List<Tag>,
  not_counted: List<Tag>,
  open: List<Discussion>,
}

fn first_of_each(tags: [Tag]) -> List<Tag> {
  var firsts = Map<Text, Tag>()
  for tag in tags {
    if not firsts.has(tag.key) { firsts[tag.key] = tag }
  }

  firsts.values()
}

fn carried_once(carried: [(Kind, Text)]) -> List<(Kind, Text)> {
  carried.group_by(((kind, approver)) => standing.key_of(kind, approver)).map((_, same) => same[0])
}

// A tag that's given several times is listed for the time that came closest to counting.
fn not_counted(tags: [Tag]) -> List<Tag> {
  counted = Set.of(tags.filter_map(tag => if tag.counts() { tag.key } else { none }))
  set_aside = Set.of(tags.filter_map(tag => if tag.is_set_aside() { tag.key } else { none }))
  var doubted = tags.filter(
    tag => not counted.has(tag.key) and (tag.is_set_aside() or not set_aside.has(tag.key))
  )
  doubted.sort_by(tag => threads.date_order(tag.sent))
  first_of_each(doubted)
}

// `cover` has the tags of the series' cover letter.
fn Entry.of(thread: Thread, review: Review, cover: [Tag]) -> Entry {
  patch = thread.posts[0].mail
  sender = patch.author.own_keys()
  tags = standing.settle(thread, review, cover)
  carried = standing.carried(thread, review)
  open = unanswered.discussions(thread, review, tags)
  state: State = if patch.is_cover_letter() {
    :cover
  } else if tags.any(tag => tag.is_nack()) {
    :nacked
  } else if not open.is_empty() {
    :open
  } else if tags.any(tag => tag.approves(sender)) {
    :approved
  } else if carried.any(((kind, _)) => standing.is_approving(kind)) {
    :carried
  } else {
    :unreviewed
  }

  // A cover letter's Nacked-by stands even if the patch has it already.
  in_patch = Set.of(carried.map(((kind, approver)) => standing.key_of(kind, approver)))
  Entry {
    state,
    carried: carried_once(carried),
    counted: first_of_each(tags.filter(tag => tag.counts() and not in_patch.has(tag.key))),
    not_counted: not_counted(tags),
    open,
  }
}

// Returns an entry for each of the series' threads. There's a review for each of `all`.
pub fn entries(series: Series, all: [Thread], reviews: [Review]) -> List<Entry> {
  first = series.threads[0]
  cover = standing.offered(all[first], reviews[first])
  series.threads.map(at => Entry.of(all[at], reviews[at], if at == first { [] } else { cover[..] }))
}
