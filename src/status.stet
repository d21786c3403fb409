// Decides where each patch of a series stands.
import ./approvals { Kind }
import ./linking { Discussion }
import ./mail
import ./review { Review }
import ./series { Series }
import ./standing { Tag }
import ./threads { Thread }
import ./unanswered

pub type State = cover | nacked | open | approved | carried | unreviewed

// No list has a tag twice.
pub data Entry {
  state: State,
  carried: List<(Kind, Text)>,
  counted: List<Tag>,
  not_counted: List<Tag>,
  open: List<Discussion>,
}

fn first_of_each(tags: [Tag]) -> List<Tag> {
  claim every tag in result { tags.has(tag) }

  var firsts = Map<Text, Tag>()
  for tag in tags {
    if not firsts.has(tag.key) { firsts[tag.key] = tag }
  }

  firsts.values()
}

fn carried_once(carried: [(Kind, Text)]) -> List<(Kind, Text)> {
  carried.group_by(((kind, approver)) => standing.key_of(kind, approver)).map((_, same) => same[0])
}

// A tag that's given several times is listed for the time that came closest to counting.
fn not_counted(tags: [Tag]) -> List<Tag> {
  counted = Set.of(tags.filter_map(tag => if tag.counts() { tag.key } else { none }))
  set_aside = Set.of(tags.filter_map(tag => if tag.is_set_aside() { tag.key } else { none }))
  var doubted = tags.filter(
    tag => not counted.has(tag.key) and (tag.is_set_aside() or not set_aside.has(tag.key))
  )
  doubted.sort_by(tag => threads.date_order(tag.sent))
  first_of_each(doubted)
}

// Whether a tag is an approval by someone other than the sender of this thread's patch.
spec fn is_approval_for(tag: Tag, thread: Thread) -> Bool {
  tag.kind is :reviewed | :acked | :reviewed_and_tested
    and not mail.is_one_person(tag.giver, thread.patch_mail().author.own_keys())
}

// Whether a tag was sent after this thread's patch.
spec fn is_later_than(tag: Tag, thread: Thread) -> Bool {
  thread.patch_mail().sent is some(patch_sent) and tag.sent is some(sent) and patch_sent < sent
}

// `cover` has the tags of the series' cover letter.
fn Entry.of(thread: Thread, review: Review, cover: [Tag]) -> Entry {
  claim (result.state == :cover) == thread.patch_mail().is_cover_letter()

  // A standing Nacked-by always shows.
  claim if standing.has_standing_nack(thread, review) or cover.any(tag => tag.is_nack()) {
    result.state is :nacked | :cover
  }

  // Every comment of an approved patch is closed.
  claim if result.state == :approved {
    every discussion in review.discussions {
      every turn in discussion.turns {
        unanswered.is_closed(
          thread,
          review,
          standing.settle(thread, review, cover),
          discussion,
          turn.comment,
        )
      }
    }
  }

  // And someone else has approved it, in a reply or on the cover letter after it was sent.
  claim if result.state == :approved {
    any tag: Tag {
      is_approval_for(tag, thread)
        and (standing.is_sound(tag, thread, review)
          or (cover.has(tag) and is_later_than(tag, thread)))
    }
  }

  claim every tag in result.counted {
    if tag.is_passed {
      cover.any(offer => tag == Tag { ..offer, is_passed: true })
        and (tag.kind == :nacked or is_later_than(tag, thread))
    }
  }

  patch = thread.patch_mail()
  sender = patch.author.own_keys()
  tags = standing.settle(thread, review, cover)
  carried = standing.carried(thread, review)
  open = unanswered.discussions(thread, review, tags)
  state: State = if patch.is_cover_letter() {
    :cover
  } else if tags.any(tag => tag.is_nack()) {
    :nacked
  } else if not open.is_empty() {
    :open
  } else if tags.any(tag => tag.approves(sender)) {
    :approved
  } else if carried.any(((kind, _)) => standing.is_approving(kind)) {
    :carried
  } else {
    :unreviewed
  }

  // A Nacked-by stands even if the patch has it already, but isn't listed again.
  in_patch = Set.of(carried.map(((kind, approver)) => standing.key_of(kind, approver)))
  Entry {
    state,
    carried: carried_once(carried),
    counted: first_of_each(tags.filter(tag => tag.counts() and not in_patch.has(tag.key))),
    not_counted: not_counted(tags),
    open,
  }
}

// Returns an entry for each of the series' threads. There's a review for each of `all`.
pub fn entries(series: Series, all: [Thread], reviews: [Review]) -> List<Entry> {
  claim result.size == series.threads.size
  claim every number, entry in result {
    (entry.state == :cover) == all[series.threads[number]].patch_mail().is_cover_letter()
  }

  // A cover letter's standing Nacked-by shows on each of its patches, as does their own.
  claim every number, entry in result {
    every at in [series.threads[0], series.threads[number]] {
      is_for_it = at == series.threads[number] or all[at].patch_mail().is_cover_letter()
      if is_for_it and standing.has_standing_nack(all[at], reviews[at]) {
        entry.state is :nacked | :cover
      }
    }
  }

  // A tag passes only from the replies to this series' cover letter, and an approval only to a
  // patch that was sent before it.
  claim every number, entry in result {
    every tag in entry.counted {
      if tag.is_passed {
        all[series.threads[0]].patch_mail().is_cover_letter()
          and standing.is_sound(tag, all[series.threads[0]], reviews[series.threads[0]])
          and (tag.kind == :nacked or is_later_than(tag, all[series.threads[number]]))
      }
    }
  }

  // A patch is approved only by someone else's tag, in its own replies or passed in that way.
  claim every number, entry in result {
    (letter, at) = (series.threads[0], series.threads[number])
    if entry.state == :approved {
      any tag: Tag {
        is_approval_for(tag, all[at])
          and (standing.is_sound(tag, all[at], reviews[at])
            or (all[letter].patch_mail().is_cover_letter()
              and standing.is_sound(tag, all[letter], reviews[letter])
              and is_later_than(tag, all[at])))
      }
    }
  }

  first = series.threads[0]
  cover = standing.offered(all[first], reviews[first])
  series.threads.map(at => Entry.of(all[at], reviews[at], if at == first { [] } else { cover[..] }))
}
