// Decides where each patch of a series stands.
import ./linking { Discussion }
import ./lists { first_of_each }
import ./people { is_one_person }
import ./review { Review }
import ./series { Series }
import ./standing { Vote }
import ./tags { Tag }
import ./threads { Thread }
import ./unanswered

pub type State = cover | nacked | open | approved | carried | unreviewed

// No list has a tag twice.
pub data Entry {
  state: State,
  carried: List<Tag>,
  counted: List<Vote>,
  not_counted: List<Vote>,
  open: List<Discussion>,
}

// A tag that's given several times is listed for the time that came closest to counting.
fn not_counted(votes: [Vote]) -> List<Vote> {
  counted = Set.of(votes.filter_map(vote => if vote.tag.counts() { vote.key } else { none }))
  set_aside = Set.of(votes.filter_map(vote => if vote.is_set_aside() { vote.key } else { none }))
  var doubted = votes.filter(
    vote => not counted.has(vote.key) and (vote.is_set_aside() or not set_aside.has(vote.key))
  )
  doubted.sort_by(vote => threads.date_order(vote.sent))
  first_of_each(doubted, vote => vote.key)
}

// Whether a tag is an approval by someone other than the sender of this thread's patch.
spec fn is_approval_for(vote: Vote, thread: Thread) -> Bool {
  vote.tag.kind is :reviewed | :acked | :reviewed_and_tested
    and not is_one_person(vote.giver, thread.patch_mail().author.own_keys())
}

// Whether a tag was sent after this thread's patch.
spec fn is_later_than(vote: Vote, thread: Thread) -> Bool {
  thread.patch_mail().sent is some(patch_sent) and vote.sent is some(sent) and patch_sent < sent
}

// `cover` has the tags of the series' cover letter.
fn Entry.of(thread: Thread, review: Review, cover: [Vote]) -> Entry {
  claim (result.state == :cover) == thread.patch_mail().is_cover_letter()

  // A standing Nacked-by always shows.
  claim if standing.has_standing_nack(thread, review)
      or cover.any(vote => vote.tag.counts_against()) {
    result.state is :nacked | :cover
  }

  // Every comment of an approved patch is closed.
  claim if result.state == :approved {
    every discussion in review.discussions {
      every turn in discussion.turns {
        unanswered.is_closed(
          thread,
          review,
          standing.settle(thread, review, cover),
          discussion,
          turn.comment,
        )
      }
    }
  }

  // And someone else has approved it, in a reply or on the cover letter after it was sent.
  claim if result.state == :approved {
    any vote: Vote {
      is_approval_for(vote, thread)
        and (standing.is_sound(vote, thread, review)
          or (cover.has(vote) and is_later_than(vote, thread)))
    }
  }

  claim every vote in result.counted {
    if vote.is_passed {
      cover.any(offer => vote == Vote { ..offer, is_passed: true })
        and (vote.tag.kind == :nacked or is_later_than(vote, thread))
    }
  }

  patch = thread.patch_mail()
  sender = patch.author.own_keys()
  votes = standing.settle(thread, review, cover)
  carried = standing.carried(thread, review)
  open = unanswered.discussions(thread, review, votes)
  state: State = if patch.is_cover_letter() {
    :cover
  } else if votes.any(vote => vote.tag.counts_against()) {
    :nacked
  } else if not open.is_empty() {
    :open
  } else if votes.any(vote => vote.approves(sender)) {
    :approved
  } else if carried.any(tag => standing.is_approving(tag.kind)) {
    :carried
  } else {
    :unreviewed
  }

  // A Nacked-by stands even if the patch has it already, but isn't listed again.
  in_patch = Set.of(carried.map(tag => tag.line_key()))
  counted = votes.filter(vote => vote.tag.counts() and not in_patch.has(vote.key))
  Entry {
    state,
    carried: first_of_each(carried, tag => tag.line_key()),
    counted: first_of_each(counted, vote => vote.key),
    not_counted: not_counted(votes),
    open,
  }
}

// Returns an entry for each of the series' threads. There's a review for each of `all`.
pub fn entries(series: Series, all: [Thread], reviews: [Review]) -> List<Entry> {
  claim result.size == series.threads.size
  claim every number, entry in result {
    (entry.state == :cover) == all[series.threads[number]].patch_mail().is_cover_letter()
  }

  // A cover letter's standing Nacked-by shows on each of its patches, as does their own.
  claim every number, entry in result {
    every at in [series.threads[0], series.threads[number]] {
      is_for_it = at == series.threads[number] or all[at].patch_mail().is_cover_letter()
      if is_for_it and standing.has_standing_nack(all[at], reviews[at]) {
        entry.state is :nacked | :cover
      }
    }
  }

  // A tag passes only from the replies to this series' cover letter, and an approval only to a
  // patch that was sent before it.
  claim every number, entry in result {
    every vote in entry.counted {
      if vote.is_passed {
        all[series.threads[0]].patch_mail().is_cover_letter()
          and standing.is_sound(vote, all[series.threads[0]], reviews[series.threads[0]])
          and (vote.tag.kind == :nacked or is_later_than(vote, all[series.threads[number]]))
      }
    }
  }

  // A patch is approved only by someone else's tag, in its own replies or passed in that way.
  claim every number, entry in result {
    (letter, at) = (series.threads[0], series.threads[number])
    if entry.state == :approved {
      any vote: Vote {
        is_approval_for(vote, all[at])
          and (standing.is_sound(vote, all[at], reviews[at])
            or (all[letter].patch_mail().is_cover_letter()
              and standing.is_sound(vote, all[letter], reviews[letter])
              and is_later_than(vote, all[at])))
      }
    }
  }

  first = series.threads[0]
  cover = standing.offered(all[first], reviews[first])
  series.threads.map(at => Entry.of(all[at], reviews[at], if at == first { [] } else { cover[..] }))
}
