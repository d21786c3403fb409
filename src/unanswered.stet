// Finds the discussions that still have an open comment.
import ./linking { Comment, Discussion }
import ./people { SenderKey, is_one_person }
import ./review { Review }
import ./standing { Approvers, Vote }
import ./tags
import ./threads { Thread }

fn is_on_diff(review: Review, discussion: Discussion) -> Bool {
  match discussion.verdict {
    :certain(line) => review.patch.places[line] != :message
    :uncertain(_, _) | :not_found => true
    :general => false
  }
}

// Whether comment `below` is comment `above`, or is beneath it at any depth.
spec fn is_within(comments: [Comment], below: Int, above: Int) -> Bool {
  decreases max(below, 0)

  below == above
    or (0 <= below < comments.size
      and comments[below].answers is some(earlier)
      and earlier < below
      and is_within(comments, earlier, above))
}

proof fn within_parent(comments: [Comment], below: Int, at: Int, earlier: Int) {
  require 0 <= earlier < at < comments.size and comments[at].answers == earlier
  decreases max(below, 0)
  claim if is_within(comments, below, at) { is_within(comments, below, earlier) }

  if 0 <= below < comments.size and comments[below].answers is some(next) and next < below {
    within_parent(comments, next, at, earlier)
  }
}

// Returns whether the sender wrote each comment, or any beneath it.
fn reached_by_sender(comments: [Comment], is_senders: [Bool]) -> List<Bool> {
  require every at, comment in comments {
    if comment.answers is some(earlier) { earlier < at }
  }

  claim result.size == comments.size
    and every comment in comments { comment.post < is_senders.size }
  claim every at, is_reached in result {
    if is_reached {
      any below, comment in comments {
        is_senders.get(comment.post) == true and is_within(comments, below, at)
      }
    }
  }

  var reached = comments.map(comment => is_senders[comment.post])
  for at, comment in reverse comments {
    if reached[at] and comment.answers is some(earlier) {
      prove every below in 0..comments.size {
        if is_within(comments, below, at) { is_within(comments, below, earlier) }
      } by {
        within_parent(comments, below, at, earlier)
      }

      reached[earlier] = true
    }
  }

  reached
}

// What has happened to a mail that may close the comments in it.
data Closers { is_replied_to: Bool = false, has_tag: Bool = false, is_approved_later: Bool }

// `writers` are the posts' senders, and `own` is the tags of the patch's own replies.
fn find_closers(thread: Thread, writers: [List<SenderKey>], own: [Vote]) -> List<Closers> {
  require writers.size == thread.posts.size
  claim result.size == thread.posts.size
  claim every at, closers in result {
    closers.is_approved_later
      == standing.approves_later(own, writers[0], writers[at], thread.posts[at].mail.sent)
  }

  claim every at, closers in result {
    closers.has_tag
      == any vote in own { vote.tag.post == at and tags.is_counted_approval(vote.tag) }
  }

  claim every at, closers in result {
    closers.is_replied_to == any reply, post in thread.posts {
      post.parent == at and not post.has_gap and is_one_person(writers[reply], writers[0])
    }
  }

  approvers = Approvers.of(own, writers[0])
  var closers = List.filled_by(thread.posts.size, at => Closers {
    is_approved_later: approvers.has_later(writers[at], thread.posts[at].mail.sent),
  })

  for at, post in thread.posts {
    if post.parent is some(parent) and not post.has_gap and is_one_person(writers[at], writers[0]) {
      closers[parent].is_replied_to = true
    }
  }

  for vote in own {
    if vote.tag.counts_in_favor() { closers[vote.tag.post].has_tag = true }
  }

  closers
}

fn Closers.close(self, comment: Comment, on_diff: Bool) -> Bool {
  @is_approved_later
    or (@is_replied_to and not on_diff)
    or (@has_tag and (not on_diff or comment.answers is not none))
}

spec fn is_by_sender(thread: Thread, post: Int) -> Bool {
  0 <= post < thread.posts.size
    and is_one_person(
      thread.posts[post].mail.author.own_keys(),
      thread.patch_mail().author.own_keys(),
    )
}

// Whether comment `at` of a discussion is the sender's, or has been closed in one of the four ways.
pub spec fn is_closed(
  thread: Thread,
  review: Review,
  votes: [Vote],
  discussion: Discussion,
  at: Size,
) -> Bool {
  comment = review.comments.get(at) else return false
  post = thread.posts.get(comment.post) else return false
  is_off_diff = discussion.verdict == :general
    or (discussion.verdict is :certain(line) and review.patch.places.get(line) == :message)
  is_answered = any below, other in review.comments {
    is_by_sender(thread, other.post) and is_within(review.comments, below, at)
  }

  is_approved_later = any vote in votes {
    not vote.is_passed
      and vote.approves(thread.patch_mail().author.own_keys())
      and is_one_person(post.mail.author.own_keys(), vote.giver)
      and standing.is_before(post.mail.sent, vote.sent)
  }

  is_replied_to = any number, reply in thread.posts {
    reply.parent == comment.post and not reply.has_gap and is_by_sender(thread, number)
  }

  has_tag = any vote in votes {
    not vote.is_passed and vote.tag.post == comment.post and tags.is_counted_approval(vote.tag)
  }

  is_answered
    or is_approved_later
    or (is_off_diff and is_replied_to)
    or (has_tag and (is_off_diff or comment.answers is not none))
}

// `tags` are the patch's, from `standing.settle`.
pub fn discussions(thread: Thread, review: Review, votes: [Vote]) -> List<Discussion> {
  claim every discussion in review.discussions {
    result.has(discussion) or every turn in discussion.turns {
      is_closed(thread, review, votes, discussion, turn.comment)
    }
  }

  writers = thread.posts.map(post => post.mail.author.own_keys())
  is_senders = writers.map(writer => is_one_person(writer, writers[0]))
  reached = reached_by_sender(review.comments, is_senders)
  closers = find_closers(thread, writers, votes.filter(vote => not vote.is_passed))
  review.discussions.filter(discussion => discussion.turns.any(turn => {
    comment = review.comments[turn.comment]
    not reached[turn.comment]
      and not closers[comment.post].close(comment, is_on_diff(review, discussion))
  }))
}
