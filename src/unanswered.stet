// Finds the discussions that still have an open comment.
import ./mail { SenderKey }
import ./review { Comment, Discussion, Review }
import ./standing { Approvers, Tag }
import ./threads { Thread }

fn is_on_diff(review: Review, discussion: Discussion) -> Bool {
  match discussion.verdict {
    :certain(line) => review.patch.places[line] != :message
    :uncertain(_, _) | :not_found => true
    :general => false
  }
}

// Returns whether the sender wrote each comment, or any beneath it.
fn reached_by_sender(comments: [Comment], is_senders: [Bool]) -> List<Bool> {
  var reached = comments.map(comment => is_senders[comment.post])
  for at, comment in reverse comments {
    if reached[at] and comment.answers is some(earlier) { reached[earlier] = true }
  }

  reached
}

// What has happened to a mail that may close the comments in it.
data Closers { is_replied_to: Bool = false, has_tag: Bool = false, is_approved_later: Bool }

// `writers` are the posts' senders, and `own` is the tags of the patch's own replies.
fn find_closers(thread: Thread, writers: [List<SenderKey>], own: [Tag]) -> List<Closers> {
  approvers = Approvers.of(own, writers[0])
  var closers = List.filled_by(thread.posts.size, at => Closers {
    is_approved_later: approvers.has_later(writers[at], thread.posts[at].mail.sent),
  })

  for at, post in thread.posts {
    if post.parent is some(parent)
        and not post.has_gap
        and mail.is_one_person(writers[at], writers[0]) {
      closers[parent].is_replied_to = true
    }
  }

  for tag in own {
    if tag.counts() and tag.kind != :nacked { closers[tag.post].has_tag = true }
  }

  closers
}

fn Closers.close(self, comment: Comment, on_diff: Bool) -> Bool {
  @is_approved_later
    or (@is_replied_to and not on_diff)
    or (@has_tag and (not on_diff or comment.answers is not none))
}

// `tags` are the patch's, from `standing.settle`.
pub fn discussions(thread: Thread, review: Review, tags: [Tag]) -> List<Discussion> {
  writers = thread.posts.map(post => post.mail.author.own_keys())
  is_senders = writers.map(writer => mail.is_one_person(writer, writers[0]))
  reached = reached_by_sender(review.comments, is_senders)
  closers = find_closers(thread, writers, tags.filter(tag => not tag.is_passed))
  review.discussions.filter(discussion => discussion.turns.any(turn => {
    comment = review.comments[turn.comment]
    not reached[turn.comment]
      and not closers[comment.post].close(comment, is_on_diff(review, discussion))
  }))
}
