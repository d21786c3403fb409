// Reviews a thread and sums the result up in a few words, for other tests.
import ./review { Review }
import ./samples { mail_from, thread_of }
import ./threads { Post, Thread }
import ./verdict { Verdict }

// Writes each discussion on a line, with a ">" for each level of answer.
pub fn outline(replies: [(Str, Size, Str)]) -> List<Text> {
  thread = thread_of(replies)
  review = Review.of(thread)
  review.discussions.map(discussion => {
    place = match discussion.verdict {
      :certain(line) => review.patch.describe(line)
      :uncertain(lines, _) => lines.map(line => review.patch.describe(line)).join(" or ")
      :general => "general"
      :not_found => "not found"
    }

    turns = discussion.turns.map(turn => {
      comment = review.comments[turn.comment]
      "{">".repeat(turn.depth)}{thread.posts[comment.post].mail.author.name}: {comment.text.join("/")}"
    })

    "{place} = {turns.join(" ")}"
  })
}

pub fn verdicts(patch_lines: [Text], text: Str) -> List<Verdict> {
  posts: List<Post> = [
    Post { mail: mail_from("Ann", patch_lines.join("\n")) },
    Post { mail: mail_from("Bo", text), parent: 0 },
  ]
  Review.of(Thread { posts }).discussions.map(discussion => discussion.verdict)
}

// Returns the approvals that count, and then the reasons for those that don't.
pub fn approvers(replies: [(Str, Size, Str)]) -> List<Text> {
  review = Review.of(thread_of(replies))
  (review.approvals + review.doubted).map(given => {
    "{given.doubt?.name else given.kind.name} {given.name}"
  })
}
