// Turns a thread into discussions of its patch.
import ./drafting
import ./incoming { Incoming }
import ./ledger { Ledger, is_fresh_in, tally }
import ./linking { Comment, Discussion, Linker }
import ./mending { History }
import ./patch { Patch }
import ./tags { Tag }
import ./threads { Thread }
import ./tracing { Tracer }
import ./wording { Wording }

pub data Review {
  patch: Patch,
  comments: List<Comment>,
  discussions: List<Discussion>,
  approvals: List<Tag>,
  doubted: List<Tag>,
  tags: List<Tag>,  // all that the replies have, with repeats and Nacked-by
}

spec fn key_of(thread: Thread, tag: Tag) -> Text {
  tags.line_key(thread.posts[tag.post].mail.lines[tag.line])
}

pub fn Review.of(thread: Thread) -> Review {
  claim result.patch == patch.parse(thread.patch_mail().lines)
  claim every tag in result.approvals { is_fresh_in(thread, tag) }
  claim every tag in result.tags {
    if tag.doubt is none { is_fresh_in(thread, tag) }
  }

  // No line of the patch's message is counted as an approval.
  claim every tag in result.tags {
    every at, place in result.patch.places {
      if tags.is_counted_approval(tag) and place == :message {
        tags.line_key(thread.patch_mail().lines[at]) != key_of(thread, tag)
      }
    }
  }

  claim every tag in result.approvals {
    every at, place in result.patch.places {
      if place == :message {
        tags.line_key(thread.patch_mail().lines[at]) != key_of(thread, tag)
      }
    }
  }

  parsed = patch.parse(thread.patch_mail().lines)
  var tracer = Tracer.new(thread.patch_mail().lines)
  var history = History {}
  var wording = Wording.of(thread)
  var ledger = Ledger.new(thread, parsed), linker = Linker.new(thread, parsed)

  // Each reply comes after the mail that it answers.
  for post in 1..thread.posts.size {
    incoming = Incoming.of(thread, tracer, post)
    mended = mending.mend(incoming, edit history)
    approving = ledger.add_tags(incoming, mended)
    ledger.note_diff(incoming)
    drafted = drafting.draft(incoming, mended, approving, edit wording)
    tracer.add_reply(mended.lines, mended.sent_depths, drafted.trace, drafted.marked_comments)
    linker.add_reply(tracer, post, drafted.drafts)
  }

  (counted, doubted) = tally(thread, ledger.given.filter(tag => tag.is_approval()))
  comments = linker.into_comments()
  Review {
    approvals: counted,
    doubted,
    tags: ledger.given,
    discussions: linking.discussions(thread, comments),
    patch: parsed,
    comments,
  }
}
