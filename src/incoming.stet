// The reply that's being read, and what's known of the mails before it.
import ./mail { Mail }
import ./quoting { Line }
import ./source { Source }
import ./threads { Thread }
import ./tracing { Ancestry, Tracer }

// `tracer` has the posts before this one.
pub data Incoming { thread: read Thread, tracer: read Tracer, post: Size, ancestry: Ancestry }

pub fn Incoming.of(thread: Thread, tracer: Tracer, post: Size) -> Incoming {
  ancestry = Ancestry { mails: thread.ancestors(post), has_gap: thread.posts[post].has_gap }
  Incoming { thread, tracer, post, ancestry }
}

pub fn Incoming.mail(self) -> read Mail { @thread.posts[@post].mail }

// If the reply `lacks_parent`, this is the nearest mail above the missing one.
pub fn Incoming.answered(self) -> read Mail { @thread.posts[@ancestry.parent()].mail }

pub fn Incoming.lacks_parent(self) -> Bool { @thread.posts[@post].lacks_parent() }

pub fn Incoming.answered_as_sent(self) -> read Source { @tracer.as_sent(@ancestry.parent()) }

// Whether the answered mail was sent with this line and these marks, as a copy of it would be.
pub fn Incoming.could_copy(self, line: Line) -> Bool {
  @answered_as_sent().has(line.depth, line.text)
}

// Whether this is a line of the answered mail, or of one above it, that the reply could be quoting.
pub fn Incoming.could_quote(self, line: Line) -> Bool { @tracer.knows(line, @ancestry) }
