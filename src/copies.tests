// Draws threads of Outlook replies to Outlook replies, with some ">" replies among them, and checks
// who is shown as writing what.
import random { Rng }
import ./report
import ./review { Review }
import ./samples { mail_from, patch_text, thread_of }
import ./threads { Post, Thread }

type Target = row(Size) | comment(Size) | whole_patch

// `target` is what a comment below the line would be on. No comment is drawn where it's none.
data Line { text: Text, target: Target? = none }

data Written { post: Size, text: List<Text>, target: Target }

// `quoting` is the same thread, but with its last reply quoting with ">". With repeats, many
// comments are the same word, and no copy is cut.
data Drawn {
  thread: Thread,
  quoting: Thread,
  mails: List<List<Line>>,
  has_repeats: Bool,
  written: List<Written> = [],
  is_cut: Bool = false,
}

fn Drawn.write(edit self, edit rng: Rng, target: Target, may_repeat: Bool) -> List<Line> {
  number = @written.size
  var text: List<Text> = [
    if may_repeat and rng.below(2) == 0 { "Done." } else { "Point {number}." },
  ]
  if rng.below(3) == 0 { text.push("More on {number}.") }
  @written.push(Written { post: @mails.size, text, target })
  lines = text.map(words => Line { text: words, target: :comment(number) })
  if rng.below(2) == 0 { lines } else { [Line { text: "" }] + lines + [Line { text: "" }] }
}

fn outlook_header(edit rng: Rng, answered: Str, minute: Int) -> List<Line> {
  banner = if rng.below(2) == 0 { "-----Original Message-----\n" } else { "" }
  "{banner}From: {answered}\nSent: 9:{minute}\nTo: fs@example.org\nSubject: x\n\n".lines()
    .map(text => Line { text })
}

fn post_of(name: Str, lines: [Line], parent: Size) -> Post {
  Post { mail: mail_from(name, lines.map(line => "{line.text}\n").join("")), parent }
}

fn Drawn.add_reply(edit self, edit rng: Rng, parent: Size) {
  var answered = copy @mails[parent]
  if not @has_repeats and rng.below(4) == 0 {
    @is_cut = true
    answered.truncate(answered.size - rng.below(answered.size / 4 + 1))
  }

  var marked = @write(edit rng, :whole_patch, @has_repeats)
  var copied = marked + outlook_header(edit rng, @thread.posts[parent].mail.author.name, parent)
  for at, line in answered {
    copied.push(line)
    marked.push(Line { ..line, text: "> {line.text}" })
    if line.target is some(target) and rng.below(if target is :row(_) { 12 } else { 3 }) == 0 {
      // Straight above the same word, nothing could tell which of the two was typed.
      below = answered[at + 1..].first_where(other => other.target is not none)
      typed = @write(edit rng, target, @has_repeats and below?.text != "Done.")
      copied.extend(typed)
      marked.extend(typed)
    }
  }

  name = ["Ann", "Bo", "Cy"][rng.below(3)]
  @mails.push(if rng.below(4) == 0 { marked } else { copied })
  @quoting = @thread
  @quoting.posts.push(post_of(name, marked, parent))
  @thread.posts.push(post_of(name, @mails[@mails.size - 1], parent))
}

fn draw(seed: u32, has_repeats: Bool) -> Drawn {
  rows = patch_text.lines()
  lines = List.filled_by(rows.size, at => Line {
    text: rows[at],
    target: if rows[at].is_empty() or at >= rows.size - 2 { none } else { :row(at) },
  })

  var rng = random.new(seed)
  var drawn = Drawn { thread: thread_of([]), quoting: thread_of([]), mails: [lines], has_repeats }
  for newest in 0..1 + rng.below(6) {
    drawn.add_reply(edit rng, if rng.below(4) == 0 { rng.below(newest + 1) } else { newest })
  }

  drawn
}

test "at any depth of copies, the comments are just those typed, each where it was typed" (
  seed: u32,
  has_repeats: Bool,
) {
  drawn = draw(seed, has_repeats)
  comments = Review.of(drawn.thread).comments
  expect comments.map(each => (each.post, each.text))
    == drawn.written.map(each => (each.post, each.text))
  for at, written in drawn.written {
    match written.target {
      :row(row) => {
        // Where a copy's end is cut off, order can't settle the repeated lines that it ends with.
        expect comments[at].sites.has(:line(row))
        if not drawn.is_cut { expect comments[at].sites.size == 1 }
      }
      :comment(answered) => expect comments[at].answers == answered
      :whole_patch => {}
    }
  }
}

test "an Outlook reply has the same report as one that quotes with marks" (
  seed: u32,
  has_repeats: Bool,
) {
  drawn = draw(seed, has_repeats)
  expect report.write(drawn.thread, Review.of(drawn.thread))
    == report.write(drawn.quoting, Review.of(drawn.quoting))
}
