// Checks which comment an answer goes beneath.
import ./outlines { outline }
import ./review { Review }
import ./samples { mail_from, patch_text, thread_of }
import ./threads { Post }

test "answers are beneath what they answer, even with the patch cut away" {
  expect outline([
    ("Bo", 0, "> -\tput(page);\nWhy?\n>  \terr = sync();\nSlow."),
    ("Ann", 1, "> Why?\nIt leaks.\n> Slow.\nTrue."),
    ("Bo", 2, "> > Why?\n> It leaks.\nI see."),
    ("Cy", 2, "> > Why?\nSame question.\n"),
  ])
    == [
      "fs/a.c, old line 11 (removed) = Bo: Why? >Ann: It leaks. >>Bo: I see. >Cy: Same question.",
      "fs/b.c, new line 50 (unchanged, old line 50) = Bo: Slow. >Ann: True.",
    ]
}

test "a comment on a line that's quoted twice over begins its own discussion" {
  expect outline([
    ("Bo", 0, "> +\tif (err)\n> +\t\treturn err;\n>  }\n> --\nFine."),
    ("Cy", 1, "> > +\tif (err)\nNot here."),
  ]) == ["general = Bo: Fine.", "fs/b.c, new line 51 (added) = Cy: Not here."]
}

test "an answer with no quotation goes under its parent's comment, if there's only one" {
  expect outline([("Bo", 0, "> -\tput(page);\nWhy?"), ("Ann", 1, "It leaks.")])
    == ["fs/a.c, old line 11 (removed) = Bo: Why? >Ann: It leaks."]
  expect outline([("Bo", 0, "Hm.\n> -\tput(page);\nWhy?"), ("Ann", 1, "It leaks.")])[2]
    == "general = Ann: It leaks."
}

test "a refilled comment is still what's answered" {
  expect outline([
    ("Bo", 0, "> -\tput(page);\nWho frees the page\nwhen this is gone?"),
    ("Ann", 1, "> Who frees the\n> page when this is\n> gone?\nWe do."),
  ]) == ["fs/a.c, old line 11 (removed) = Bo: Who frees the page/when this is gone? >Ann: We do."]
}

test "an answer below a quoted signature is beneath the comment that was signed" {
  expect outline([
    ("Bo", 0, "Hi.\n> -\tput(page);\nWhy?\n-- \nBo"),
    ("Ann", 1, "> Why?\n> -- \n> Bo\nIt leaks."),
  ]) == ["general = Bo: Hi.", "fs/a.c, old line 11 (removed) = Bo: Why? >Ann: It leaks."]
}

test "a reply to a missing mail neither answers the one above that, nor takes its words" {
  text = each("It leaks.", "It leaks.\n> What Cy said.")
  var thread = thread_of([("Bo", 0, "> -\tput(page);\nWhy?"), ("Ann", 1, text)])
  thread.posts[2].has_gap = true
  comment = Review.of(thread).comments[1]
  expect comment.answers is none and comment.text == ["It leaks."]
}

test "discussions and approvals are oldest first" {
  var thread = thread_of([("Bo", 0, "Late.\nAcked-by: Bo"), ("Cy", 0, "Early.\nAcked-by: Cy")])
  thread.posts[1].mail.sent = Moment.from_seconds(2)
  thread.posts[2].mail.sent = Moment.from_seconds(1)
  review = Review.of(thread)
  expect review.discussions.map(discussion => discussion.turns[0].comment) == [1, 0]
  expect review.approvals.map(given => given.post) == [2, 1]
}

// Answers that may be to several comments

test "an answer to one of two equal comments is uncertain" {
  expect outline([
    ("Bo", 0, "> -\tput(page);\nDitto.\n>  \terr = sync();\nDitto."),
    ("Ann", 1, "> Ditto.\nDone."),
  ])[2]
    == "fs/a.c, old line 11 (removed) or fs/b.c, new line 50 (unchanged, old line 50) = Ann: Done."
}

test "an answer to one of two equal answers is uncertain, however deep they are" {
  expect outline([
    ("Bo", 0, "> -\tput(page);\nWhy?\n>  \terr = sync();\nSlow."),
    ("Ann", 1, "> Why?\nIt leaks.\n> Slow.\nTrue."),
    ("Bo", 2, "> It leaks.\nOK.\n> True.\nOK."),
    ("Cy", 3, "> OK.\nIs it?"),
  ])[2]
    == "fs/a.c, old line 11 (removed) or fs/b.c, new line 50 (unchanged, old line 50) = Cy: Is it?"
}

// Each reply has a line of its own above an Outlook copy of the last.
fn outlook_chain(size: Int) -> Thread {
  var thread = thread_of([]), text: Text = patch_text
  for at in 0..size {
    answered = thread.posts[at].mail.author.name
    header = "-----Original Message-----\nFrom: {answered}\nSent: 9:{at}\nTo: fs\nSubject: x"
    text = "Point {at}.\n\n{header}\n\n{text}"
    name = if answered == "Ann" { "Bo" } else { "Ann" }
    thread.posts.push(Post { mail: mail_from(name, text), parent: Size(at) })
  }

  thread
}

// A comment can be on each line of the patch, on the patch as a whole, or on something unknown.
fn has_few_sites(review: Review) -> Bool {
  review.comments.all(comment => comment.sites.size <= review.patch.places.size + 2)
}

test "a comment's possible places don't multiply in a chain of Outlook replies" {
  expect has_few_sites(Review.of(outlook_chain(12)))
}

// How many times a reply says the same thing, each below a quotation that may be of any like it.
type Echoes = Int where 2 <= it <= 4

test "a comment's possible places don't multiply in a chain of ambiguous answers" (
  chain: [Echoes; 8],
) {
  var thread = thread_of([]), quoted: Text = "+\t\treturn err;"
  for at, echoes in chain {
    text = "> {quoted}\nDitto {at}.\n".repeat(echoes)
    thread.posts.push(Post { mail: mail_from("Bo", text), parent: Size(at) })
    quoted = "Ditto {at}."
  }

  expect has_few_sites(Review.of(thread))
}
