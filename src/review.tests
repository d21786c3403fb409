import ./outlines { outline, verdicts }
import ./samples { mail_from, outlook_header, patch_text, thread_of }
import ./threads { Post }

test "comments get their lines with no file name or header quoted" {
  expect outline([("Bo", 0, "Hi\n> -\tput(page);\nGone?\n>  \terr = sync();\n> +\tif (err)\nNo")])
    == [
      "general = Bo: Hi",
      "fs/a.c, old line 11 (removed) = Bo: Gone?",
      "fs/b.c, new line 51 (added) = Bo: No",
    ]
}

test "order settles a repeat, and without it the comment is uncertain" {
  expect outline([("Bo", 0, "> +\t\treturn err;\nLeak\n> diff --git a/fs/b.c b/fs/b.c")])
    == ["fs/a.c, new line 23 (added) = Bo: Leak"]
  expect outline([("Bo", 0, "> +\t\treturn err;\nLeak")])
    == ["fs/a.c, new line 23 (added) or fs/b.c, new line 52 (added) = Bo: Leak"]
}

test "answers are beneath what they answer, even with the patch cut away" {
  expect outline([
    ("Bo", 0, "> -\tput(page);\nWhy?\n>  \terr = sync();\nSlow."),
    ("Ann", 1, "> Why?\nIt leaks.\n> Slow.\nTrue."),
    ("Bo", 2, "> > Why?\n> It leaks.\nI see."),
    ("Cy", 2, "> > Why?\nSame question.\n"),
  ])
    == [
      "fs/a.c, old line 11 (removed) = Bo: Why? >Ann: It leaks. >>Bo: I see. >Cy: Same question.",
      "fs/b.c, new line 50 (unchanged, old line 50) = Bo: Slow. >Ann: True.",
    ]
}

test "a comment on a line that's quoted twice over begins its own discussion" {
  expect outline([
    ("Bo", 0, "> +\tif (err)\n> +\t\treturn err;\n>  }\n> --\nFine."),
    ("Cy", 1, "> > +\tif (err)\nNot here."),
  ]) == ["general = Bo: Fine.", "fs/b.c, new line 51 (added) = Cy: Not here."]
}

test "an answer to one of two equal comments is uncertain" {
  expect outline([
    ("Bo", 0, "> -\tput(page);\nDitto.\n>  \terr = sync();\nDitto."),
    ("Ann", 1, "> Ditto.\nDone."),
  ])[2]
    == "fs/a.c, old line 11 (removed) or fs/b.c, new line 50 (unchanged, old line 50) = Ann: Done."
}

test "an answer with no quotation goes under its parent's comment, if there's only one" {
  expect outline([("Bo", 0, "> -\tput(page);\nWhy?"), ("Ann", 1, "It leaks.")])
    == ["fs/a.c, old line 11 (removed) = Bo: Why? >Ann: It leaks."]
  expect outline([("Bo", 0, "Hm.\n> -\tput(page);\nWhy?"), ("Ann", 1, "It leaks.")])[2]
    == "general = Ann: It leaks."
}

test "a comment on something else isn't given to the line before that" {
  expect outline([("Bo", 0, "> -\tput(page);\n> +\tmystery();\nWhat?")])
    == ["not found = Bo: What?"]
}

// Few texts, so that most lines are repeats.
table Code  | text: Str {
  added     | "+\tx;"
  deeper    | "+\t\tx;"
  removed   | "-\tx;"
  unchanged | " \tx;"
  brace     | "+}"
  other     | "+\ty;"
}

type Fate = cut | quoted | commented

// Quotes a mail as a reviewer would. A comment's text names the line that it's under.
fn answer(lines: [Text], fates: [Fate], tag: Str) -> Text {
  var text = ""
  for at, line in lines {
    fate = fates.get(at) else :quoted
    text.add(if fate == :cut { "[...]\n" } else { "> {line}\n" })
    if fate == :commented { text.add("{tag} {at}\n") }
  }

  text
}

test "each comment is shown once, and its true line is always among its places" (
  rows: List<(Code, Fate)>,
  loses_tabs: Bool,
) {
  patch_lines = rows.map(((code, _)) => "{code.text}")
  var text = answer(patch_lines, rows.map(((_, fate)) => fate), "on")
  if loses_tabs { text = text.replace("\t", " ") }
  review = Review.of(Thread {
    posts: [
      Post { mail: mail_from("Ann", patch_lines.join("\n")) },
      Post { mail: mail_from("Bo", text), parent: 0 },
    ],
  })

  commented = List.filled_by(rows.size, at => at).filter(at => rows[at].1 == :commented)
  expect review.discussions.size == commented.size
  for at, discussion in review.discussions {
    expect review.comments[discussion.turns[0].comment].text == ["on {commented[at]}"]
    expect discussion.verdict.lines().has(Size(commented[at]))
    if rows.all(((_, fate)) => fate != :cut) { expect discussion.verdict is :certain(_) }
  }
}

test "shortening a quoted line changes no comment's places" (
  rows: List<(Bool, Bool)>,
  position: u8,
) {
  patch_lines = rows.map(((is_lock, _)) => "+\t{if is_lock { "lock" } else { "flush" }}(page, 0);")
  var whole = "", shortened = ""
  for at, line in patch_lines {
    if not rows[at].1 { continue }
    whole.add("> {line}\nHm.\n")
    is_short = at == Int(position) % rows.size
    shortened.add("> {if is_short { line.replace("0);", "...") } else { line }}\nHm.\n")
  }

  expect verdicts(patch_lines, shortened) == verdicts(patch_lines, whole)
}

test "a wrapped or shortened line is still found" {
  quote = each(
    "> +  err = release_and_wait(page,\n> mapping, flags);",
    "> +  err = release_and_wait(page,\nmapping,\nflags);",
    "> +\n> err = release_and_wait(page, mapping, flags);",
    "> +\terr = release_and_wait(page, ...",
    "> mapping, flags);",
  )
  expect outline([("Bo", 0, "{quote}\nLong.")]) == ["fs/a.c, new line 21 (added) = Bo: Long."]
}

test "order settles a shortened line, and a shortened line settles others" {
  expect outline([("Bo", 0, "> +\t\treturn ...\nLeak\n> diff --git a/fs/b.c b/fs/b.c")])
    == ["fs/a.c, new line 23 (added) = Bo: Leak"]
  expect outline([("Bo", 0, "> +\tif (err)\nHm.\n> @@ -50,2 +50,4 @@")])
    == ["fs/a.c, new line 22 (added) = Bo: Hm."]
}

test "two parts of a repeated line may be from the same one" {
  expect outline([("Bo", 0, "> +\t\treturn\nHm.\n> return err;\nLeak")])[1]
    == "fs/a.c, new line 23 (added) or fs/b.c, new line 52 (added) = Bo: Leak"
}

test "a wrapped line is found when it's quoted again" {
  expect outline([
    ("Bo", 0, "> +  err = release_and_wait(page,\nmapping, flags);\n\nLong."),
    ("Cy", 1, ">> +  err = release_and_wait(page,\n> mapping, flags);\nSlow."),
  ])[1] == "fs/a.c, new line 21 (added) = Cy: Slow."
}

test "a refilled comment is still what's answered" {
  expect outline([
    ("Bo", 0, "> -\tput(page);\nWho frees the page\nwhen this is gone?"),
    ("Ann", 1, "> Who frees the\n> page when this is\n> gone?\nWe do."),
  ]) == ["fs/a.c, old line 11 (removed) = Bo: Who frees the page/when this is gone? >Ann: We do."]
}

test "a refilled quotation isn't added to the comment above it" {
  expect outline([("Bo", 0, "Hi.\n> Free\n> the page.\nWhich?")])
    == ["general = Bo: Hi.", "the message, line 1 = Bo: Which?"]
}

test "a comment of one word isn't taken for a marked cut" {
  word = each("Trimmed", "cut", "- snipped")
  expect outline([("Bo", 0, "> -\tput(page);\n{word}"), ("Ann", 1, "> {word}\nThanks.")])
    == ["fs/a.c, old line 11 (removed) = Bo: {word} >Ann: Thanks."]
}

// Returns the first comment of a reply to an added blank line and one other line.
fn first_comment(other_line: Str, text: Str) -> Comment {
  posts: List<Post> = [
    Post { mail: mail_from("Ann", "+\n{other_line}") },
    Post { mail: mail_from("Bo", text), parent: 0 },
  ]
  Review.of(Thread { posts }).comments[0]
}

test "code below a lone plus is a comment, unless it's the rest of a long line" {
  suggested = first_comment("+\tkfree(p);", "> +\nkfree(p);\nHere.")
  expect suggested.text == ["kfree(p);", "Here."] and suggested.sites == [:line(0)]
  wrapped = first_comment("+{"\t".repeat(8)}kfree(p);", "> +\nkfree(p);\nHere.")
  expect wrapped.text == ["Here."] and wrapped.sites == [:line(1)]
}

test "an answer below a quoted signature is beneath the comment that was signed" {
  expect outline([
    ("Bo", 0, "Hi.\n> -\tput(page);\nWhy?\n-- \nBo"),
    ("Ann", 1, "> Why?\n> -- \n> Bo\nIt leaks."),
  ]) == ["general = Bo: Hi.", "fs/a.c, old line 11 (removed) = Bo: Why? >Ann: It leaks."]
}

test "an answer to one of two equal answers is uncertain, however deep they are" {
  expect outline([
    ("Bo", 0, "> -\tput(page);\nWhy?\n>  \terr = sync();\nSlow."),
    ("Ann", 1, "> Why?\nIt leaks.\n> Slow.\nTrue."),
    ("Bo", 2, "> It leaks.\nOK.\n> True.\nOK."),
    ("Cy", 3, "> OK.\nIs it?"),
  ])[2]
    == "fs/a.c, old line 11 (removed) or fs/b.c, new line 50 (unchanged, old line 50) = Cy: Is it?"
}

test "a reply to a missing mail neither answers the one above that, nor takes its words" {
  text = each("It leaks.", "It leaks.\n> What Cy said.")
  var thread = thread_of([("Bo", 0, "> -\tput(page);\nWhy?"), ("Ann", 1, text)])
  thread.posts[2].has_gap = true
  comment = Review.of(thread).comments[1]
  expect comment.answers is none and comment.text == ["It leaks."]
}

test "discussions and approvals are oldest first" {
  var thread = thread_of([("Bo", 0, "Late.\nAcked-by: Bo"), ("Cy", 0, "Early.\nAcked-by: Cy")])
  thread.posts[1].mail.sent = Moment.from_seconds(2)
  thread.posts[2].mail.sent = Moment.from_seconds(1)
  review = Review.of(thread)
  expect review.discussions.map(discussion => discussion.turns[0].comment) == [1, 0]
  expect review.approvals.map(given => given.post) == [2, 1]
}

// Each reply has a line of its own above an Outlook copy of the last.
fn outlook_chain(size: Int) -> Thread {
  var thread = thread_of([]), text: Text = patch_text
  for at in 0..size {
    answered = thread.posts[at].mail.author.name
    header = "-----Original Message-----\nFrom: {answered}\nSent: 9:{at}\nTo: fs\nSubject: x"
    text = "Point {at}.\n\n{header}\n\n{text}"
    name = if answered == "Ann" { "Bo" } else { "Ann" }
    thread.posts.push(Post { mail: mail_from(name, text), parent: Size(at) })
  }

  thread
}

// A comment can be on each line of the patch, on the patch as a whole, or on something unknown.
fn has_few_sites(review: Review) -> Bool {
  review.comments.all(comment => comment.sites.size <= review.patch.places.size + 2)
}

test "a comment's possible places don't multiply in a chain of Outlook replies" {
  expect has_few_sites(Review.of(outlook_chain(12)))
}

// How many times a reply says the same thing, each below a quotation that may be of any like it.
type Echoes = Int where 2 <= it <= 4

test "nor do they in any chain of comments that may answer several others" (chain: [Echoes; 8]) {
  var thread = thread_of([]), quoted: Text = "+\t\treturn err;"
  for at, echoes in chain {
    text = "> {quoted}\nDitto {at}.\n".repeat(echoes)
    thread.posts.push(Post { mail: mail_from("Bo", text), parent: Size(at) })
    quoted = "Ditto {at}."
  }

  expect has_few_sites(Review.of(thread))
}
