import ./mail { Person }

const diff: List<Text> = ["--- a/x", "+++ b/x", "@@ -1 +1 @@", "-a", "+b"]

// `references` has the ids of the mails that it answers, nearest first.
fn posted(id: Str, tags: Str, references: Str = "") -> Mail {
  Mail {
    id,
    references: references.words().map(word => "{word}"),
    author: Person { name: "Ann" },
    subject: "[PATCH {tags}] {id}",
    lines: diff,
  }
}

// Writes each series as its ids. The mails are dated in the order that they're given.
fn outline(take mails: List<Mail>) -> Text {
  for at in 0..mails.size { mails[at].sent = Moment.from_seconds(at) }
  sorted = threads.sort(mails)
  group(sorted)
    .map(series => series.threads.map(at => sorted.threads[at].posts[0].mail.id else "?").join(" "))
    .join("; ")
}

test "a series is in the order of its numbers, and then of its dates" {
  expect outline([
    posted("b", "2/2", each("c", "a c", "a", "lost c")),
    posted("other", ""),
    posted("a", "01/02", "c"),
    posted("again", "RESEND 1/2", "a c"),
    posted("c", "v1 0/2"),
    posted("more", "3/2", "c"),
  ]) == "c a again b more; other"
}

test "a patch doesn't join another sender, version or total, or a number that isn't lower" {
  other = each(
    Mail { ..posted("b", "2/3", "a"), author: Person { name: "Bo" } },
    posted("b", each("v2 2/3", "v1.1 2/3", "2/4", "1/3", "0/3", ""), "a"),
  )
  expect outline([posted("a", "1/3"), other]) == "a; b"
}

test "a patch joins the nearest mail that fits" {
  mails: List<Mail> = [posted("c", "0/2"), posted("d", "0/2", "c"), posted("e", "v2 0/2", "d c")]
  expect outline(mails + [posted("a", "1/2", "e d c")]) == "c; d a; e"
}

test "patches that directly answer one missing mail are a series" {
  first = posted("a", "1/3", "lost")
  expect outline([posted("c", "3/3", "b"), posted("b", "2/3", "lost"), first]) == "a b c"
  other = each(
    Mail { ..posted("b", "2/3", "lost"), author: Person { name: "Bo" } },
    posted("b", each("v2 2/3", "2/4", "0/3", ""), "lost"),
    posted("b", "2/3", each("", "gone", "gone lost")),
  )
  expect outline([first, other]) == "a; b"
}

test "so are patches that directly answer one mail of the input" {
  mails: List<Mail> = [
    posted("old", ""),
    Mail { id: "review", references: ["old"] },
    Mail { id: "bug" },
  ]
  parent = each("old", "review", "bug")
  first = posted("a", "1/2", parent)
  expect outline(mails + [first, posted("b", "2/2", parent)]) == "old; a b"
  other = each(
    Mail { ..posted("b", "2/2", parent), author: Person { name: "Bo" } },
    posted("b", each("v2 2/2", "2/3", "0/2", ""), parent),
    posted("b", "2/2", "gone {parent}"),
  )
  expect outline(mails + [first, other]) == "old; a; b"
}

test "a new version below the old one's cover letter is a series of its own" {
  first: List<Mail> = [posted("c", "0/2"), posted("a", "1/2", "c")]
  expect outline(first + [posted("x", "v2 1/2", "c"), posted("y", "v2 2/2", "c")]) == "c a; x y"
}

test "a patch that can't be read doesn't split its series" {
  unreadable = Mail { ..posted("a", "1/3", "cover"), lines: [] }
  rest: List<Mail> = [unreadable, posted("b", "2/3", "a"), posted("c", "3/3", "a")]
  expect outline(rest) == "b c" and outline(rest + [posted("cover", "0/3")]) == "cover b c"
}

type Small = Int where 0 <= it <= 9

test "the missing numbers are just those that are absent, in the longest runs" (
  numbers: List<Small>,
  total: Small,
) {
  mails = numbers.map(number => posted("{number}", "{number}/{total}", "cover"))
  sorted = threads.sort([posted("cover", "0/{total}")] + mails)
  series = group(sorted).first_where(series => series.threads.has(0)) else panic("no cover letter")
  runs = series.missing?.runs else []
  expect (series.missing is none) == runs.is_empty()
  expect runs.flat_map(((first, last)) => List.filled_by(last - first + 1, at => first + at))
    == List.filled_by(total, at => at + 1).filter(number => not numbers.any(had => had == number))
  for at in 1..runs.size { expect runs[at].0 > runs[at - 1].1 + 1 }
}

test "a huge total takes no time" {
  most = Int.max_value()
  expect group(threads.sort([posted("a", "{each(1, most)}/{most}")]))[0].missing?.runs.size == 1
}
