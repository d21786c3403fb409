import server/scenarios { CommandResult }
import ./main { expect_status }
import ./people { Person }
import ./posting { ann, bo, cy, patch_by, posted }

const diff: List<Text> = ["--- a/x", "+++ b/x", "@@ -1 +1 @@", "-a", "+b"]

// `references` has the ids of the mails that it answers, nearest first.
fn numbered(id: Str, tags: Str, references: Str = "") -> Mail {
  Mail {
    id,
    references: references.words().map(word => "{word}"),
    author: Person { name: "Ann" },
    subject: "[PATCH {tags}] {id}",
    lines: diff,
  }
}

// Writes each series as its ids. The mails are dated in the order that they're given.
fn outline(take mails: List<Mail>) -> Text {
  for at in 0..mails.size { mails[at].sent = Moment.from_seconds(at) }
  sorted = threads.sort(mails)
  group(sorted)
    .map(series => series.threads.map(at => sorted.threads[at].posts[0].mail.id else "?").join(" "))
    .join("; ")
}

test "a series is in the order of its numbers, and then of its dates" {
  expect outline([
    numbered("b", "2/2", each("c", "a c", "a", "lost c")),
    numbered("other", ""),
    numbered("a", "01/02", "c"),
    numbered("again", "RESEND 1/2", "a c"),
    numbered("c", "v1 0/2"),
    numbered("more", "3/2", "c"),
  ]) == "c a again b more; other"
}

test "a patch doesn't join another sender, version or total, or a number that isn't lower" {
  other = each(
    Mail { ..numbered("b", "2/3", "a"), author: Person { name: "Bo" } },
    numbered("b", each("v2 2/3", "v1.1 2/3", "2/4", "1/3", "0/3", ""), "a"),
  )
  expect outline([numbered("a", "1/3"), other]) == "a; b"
}

test "a patch joins the nearest mail that fits" {
  mails: List<Mail> = [
    numbered("c", "0/2"),
    numbered("d", "0/2", "c"),
    numbered("e", "v2 0/2", "d c"),
  ]
  expect outline(mails + [numbered("a", "1/2", "e d c")]) == "c; d a; e"
}

test "patches that directly answer one missing mail are a series" {
  first = numbered("a", "1/3", "lost")
  expect outline([numbered("c", "3/3", "b"), numbered("b", "2/3", "lost"), first]) == "a b c"
  other = each(
    Mail { ..numbered("b", "2/3", "lost"), author: Person { name: "Bo" } },
    numbered("b", each("v2 2/3", "2/4", "0/3", ""), "lost"),
    numbered("b", "2/3", each("", "gone", "gone lost")),
  )
  expect outline([first, other]) == "a; b"
}

test "patches that directly answer one mail of the input are a series" {
  mails: List<Mail> = [
    numbered("old", ""),
    Mail { id: "review", references: ["old"] },
    Mail { id: "bug" },
  ]
  parent = each("old", "review", "bug")
  first = numbered("a", "1/2", parent)
  expect outline(mails + [first, numbered("b", "2/2", parent)]) == "old; a b"
  other = each(
    Mail { ..numbered("b", "2/2", parent), author: Person { name: "Bo" } },
    numbered("b", each("v2 2/2", "2/3", "0/2", ""), parent),
    numbered("b", "2/2", "gone {parent}"),
  )
  expect outline(mails + [first, other]) == "old; a; b"
}

test "a new version below the old one's cover letter is a series of its own" {
  first: List<Mail> = [numbered("c", "0/2"), numbered("a", "1/2", "c")]
  expect outline(first + [numbered("x", "v2 1/2", "c"), numbered("y", "v2 2/2", "c")]) == "c a; x y"
}

test "a patch that can't be read doesn't split its series" {
  unreadable = Mail { ..numbered("a", "1/3", "cover"), lines: [] }
  rest: List<Mail> = [unreadable, numbered("b", "2/3", "a"), numbered("c", "3/3", "a")]
  expect outline(rest) == "b c" and outline(rest + [numbered("cover", "0/3")]) == "cover b c"
}

type Small = Int where 0 <= it <= 9

test "the missing numbers are just those that are absent, in the longest runs" (
  numbers: List<Small>,
  total: Small,
) {
  mails = numbers.map(number => numbered("{number}", "{number}/{total}", "cover"))
  sorted = threads.sort([numbered("cover", "0/{total}")] + mails)
  series = group(sorted).first_where(series => series.threads.has(0)) else panic("no cover letter")
  runs = series.missing?.runs else []
  expect (series.missing is none) == runs.is_empty()
  expect runs.flat_map(((first, last)) => List.filled_by(last - first + 1, at => first + at))
    == List.filled_by(total, at => at + 1).filter(number => not numbers.any(had => had == number))
  for at in 1..runs.size { expect runs[at].0 > runs[at - 1].1 + 1 }
}

test "a huge total takes no time" {
  most = Int.max_value()
  expect group(threads.sort([numbered("a", "{each(1, most)}/{most}")]))[0].missing?.runs.size == 1
}

test "patches are a series without a cover letter" with scenarios {
  mails = [
    posted(ann, 1, "c p1", "[PATCH 1/3] fs: one", patch_by(ann)),
    posted(ann, 3, "c p3", "[PATCH 3/3] fs: three", patch_by(ann)),
    posted(bo, 10, "c r1", "Re: [PATCH 0/3] fs: flushes", "Reviewed-by: {bo}"),
    posted(ann, 20, "q1", "[PATCH 1/2] mm: one", patch_by(ann)),
    posted(ann, 21, "q1 q2", "[PATCH 2/2] mm: two", patch_by(ann)),
    posted(cy, 30, "q1 r2", "Re: [PATCH 1/2] mm: one", "Acked-by: {cy}"),
  ]
  expected = """
    From: Ann Lee <ann@example.org>, 2027-01-05 09:01 UTC
    UNREVIEWED [PATCH 1/3] fs: one
    UNREVIEWED [PATCH 3/3] fs: three
    MISSING 2 of 3

    From: Ann Lee <ann@example.org>, 2027-01-05 09:20 UTC
    APPROVED [PATCH 1/2] mm: one
      Acked-by: Cy Diaz <cy@example.org>
    UNREVIEWED [PATCH 2/2] mm: two

    """
  stderr = "review-comments: \"Re: [PATCH 0/3] fs: flushes\" from {bo}: "
    + "left out, as it doesn't answer any patch in the input\n"
  expect_status(mails, CommandResult { exit_code: 1, stdout: expected, stderr })
}

test "the patches below a letter with no number are one series" with scenarios {
  mails = [
    posted(ann, 0, "c", "[PATCHSET] fs: flushes", "Flush errors were ignored."),
    posted(ann, 1, "c p1", "[PATCH 1/3] fs: one", patch_by(ann)),
    posted(ann, 2, "c p2", "[PATCH 2/3] fs: two", patch_by(ann)),
    posted(bo, 10, "c p2 r1", "Re: [PATCH 2/3] fs: two", "Reviewed-by: {bo}"),
  ]
  expected = """
    From: Ann Lee <ann@example.org>, 2027-01-05 09:01 UTC
    UNREVIEWED [PATCH 1/3] fs: one
    APPROVED [PATCH 2/3] fs: two
      Reviewed-by: Bo Chen <bo@example.org>
    MISSING 3 of 3

    """
  stderr = "review-comments: \"[PATCHSET] fs: flushes\" from {ann}: "
    + "left out, as it doesn't answer any patch in the input\n"
  expect_status(mails, CommandResult { exit_code: 1, stdout: expected, stderr })
}
