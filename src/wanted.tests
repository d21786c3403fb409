import ./mail
import ./posting { ann, posted }

fn changing(file: Str) -> Text { "--- a/{file}\n+++ b/{file}\n@@ -1 +1 @@\n-a\n+b" }

// Returns the subjects of the mails that get a report.
fn subjects(mails: [Text], paths: [Text]) -> List<Text> {
  sorted = threads.sort(mail.parse_file(mails.join("")))
  var found = List<Text>()
  for at, is_wanted in reports(sorted, paths) {
    if is_wanted { found.push(sorted.threads[at].posts[0].mail.subject) }
  }

  found
}

test "a cover letter gets a report for its own series only, however that's threaded or dated" {
  mails = [
    posted(ann, each(0, 9, none), "c", "[0/2]", "Both."),
    posted(ann, 1, "c a", "[1/2]", changing("fs/a.c")),
    posted(ann, 2, each("c b", "a b"), "[2/2]", changing("mm/b.c")),
    posted(ann, 3, "c d", "[v2 1/1]", changing("lib/d.c")),
    posted(ann, 4, "c e", "[PATCH]", changing("lib/e.c")),
  ]
  expect subjects(mails, ["mm"]).sorted() == ["[0/2]", "[2/2]"]
  expect subjects(mails, ["mm", "fs"]).sorted() == ["[0/2]", "[1/2]", "[2/2]"]
  expect subjects(mails, ["lib"]) == ["[v2 1/1]", "[PATCH]"]
  expect subjects(mails, ["net"]) == [] and subjects(mails, []).size == 5
}

test "a diff in a cover letter or in a reply gets nothing a report" {
  mails = [
    posted(ann, 0, "c", "[0/1]", "Interdiff:\n{changing("mm/b.c")}"),
    posted(ann, 1, "c a", "[1/1]", changing("fs/a.c")),
    posted(ann, 2, "c a r", "Re: [1/1]", changing("mm/b.c")),
  ]
  expect subjects(mails, ["mm"]) == [] and subjects(mails, ["fs"]) == ["[0/1]", "[1/1]"]
}
