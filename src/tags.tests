import ./samples { mail_from }

fn from_bo(text: Str) -> List<Doubt?> {
  find(mail_from("Bo", text), 1, Context {}).map(tag => tag.doubt)
}

test "a sender's own tag counts" {
  tag = each(
    "Reviewed-by: Bo <bo@example.org>",
    "acked-By:\tBo Chen <BO@example.org> # for xfs",
    "Tested-by: \"Bo (Acme)\" <bo@acme.example>",
    "Reviewed-and-tested-by: bo@example.org",
  )
  expect from_bo("Fine.\n\n{tag}") == [none]
}

test "a quoted tag isn't an approval, even the sender's own" {
  mark = each("> ", ">", ">> ", " > ", "\t> ", "| ", "Bo> ", "+", "You can add ")
  expect from_bo("{mark}Reviewed-by: Bo <bo@example.org>").is_empty()
}

test "other tags aren't approvals" {
  expect from_bo("Signed-off-by: Bo\nNot-reviewed-by: Bo\nAcked-by:").is_empty()
}

test "a tag that may be copied doesn't count" {
  expect from_bo("    Acked-by: Bo <bo@example.org>") == [:indented]
  expect from_bo("Acked-by: Bob <bob@example.org>") == [:someone_else]
  expect from_bo("Acked-by: Jimbo <jimbo@example.org>") == [:someone_else]
  expect find(Mail { lines: ["Acked-by: <>"] }, 1, Context {})[0].doubt == :someone_else
}

test "each tag is listed as the kind that it spells" {
  tags = "Reviewed-by: Bo\nAcked-by: Bo\nTested-by: Bo\nReviewed-and-tested-by: Bo\nNAcked-by: Bo"
  expect find(mail_from("Bo", tags), 1, Context {}).map(tag => tag.kind)
    == [:reviewed, :acked, :tested, :reviewed_and_tested, :nacked]
}

test "a repeated tag is copied if the text on either side of it is repeated too" {
  mail = mail_from("Bo", "Above\n{each("Acked-by", "Nacked-by")}: Bo\nBelow")
  expect find(mail, 1, Context { repeats: Set.of([Size(1), each(0, 2)]) })[0].doubt == :copied
  expect find(mail, 1, Context { repeats: Set.of([Size(1)]) })[0].doubt is none
}

test "a repeated Nacked-by shows that an approval beside it is copied, but not the reverse" {
  mail = mail_from("Bo", "Acked-by: Bo\nNacked-by: Bo")
  expect find(mail, 1, Context { repeats: Set.of([Size(0), 1]) }).map(tag => tag.doubt)
    == [:copied, none]
}

test "only the tag that was typed counts, beside any commit's trailers" {
  diff = "---\ndiff --git a/x b/x\n--- a/x\n+++ b/x\n@@ -1 +1 @@\n-a\n+b"
  (signer, below) = each(("Ann", ""), ("Ann", diff[..]), ("Bo", diff[..]), ("Bo", "\n{diff}"[..]))
  signed = "{each("Signed-off-by", "signed-off-by")}: {signer}"
  tag = "Tested-by: Bo{each("", " <bo@example.org<mailto:bo@example.org>>")}"
  trailers = each("{tag}\n{signed}", "{signed}\n{tag}", "{tag}\nCc: stable\n{signed}")
  commit = "{each("", "-- >8 --\nSubject: y\n\n")}Mend it.\n\n{trailers}\n{below}"
  mail = mail_from("Bo", each("Acked-by: Bo\n\n{commit}", "{commit}\n\nAcked-by: Bo"))
  expect find(mail, 1, Context {}).filter(each => each.doubt is none).map(each => each.kind)
    == [:acked]
}

test "a tag counts beside a quoted sign-off, or the sender's own with no diff" {
  expect from_bo("{each("> Signed-off-by: Ann", "Signed-off-by: Bo")}\nAcked-by: Bo") == [none]
}
