import ./samples { mail_from }

fn from_bo(text: Str) -> List<Doubt?> {
  find(mail_from("Bo", text), Context {}).map(approval => approval.doubt)
}

test "a sender's own tag counts" {
  tag = each(
    "Reviewed-by: Bo <bo@example.org>",
    "acked-By:\tBo Chen <BO@example.org> # for xfs",
    "Tested-by: \"Bo (Acme)\" <bo@acme.example>",
    "Reviewed-and-tested-by: bo@example.org",
  )
  expect from_bo("Fine.\n\n{tag}") == [none]
}

test "a quoted tag isn't an approval, even the sender's own" {
  mark = each("> ", ">", ">> ", " > ", "\t> ", "| ", "Bo> ", "+", "You can add ")
  expect from_bo("{mark}Reviewed-by: Bo <bo@example.org>").is_empty()
}

test "other tags aren't approvals" {
  expect from_bo("Signed-off-by: Bo\nNacked-by: Bo\nNot-reviewed-by: Bo\nAcked-by:").is_empty()
}

test "a tag that may be copied doesn't count" {
  expect from_bo("    Acked-by: Bo <bo@example.org>") == [:indented]
  expect from_bo("Acked-by: Bob <bob@example.org>") == [:someone_else]
  expect from_bo("Acked-by: Jimbo <jimbo@example.org>") == [:someone_else]
  expect find(Mail { lines: ["Acked-by: <>"] }, Context {})[0].doubt == :someone_else
}

test "a list's rewriting of the sender doesn't hide an approval" {
  expect names("Bo Chen <bo@example.org>", Person { name: "Bo Chen via fs", address: "fs@a.org" })
}

test "each tag is listed as the kind that it spells" {
  tags = "Reviewed-by: Bo\nAcked-by: Bo\nTested-by: Bo\nReviewed-and-tested-by: Bo"
  expect find(mail_from("Bo", tags), Context {}).map(approval => approval.kind)
    == [:reviewed, :acked, :tested, :reviewed_and_tested]
}

test "a repeated tag is copied if the text on either side of it is repeated too" {
  mail = mail_from("Bo", "Above\nAcked-by: Bo\nBelow")
  expect find(mail, Context { repeats: Set.of([Size(1), each(0, 2)]) })[0].doubt == :copied
  expect find(mail, Context { repeats: Set.of([Size(1)]) })[0].doubt is none
}
