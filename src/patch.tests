fn describe_all(text: Str) -> List<Text> {
  patch = parse(text.lines().map(line => "{line}"))
  List.filled_by(patch.places.size, line => patch.describe(line))
}

test "a removed line has the old name and number, and an added line the new ones" {
  text = """
    Rename it.
    diff --git a/old.c b/new.c
    --- a/old.c
    +++ b/new.c
    @@ -10,3 +20,3 @@ int f(void)
     same
    -before
    +after

    --
    2.43.0
    """
  expect describe_all(text) == [
    "the message, line 1",
    "new.c, a header",
    "new.c, a header",
    "new.c, a header",
    "new.c, a header",
    "new.c, new line 20 (unchanged, old line 10)",
    "old.c, old line 11 (removed)",
    "new.c, new line 21 (added)",
    "new.c, new line 22 (unchanged, old line 12)",
    "the text after the changes",
    "the text after the changes",
  ]
}

test "changed lines that look like headers are still changed lines" {
  places = describe_all("--- a/x\n+++ b/x\n@@ -1 +1 @@\n--- a/y\n+++ b/y\n@@ -5 +5,0 @@\n-z")
  expect places[3] == "x, old line 1 (removed)" and places[4] == "x, new line 1 (added)"
  expect places[6] == "x, old line 5 (removed)"
}

test "a remark about a missing newline isn't counted" {
  places = describe_all("--- a/x\n+++ b/x\n@@ -1 +1 @@\n-a\n\\ No newline at end of file\n+a")
  expect places[5] == "x, new line 1 (added)"
}

test "a damaged hunk gets no numbers, and the next one does" {
  hunk = each(
    "@@ -1,2 +1,2 @@\n wrapped\nline\n b",
    "@@ -1,9 +1,9 @@\n a\n b\n c",
    "@@ -1,1 +1,3 @@\n a\n b\n c",
    "@@ -1,2 +1,2 @@\n a\n b\n c",
    "@@ -1 +1,2 @@\n a\n+b\n+c",
    "@@ -1,2 +1 @@\n a\n-b\n-c",
    "@@ -99999999999999999999,3 +1,3 @@\n a\n b\n c",
  )
  places = describe_all("--- a/x\n+++ b/x\n{hunk}\n@@ -7,0 +8 @@\n+c")
  expect places[3] == "x, a damaged hunk" and places[7] == "x, new line 8 (added)"
}

test "a signature or a blank line doesn't hide that a hunk is damaged" {
  hunk = each("@@ -1,3 +1,2 @@\n a\n+b\n-c", "@@ -1 +1 @@\n a\n \n+b\n-c")
  expect describe_all("--- a/x\n+++ b/x\n{hunk}\n-- \n2.43.0")[3] == "x, a damaged hunk"
}

test "a file with no hunks is named by git's header" {
  places = describe_all("diff --git a/x b/x\nold mode 100644\ndiff --git a/y b/y\nBinary files")
  expect places == ["x, a header", "x, a header", "y, a header", "y, a header"]
}

test "a hunk isn't given another file's name" {
  hunk = "@@ -1 +1 @@\n-a\n+b\n\\ No newline at end of file"
  wrapped = describe_all("--- a/x\n+++ b/x\n{hunk}\n--- a/y\n10:00\n+++ b/y\n10:00\n{hunk}")
  expect wrapped[4] == "x, new line 1 (added)" and wrapped[12] == "x, a damaged hunk"
  expect describe_all("diff --git a/x b/x\n{hunk}\n--- a/y\n+++ b/y\n{hunk}")[3]
    == "x, new line 1 (added)"
}

type Edit = keep | remove | add

// Each line's text is its position among the edits, so it can be looked up in the two files.
test "a line's number finds it in its file" (edits: List<Edit>) {
  var old_file = List<Int>(), new_file = List<Int>(), body = ""
  for at, step in edits {
    if step != :add { old_file.push(at) }
    if step != :remove { new_file.push(at) }
    body.add(match step {
      :keep => " {at}\n"
      :remove => "-{at}\n"
      :add => "+{at}\n"
    })
  }

  places = describe_all("--- a/x\n+++ b/y\n@@ -1,{old_file.size} +1,{new_file.size} @@\n{body}")
  for at, step in edits {
    old_line = old_file.count(each => each <= at)
    new_line = new_file.count(each => each <= at)
    expect places[3 + at] == match step {
      :keep => "y, new line {new_line} (unchanged, old line {old_line})"
      :remove => "x, old line {old_line} (removed)"
      :add => "y, new line {new_line} (added)"
    }
  }
}

// Extra lines that are all blank, or begin with "-- ", are just what follows many a sound hunk.
test "a hunk is damaged just if it lost or gained a line" (middle: List<u8>, position: u8) {
  texts = [" a", " ", "-a", "+a", "-- "]
  body = middle.map(n => "{texts[Int(n) % texts.size]}") + [each(" z", "-z", "+z")]
  (old_count, new_count) = (body.count(line => line[0] != '+'), body.count(line => line[0] != '-'))
  header: List<Text> = ["--- a/x", "+++ b/x", "@@ -1,{old_count} +1,{new_count} @@"]
  ending: List<Text> = each(["-- ", "2.43.0"], ["diff --git a/y b/y"], [])
  expect not parse(header + body + ending).is_damaged()

  var changed = copy body
  at = Int(position) % body.size
  if each(true, false) {
    _ = changed.remove(at)
  } else {
    if body.has("-- ") { return }
    changed.insert(at, each(" b", "-b", "+b"))
  }

  expect parse(header + changed + ending).is_damaged()
}
