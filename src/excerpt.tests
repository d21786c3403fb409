fn chooses(path: Str, old_name: Str, new_name: Str) -> Bool {
  is_chosen(File { old_name, new_name }, ["other", path])
}

test "a path chooses a file by either name, or by a folder at any depth" {
  (old_name, new_name) = each(("fs/ext4/inode.c", "x"), ("x", "fs/ext4/inode.c"))
  path = each("fs", "fs/ext4", "fs/ext4/inode.c")
  expect chooses("{path}{each("", "/", "//")}", old_name, new_name)
}

test "a path doesn't choose a file by part of a name, or by another spelling" {
  path = each("fs/ext", "fs/ext4/inode", "ext4", "inode.c", "FS", "./fs", "/fs", "/", "")
  expect not chooses(path, "fs/ext4/inode.c", "fs/ext4/inode.c")
}

test "a new file isn't named /dev/null" {
  expect not chooses(each("/dev/null", "/dev", "/"), "/dev/null", "fs/new.c")
  expect chooses("fs", "/dev/null", "fs/new.c")
}

fn excerpt_of(text: Str, path: Str) -> Excerpt {
  lines = text.lines().map(line => "{line}")
  Excerpt.of(lines, patch.parse(lines), [path])
}

fn shown(text: Str, path: Str) -> Text {
  shows = excerpt_of(text, path).shows
  var kept = ""
  for at, line in text.lines() {
    if shows[at] { kept.add("{line}\n") }
  }

  kept
}

// Each is a way to write the diff of file F.
const forms: List<Text> = [
  "--- a/F\n+++ b/F\n@@ -1 +1 @@\n-a\n+b\n@@ -5 +5 @@\n--\n+++ b\n",
  "diff --git a/F b/F\nindex 1..2\n--- a/F\n+++ b/F\n@@ -1 +1 @@\n-a\n+b\n\\ No newline\n",
  "diff --git a/F b/F\nnew file mode 100644\n--- /dev/null\n+++ b/F\n@@ -0,0 +1 @@\n+b\n",
  "diff --git a/F b/F\ndeleted file mode 100644\n--- a/F\n+++ /dev/null\n@@ -1 +0,0 @@\n-a\n",
  "diff --git a/F b/moved/F\nrename from F\nrename to moved/F\n",
  "diff --git a/F b/F\nGIT binary patch\nliteral 1\nIcmZPo\n\nliteral 0\nHcmV\n\n",
  "diff --git a/F b/F\n--- a/F\n+++ b/F\n@@ -1,9 +1,9 @@\n wrapped\nline\n--\n+b\n",
  "diff -urN a/F b/F\n--- a/F\t2027-01-05\n+++ b/F\t2027-01-05\n@@ -1 +1 @@\n-a\n+b\n",
  "Index: F\n{"=".repeat(67)}\n--- F\n+++ F\n@@ -1 +1 @@\n-a\n+b\n",
]

test "just the other file's diff is left out, however the two are written" {
  (first, second) = (each(0..forms.size), each(0..forms.size))
  (x, y) = (forms[first].replace("F", "x"), forms[second].replace("F", "y"))
  message = "Index: mend it.\n---\n x | 2 +-\n\n"
  ending = each("", "-- \n2.43.0\n", "base-commit: 1f\n-- \nAnn\n\n--\nTo unsubscribe, ask.\n")
  text = "{message}{x}{y}{ending}"

  // The report has always taken bare names, below git's line for a file with no hunks, for that
  // file's. So those two diffs are one, with the second's names.
  if not x.contains("@@") and not y.starts_with("diff --git") {
    expect shown(text, "x") == "{message}{ending}" and shown(text, "y") == text
  } else {
    expect shown(text, "x") == "{message}{x}{ending}" and shown(text, "y") == "{message}{y}{ending}"
  }
}

test "text between files is shown, and so is a hunk whose file isn't known" {
  between = each("And then:\n", "--- a/y\n10:00\n+++ b/y\n10:00\n@@ -1 +1 @@\n-a\n+b\n")
  (x, z) = (forms[0].replace("F", "x"), forms[1].replace("F", "z"))
  expect shown("{x}{between}{z}", "z") == "{between}{z}"
  expect shown("{x}{between}{z}", "x") == "{x}{between}"
}

test "a file that has two diffs counts once" {
  text = (forms[3] + forms[2]).replace("F", "link") + forms[1].replace("F", "x")
  found = excerpt_of(text, each("link", "x"))
  expect found.files_shown == 1 and found.files_left_out == 1
}
