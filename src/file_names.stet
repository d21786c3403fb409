// Reads the names of files as diff and git write them.
import ./patch { File }

const no_file = "/dev/null"

// Git writes an unusual name as a C string, with each byte outside ASCII in octal.
fn unquote(name: Str) -> Text {
  inner = name.strip_prefix("\"")?.strip_suffix("\"") else return name
  var bytes = List<u8>(), at = 0
  while at < inner.size {
    if inner[at] != '\\' or at + 1 == inner.size {
      bytes.push(inner[at])
      at += 1
    } else if inner.slice(at + 1, at + 4)?.parse_digits(8) is some(code) and code <= 255 {
      bytes.push(u8(code))
      at += 4
    } else {
      bytes.push(match inner[at + 1] {
        't' => '\t'
        'n' => '\n'
        else => inner[at + 1]
      })

      at += 2
    }
  }

  bytes.utf8_lossy()
}

// Takes what follows "--- " and "+++ ", where a tab and a date may come after the name.
pub fn from_markers(minus: Str, plus: Str) -> File {
  before = unquote(minus.cut('\t').0.trim_end())
  after = unquote(plus.cut('\t').0.trim_end())
  if before == no_file {
    return File { old_name: no_file, new_name: after.trim_prefix("b/") }
  }

  if after == no_file {
    return File { old_name: before.trim_prefix("a/"), new_name: before.trim_prefix("a/") }
  }

  if before.strip_prefix("a/") is some(old_name) and after.strip_prefix("b/") is some(new_name) {
    return File { old_name, new_name }
  }

  File { old_name: before, new_name: after }
}

// A new file had no name before the patch, so this is its new one.
pub fn name_before(file: File) -> Str {
  if file.old_name == no_file { file.new_name } else { file.old_name }
}

// Takes what follows "diff --git ". It only names a file that has no hunks, such as a binary one.
pub fn from_git_header(names: Str) -> File {
  split = names.find_bytes(" \"b/") else names.find_bytes(" b/") else names.find(' ')
  at = split else return from_markers(names, names)
  from_markers(names[..at], names[at + 1..])
}

test "prefixes, dates and quotes are taken off" {
  expect from_markers("a/x.c", "b/y.c") == File { old_name: "x.c", new_name: "y.c" }
  expect from_markers("a/x.c\t2027-01-01", "a/x.c\t2027-01-02").new_name == "a/x.c"
  expect from_markers("/dev/null", `"b/caf\303\251 \"1\".c"`).new_name == "café \"1\".c"
  expect from_markers("a/gone.c", "/dev/null") == File { old_name: "gone.c", new_name: "gone.c" }
  expect from_git_header("a/my file b/your file").new_name == "your file"
}

test "any header can be read" (names: Text) { _ = from_git_header(names) }
