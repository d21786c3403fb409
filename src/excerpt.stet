// Decides how much of a patch is shown, given the paths that `--path` names.
import ./file_names
import ./patch { File, Patch, Place }
import ./verdict { Verdict }

// Whether a name is the path, or is in that folder at any depth.
fn is_within(name: Str, path: Str) -> Bool {
  name.strip_prefix(path.trim_end_chars("/")) is some(rest) and rest.get(0) is none | some('/')
}

// With no paths, every file is chosen.
pub fn is_chosen(file: File, paths: [Text]) -> Bool {
  paths.is_empty() or paths.any(path => {
    is_within(file_names.name_before(file), path) or is_within(file.new_name, path)
  })
}

const index_rule = "=".repeat(67)

// Whether diff, quilt or svn may have written a line above a file's names.
fn is_opening(line: Str) -> Bool {
  line.starts_with("diff -") or line.starts_with("Index: ") or line == index_rule
}

fn begins_ending(lines: [Text]) -> Bool {
  is_signature = lines[0].trim_end() == "--"
    and lines.get(1)?.get(0) is some(first)
    and first is not ' ' | '+' | '-' | '\\'
  is_signature or lines[0].starts_with("base-commit: ")
}

// Returns where git's closing lines begin. Below a damaged hunk, or a file that has no hunks, their
// places don't tell them from that file's.
fn find_ending(lines: [Text]) -> Size {
  last = lines.find_last_where(line => line.starts_with("@@") or line.starts_with("diff --git "))
  for at in (last else 0)..lines.size {
    if begins_ending(lines[at..]) { return at }
  }

  lines.size
}

// Returns the file whose diff each line is part of, as a position in `Patch.files`.
fn find_owners(lines: [Text], places: [Place]) -> List<Size?> {
  require places.size == lines.size

  ending = find_ending(lines)
  var owners = List<Size?>(), lost_names = false  // below a "+++" line whose file couldn't be read
  for at, place in places {
    if place is :header(_) { lost_names = false }
    if place is :footer | :unnumbered(_) and lines[at].starts_with("+++ ") { lost_names = true }
    owners.push(match place {
      :unchanged(file, _, _) | :removed(file, _) | :added(file, _) => file
      :header(file) | :unnumbered(file) => if at < ending and not lost_names { file } else { none }
      :message | :footer => none
    })
  }

  var opened: Size? = none  // the file whose headers begin on the line below
  for at, place in reverse places {
    if place is :header(file) {
      opened = file
    } else if opened is not none
        and place is :message | :footer | :unnumbered(_)
        and is_opening(lines[at]) {
      owners[at] = opened
    } else {
      opened = none
    }
  }

  owners
}

// `shows` has an item for each line of the patch's mail.
pub data Excerpt { shows: List<Bool>, files_shown: Size, files_left_out: Size }

// Git writes two diffs for a file that becomes a link.
fn count_distinct(files: [File]) -> Size {
  Set.of(files.map(file => File { ..file, old_name: file_names.name_before(file) })).size
}

// `patch` is what `lines` were parsed into.
pub fn Excerpt.of(lines: [Text], patch: Patch, paths: [Text]) -> Excerpt {
  chosen = patch.files.map(file => is_chosen(file, paths))
  Excerpt {
    shows: find_owners(lines, patch.places).map(owner => owner is not some(file) or chosen[file]),
    files_shown: count_distinct(patch.files.filter(file => is_chosen(file, paths))),
    files_left_out: count_distinct(patch.files.filter(file => not is_chosen(file, paths))),
  }
}

// Where a discussion is printed.
pub type Position = beneath(line: Size) | after_patch | left_out

// A discussion is left out only if it can be nowhere but on lines that are.
pub fn Excerpt.position(self, verdict: Verdict) -> Position {
  if verdict.lines().first_where(line => @shows[line]) is some(first) { return :beneath(first) }
  match verdict {
    :certain(_) | :uncertain(_, false) => :left_out
    :uncertain(_, true) | :general | :not_found => :after_patch
  }
}
