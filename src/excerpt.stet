// Decides how much of a patch is shown, given the paths that `--path` names.
import ./file_names
import ./patch { File, Patch, Place }
import ./verdict { Verdict }

spec fn is_in_folder(name: Str, folder: Str) -> Bool {
  folder.size < name.size and name.bytes[..folder.size] == folder.bytes and name[folder.size] == '/'
}

// Whether a name is the path, or is in that folder at any depth.
fn is_within(name: Str, path: Str) -> Bool {
  claim result == (name == path.trim_end_chars("/") or is_in_folder(name, path.trim_end_chars("/")))

  name.strip_prefix(path.trim_end_chars("/")) is some(rest) and rest.get(0) is none | some('/')
}

// With no paths, every file is chosen.
pub fn is_chosen(file: File, paths: [Text]) -> Bool {
  claim result
    == (paths.is_empty() or any path in paths {
      is_within(file.new_name, path)
        or (file.old_name != "/dev/null" and is_within(file.old_name, path))
    })

  paths.is_empty() or paths.any(path => {
    is_within(file_names.name_before(file), path) or is_within(file.new_name, path)
  })
}

const index_rule = "=".repeat(67)

// Whether diff, quilt or svn may have written a line above a file's names.
fn is_opening(line: Str) -> Bool {
  line.starts_with("diff -") or line.starts_with("Index: ") or line == index_rule
}

fn begins_ending(lines: [Text]) -> Bool {
  is_signature = lines[0].trim_end() == "--"
    and lines.get(1)?.get(0) is some(first)
    and first is not ' ' | '+' | '-' | '\\'
  is_signature or lines[0].starts_with("base-commit: ")
}

// Returns where git's closing lines begin. Below a damaged hunk, or a file that has no hunks, their
// places don't tell them from that file's.
fn find_ending(lines: [Text]) -> Size {
  last = lines.find_last_where(line => line.starts_with("@@") or line.starts_with("diff --git "))
  for at in (last else 0)..lines.size {
    if begins_ending(lines[at..]) { return at }
  }

  lines.size
}

spec fn may_own(owner: Size?, place: Place, line: Str) -> Bool {
  match place {
    :unchanged(file, _, _) | :removed(file, _) | :added(file, _) => owner == file
    :header(file) => owner is none or owner == file
    :unnumbered(file) => owner is none or owner == file or is_opening(line)
    :message | :footer => owner is none or is_opening(line)
  }
}

// Returns the file whose diff each line is part of, as a position in `Patch.files`.
fn find_owners(lines: [Text], places: [Place]) -> List<Size?> {
  require places.size == lines.size
  claim result.size == places.size
  claim every at, place in places { may_own(result[at], place, lines[at]) }

  ending = find_ending(lines)
  var owners = List<Size?>(), lost_names = false  // below a "+++" line whose file couldn't be read
  for at, place in places {
    if place is :header(_) { lost_names = false }
    if place is :footer | :unnumbered(_) and lines[at].starts_with("+++ ") { lost_names = true }
    owners.push(match place {
      :unchanged(file, _, _) | :removed(file, _) | :added(file, _) => file
      :header(file) | :unnumbered(file) => if at < ending and not lost_names { file } else { none }
      :message | :footer => none
    })
  }

  var opened: Size? = none  // the file whose headers begin on the line below
  for at, place in reverse places {
    if place is :header(file) {
      opened = file
    } else if opened is not none
        and place is :message | :footer | :unnumbered(_)
        and is_opening(lines[at]) {
      owners[at] = opened
    } else {
      opened = none
    }
  }

  owners
}

// `shows` has an item for each line of the patch's mail.
pub data Excerpt { shows: List<Bool>, files_shown: Size, files_left_out: Size }

// Git writes two diffs for a file that becomes a link.
fn count_distinct(files: [File]) -> Size {
  Set.of(files.map(file => File { ..file, old_name: file_names.name_before(file) })).size
}

spec fn is_in_other_file(place: Place, files: [File], paths: [Text]) -> Bool {
  match place {
    :header(at) | :unnumbered(at) | :unchanged(at, _, _) | :removed(at, _) | :added(at, _) =>
      at < files.size and not is_chosen(files[at], paths)
    :message | :footer => false
  }
}

// `patch` is what `lines` were parsed into.
pub fn Excerpt.of(lines: [Text], patch: Patch, paths: [Text]) -> Excerpt {
  claim result.shows.size == lines.size

  // A line that has a number is shown just if its file is chosen.
  claim every at, place in patch.places {
    if place is :unchanged(file, _, _) | :removed(file, _) | :added(file, _) {
      result.shows[at] == is_chosen(patch.files[file], paths)
    }
  }

  // Any line that's left out is another file's, or is such as diff writes above a file's names.
  claim every at, place in patch.places {
    result.shows[at] or is_opening(lines[at]) or is_in_other_file(place, patch.files, paths)
  }

  // Nothing is left out without a path, or without the report's saying so.
  claim (result.files_left_out == 0) == every file in patch.files { is_chosen(file, paths) }
  claim if paths.is_empty() { result.files_left_out == 0 }
  claim if result.files_left_out == 0 {
    every is_shown in result.shows { is_shown }
  }

  chosen = patch.files.map(file => is_chosen(file, paths))
  Excerpt {
    shows: find_owners(lines, patch.places).map(owner => owner is not some(file) or chosen[file]),
    files_shown: count_distinct(patch.files.filter(file => is_chosen(file, paths))),
    files_left_out: count_distinct(patch.files.filter(file => not is_chosen(file, paths))),
  }
}

// Where a discussion is printed.
pub type Position = beneath(line: Size) | after_patch | left_out

pub fn Excerpt.position(self, verdict: Verdict) -> Position {
  require every line in verdict.lines() { line < @shows.size }

  // A discussion is left out just if it can be nowhere but on lines that are.
  claim (result == :left_out)
    == (verdict is :certain(_) | :uncertain(_, false)
      and every line in verdict.lines() { not @shows[line] })

  // If it may be on a line that's shown, it's beneath one of those.
  claim (result is :beneath(_)) == any line in verdict.lines() { @shows[line] }
  claim if result is :beneath(line) { verdict.lines().has(line) and @shows[line] }

  if verdict.lines().first_where(line => @shows[line]) is some(first) { return :beneath(first) }
  match verdict {
    :certain(_) | :uncertain(_, false) => :left_out
    :uncertain(_, true) | :general | :not_found => :after_patch
  }
}
