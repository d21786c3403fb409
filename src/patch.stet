// Works out which file and line each line of an emailed patch stands for.
import ./file_names

// A file's names before and after the patch. A deleted file has its old name for both.
pub data File { old_name: Text, new_name: Text }

// `file` is a position in `Patch.files`.
pub type Place =
  | message  // the commit message and the summary of changes
  | header(file: Size)
  | unnumbered(file: Size)  // in a hunk that doesn't have the lines that it says it has
  | unchanged(file: Size, old_line: Int, new_line: Int)
  | removed(file: Size, old_line: Int)
  | added(file: Size, new_line: Int)
  | footer  // after a file's hunks, such as git's version

// There's a place for each line of the mail.
pub data Patch { files: List<File> = [], places: List<Place> = [] }

type Change = unchanged | removed | added | remark

// One side of a hunk's header, such as the 10,7 of "@@ -10,7 +10,8 @@".
data Span { start: u32, count: u32 }

fn parse_number(digits: Str) -> u32? { u32.of(try digits.parse_digits(10)) }

fn parse_span(text: Str) -> Span? {
  (start, count) = text.cut(',')
  Span { start: try parse_number(start), count: try parse_number(count else "1") }
}

fn parse_hunk_header(line: Str) -> (Span, Span)? {
  ["@@", before, after, "@@", ..] = line.words_n(5) else return none
  (try parse_span(try before.strip_prefix("-")), try parse_span(try after.strip_prefix("+")))
}

// Mail programs strip the space from an unchanged blank line. A remark is "\ No newline at end…".
fn change_of(line: Str) -> Change? {
  match line.get(0) else ' ' {
    ' ' => :unchanged
    '-' => :removed
    '+' => :added
    '\\' => :remark
    else => none
  }
}

// Returns how many of the lines are the hunk's, or none if they don't add up to its header's
// counts. Only the counts can tell a removed "-- x" from the "--- x" that begins another file.
fn hunk_size(lines: [Text], before: Span, after: Span) -> Size? {
  claim if result is some(size) { size <= lines.size and adds_up(lines[..size], before, after) }

  var old_left = Int(before.count), new_left = Int(after.count), size: Size = 0
  while old_left > 0 or new_left > 0 {
    change = try change_of(try lines.get(size))
    if change is :unchanged | :removed { old_left -= 1 }
    if change is :unchanged | :added { new_left -= 1 }
    if old_left < 0 or new_left < 0 { return none }
    size += 1
  }

  if lines.get(size) is some(next) and change_of(next) == :remark { size + 1 } else { size }
}

spec fn is_in_old_file(line: Str) -> Bool { line.size == 0 or line[0] == ' ' or line[0] == '-' }
spec fn is_in_new_file(line: Str) -> Bool { line.size == 0 or line[0] == ' ' or line[0] == '+' }

spec fn is_hunk_line(line: Str) -> Bool {
  is_in_old_file(line) or is_in_new_file(line) or line[0] == '\\'
}

spec fn adds_up(body: [Text], before: Span, after: Span) -> Bool {
  every line in body { is_hunk_line(line) }
    and body.count(line => is_in_old_file(line)) == before.count
    and body.count(line => is_in_new_file(line)) == after.count
}

// Whether `place` is right for a line that has these numbers in the old file and the new one.
spec fn is_numbered(place: Place, line: Str, file: Int, old_line: Int, new_line: Int) -> Bool {
  if is_in_old_file(line) and is_in_new_file(line) {
    place is :unchanged(f, o, n) and f == file and o == old_line and n == new_line
  } else if is_in_old_file(line) {
    place is :removed(f, o) and f == file and o == old_line
  } else if is_in_new_file(line) {
    place is :added(f, n) and f == file and n == new_line
  } else {
    place is :header(f) and f == file
  }
}

fn number_hunk(lines: [Text], file: Size, old_start: u32, new_start: u32) -> List<Place> {
  // A removed line's number counts the old file's lines above it, and an added line's the new
  // one's.
  claim result.size == lines.size
  claim every at in 0..lines.size {
    is_numbered(
      result[at],
      lines[at],
      file,
      old_start + lines[..at].count(line => is_in_old_file(line)),
      new_start + lines[..at].count(line => is_in_new_file(line)),
    )
  }

  var places = List<Place>(), old_line = Int(old_start), new_line = Int(new_start)
  for line in lines {
    change = change_of(line)
    places.push(match change {
      some(:unchanged) => :unchanged(file, old_line, new_line)
      some(:removed) => :removed(file, old_line)
      some(:added) => :added(file, new_line)
      some(:remark) | none => :header(file)
    })

    if change is some(:unchanged | :removed) { old_line += 1 }
    if change is some(:unchanged | :added) { new_line += 1 }
  }

  places
}

// Whether the lines after a hunk show that it has more than its header says. Two dashes may begin a
// signature or another file, and an empty line may come before anything.
fn overruns(below: [Text]) -> Bool {
  next = below.first_where(line => line != " ") else return false
  change_of(next) is some(:unchanged | :removed | :added)
    and not next.trim().is_empty()
    and not next.starts_with("--")
}

// Whether a hunk only adds up because the "-- " above git's version passes for a removed line.
fn takes_signature(hunk: [Text], below: [Text]) -> Bool {
  hunk.last()?.trim_end() == "--" and below.first()?.get(0) is some('0'..='9')
}

// Whether line `at` is in the hunk that `header` begins, and `place` has the numbers that it gives.
spec fn is_numbered_from(lines: [Text], header: Int, at: Int, place: Place, file: Int) -> Bool {
  0 <= header < at < lines.size
    and every between in header + 1..at { is_hunk_line(lines[between]) }
    and parse_hunk_header(lines[header]) is some((before, after))
    and is_numbered(
      place,
      lines[at],
      file,
      before.start + lines[header + 1..at].count(line => is_in_old_file(line)),
      after.start + lines[header + 1..at].count(line => is_in_new_file(line)),
    )
}

// Returns the places of a hunk's header and its lines, or none if it's damaged.
fn read_hunk(lines: [Text], header: Size, file: Size) -> List<Place>? {
  require header < lines.size
  claim if result is some(hunk) {
    1 <= hunk.size <= lines.size - header
      and hunk[0] == :header(file)
      and parse_hunk_header(lines[header]) is some((old_span, new_span))
      and adds_up(lines[header + 1..header + hunk.size], old_span, new_span)
      and every at in header + 1..header + hunk.size {
        is_hunk_line(lines[at]) and is_numbered_from(lines, header, at, hunk[at - header], file)
      }
  }

  (before, after) = try parse_hunk_header(lines[header])
  end = header + 1 + try hunk_size(lines[header + 1..], before, after)
  if overruns(lines[end..]) or takes_signature(lines[header..end], lines[end..]) { return none }
  var places: List<Place> = [:header(file)]
  places.append(number_hunk(lines[header + 1..end], file, before.start, after.start))
  places
}

// Reads the "---" and "+++" lines, if `lines` begins with them.
fn read_names(lines: [Text]) -> File? {
  [minus, plus, hunk, ..] = lines else return none
  if not hunk.starts_with("@@") { return none }
  file_names.from_markers(try minus.strip_prefix("--- "), try plus.strip_prefix("+++ "))
}

// The file of a line that has a number.
spec fn numbered_file(place: Place) -> Size? {
  match place {
    :unchanged(file, _, _) | :removed(file, _) | :added(file, _) => file
    :message | :header(_) | :unnumbered(_) | :footer => none
  }
}

fn names_at(lines: [Text], at: Size) -> File? {
  names = lines[at].strip_prefix("diff --git ") else return read_names(lines[at..])
  file_names.from_git_header(names)
}

// Whether `header` names this file, and nothing names another before line `at`. A removed "-- x"
// only looks as if it does.
spec fn is_named_from(lines: [Text], places: [Place], header: Int, at: Int, file: File) -> Bool {
  0 <= header < at <= places.size <= lines.size
    and names_at(lines, header) == file
    and every between in header + 1..at {
      names_at(lines, between) is none or places[between] is :removed(_, _)
    }
}

// Whether all of the hunk that begins at `header` has its places.
spec fn has_whole_hunk(lines: [Text], places: [Place], header: Int) -> Bool {
  0 <= header < places.size <= lines.size
    and places[header] is :header(file)
    and read_hunk(lines, header, file) is some(hunk)
    and header + hunk.size <= places.size
    and places[header..header + hunk.size] == hunk
}

pub fn parse(lines: [Text]) -> Patch {
  claim result.places.size == lines.size

  // Every number is counted from the header of its own hunk.
  claim every at, place in result.places {
    if numbered_file(place) is some(file) {
      any header in 0..at { is_numbered_from(lines, header, at, place, file) }
    }
  }

  // And its file is the nearest one that's named above it.
  claim every at, place in result.places {
    if numbered_file(place) is some(file) {
      file < result.files.size and any header in 0..at {
        is_named_from(lines, result.places, header, at, result.files[file])
      }
    }
  }

  // No hunk below a file's name is passed over: it's numbered in full, or marked as damaged.
  claim every at, place in result.places {
    if place == :message {
      every above in 0..=at { names_at(lines, above) is none }
    }
  }

  claim every header, place in result.places {
    if lines[header].starts_with("@@") and place is not :message | :unnumbered(_) {
      has_whole_hunk(lines, result.places, header)
    }
  }

  var files = List<File>(), places = List<Place>()
  var ordinary = Place.message  // the place of a line that begins nothing
  var awaits_names = false      // between a "diff --git" line and its "---" line
  var lost_names = false        // below a "+++" line whose file couldn't be read
  spec var named_at = 0
  while places.size < lines.size {
    invariant places.size <= lines.size and numbered_file(ordinary) is none
    invariant every at, place in places {
      if numbered_file(place) is some(file) {
        any header in 0..at { is_numbered_from(lines, header, at, place, file) }
      }
    }

    invariant (ordinary == :message) == files.is_empty()
    invariant if files.is_empty() {
      every above in 0..places.size { names_at(lines, above) is none }
    }

    invariant every header, place in places {
      if lines[header].starts_with("@@") and place is not :message | :unnumbered(_) {
        has_whole_hunk(lines, places, header)
      }
    }

    // The last file's names can be replaced only while it has no numbered line.
    invariant if files.last() is some(last) {
      is_named_from(lines, places, named_at, places.size, last)
    }

    invariant every at, place in places {
      if numbered_file(place) is some(file) {
        file < files.size - (if awaits_names { 1 } else { 0 })
          and any header in 0..at { is_named_from(lines, places, header, at, files[file]) }
      }
    }

    rest = lines[places.size..]
    if rest[0].strip_prefix("diff --git ") is some(names) {
      spec named_at = places.size
      ordinary = :header(files.size)
      files.push(file_names.from_git_header(names))
      places.push(ordinary)
      awaits_names = true
      lost_names = false
    } else if read_names(rest) is some(file) {
      spec named_at = places.size
      if awaits_names { _ = files.pop() }
      ordinary = :header(files.size)
      files.push(file)
      places.grow_by(2, ordinary)
      awaits_names = false
      lost_names = false
    } else if rest[0].starts_with("@@") and Size.of(files.size - 1) is some(file) {
      hunk = if lost_names { none } else { read_hunk(lines, places.size, file) }
      ordinary = if hunk is none { :unnumbered(file) } else { :footer }
      places.append(hunk else [ordinary])
      awaits_names = false
    } else {
      is_signature = rest[0].trim_end() == "--" and ordinary is :header(_)
      if rest[0].starts_with("+++") and not awaits_names { lost_names = true }
      if is_signature { ordinary = :footer }
      places.push(ordinary)
    }
  }

  Patch { files, places }
}

pub fn Patch.is_damaged(self) -> Bool { @places.any(place => place is :unnumbered(_)) }

// Says where a line of the mail is, as in "fs/inode.c, old line 12 (removed)".
pub fn Patch.describe(self, line: Size) -> Text {
  claim if @places[line] is :removed(file, number) {
    result == "{@files[file].old_name}, old line {number} (removed)"
  }

  claim if @places[line] is :added(file, number) {
    result == "{@files[file].new_name}, new line {number} (added)"
  }

  match @places[line] {
    :message => "the message, line {line + 1}"
    :header(file) => "{@files[file].new_name}, a header"
    :unnumbered(file) => "{@files[file].new_name}, a damaged hunk"
    :unchanged(file, old_line, new_line) =>
      "{@files[file].new_name}, new line {new_line} (unchanged, old line {old_line})"
    :removed(file, old_line) => "{@files[file].old_name}, old line {old_line} (removed)"
    :added(file, new_line) => "{@files[file].new_name}, new line {new_line} (added)"
    :footer => "the text after the changes"
  }
}
