// Divides a reply into the runs of lines that it quotes, and the comments between them. Lines are
// named by their positions in the mail.
import ./framing { Framing }
import ./quoting { Line }

// The author's words between two quotations. `anchor` is the last quoted line above them.
pub data Passage { lines: List<Size>, anchor: Size? }

// A run is quoted lines of one depth, with no comment or marked cut between them. It has no blanks.
pub data Reply { runs: List<List<Size>> = [], passages: List<Passage> = [] }

// Returns the quoted lines above each passage, and then those below the last one.
pub fn Reply.quotations(self) -> List<List<Size>> {
  var between = List.filled(@passages.size + 1, List<Size>())
  for run in @runs {
    between[@passages.partition_point(passage => passage.lines[0] < run[0])].extend(run)
  }

  between
}

const cut_marks: List<Text> = ["...", "....", "..", "…", "snip"]
const cut_words: List<Text> = ["snipped", "cut", "trimmed"]
const brackets = ascii_set("[]<>()-* ")

// Such as "[...]" or "<snip>". With nothing after it, a word such as "Trimmed" is a short answer.
pub fn is_cut_mark(line: Line) -> Bool {
  is_from_patch =
    line.depth > 0 and line.text.get(0) is some(' ' | '-') and not line.text.ends_with("-")
  text = line.text.trim().lower_ascii()
  inside = text.trim_chars(brackets)
  not is_from_patch
    and (cut_marks.has(inside) or (cut_words.has(inside) and not text.ends_with(inside)))
}

// Keeps the author's lines as a passage, unless they say nothing.
fn Reply.add_passage(edit self, lines: [Line], own: [Size]) {
  anchor = @runs.last()?.last()
  first = own.find_where(at => not lines[at].is_blank()) else return
  last =
    own.find_last_where(at => not lines[at].is_blank() and not is_cut_mark(lines[at])) else return
  @passages.push(Passage { lines: own[first..=last], anchor })
}

spec fn says_something(line: Line) -> Bool { not line.is_blank() and not is_cut_mark(line) }

// Whether `anchor` is the last quoted line above line `at`, or none if there isn't one.
spec fn is_anchor(lines: [Line], anchor: Size?, at: Int) -> Bool {
  0 <= at <= lines.size
    and (if anchor is some(quoted) {
      quoted < at and lines[quoted].depth > 0 and says_something(lines[quoted])
    })
    and every between in (anchor else -1) + 1..at {
      lines[between].depth == 0 or not says_something(lines[between])
    }
}

pub fn parse(lines: [Line], frame: Framing) -> Reply {
  // Each line of the author's words is in a passage.
  claim every at, line in lines {
    if line.depth == 0 and says_something(line) and not frame.has(at) {
      any passage in result.passages { passage.lines.has(at) }
    }
  }

  // A passage has no quoted words, and is on the last quoted line above it.
  claim every passage in result.passages {
    every at in passage.lines {
      at < lines.size and lines[at].depth == 0 and is_anchor(lines, passage.anchor, at)
    }
  }

  var reply = Reply {}, own = List<Size>()
  var run_depth: Size? = none  // none if the next quoted line begins a run
  for at, line in lines {
    invariant every above in 0..at {
      if lines[above].depth == 0 and says_something(lines[above]) and not frame.has(above) {
        own.has(above) or any passage in reply.passages { passage.lines.has(above) }
      }
    }

    invariant is_anchor(lines, reply.runs.last()?.last(), at)
    invariant every above in own {
      above < at and lines[above].depth == 0 and is_anchor(lines, reply.runs.last()?.last(), above)
    }

    if line.depth == 0 {
      if frame.has(at) { continue }
      own.push(at)
      run_depth = none
    } else if is_cut_mark(line) {
      run_depth = none
    } else if not line.is_blank() {
      reply.add_passage(lines, replace(edit own, []))
      if run_depth != line.depth { reply.runs.push([]) }
      reply.runs[reply.runs.size - 1].push(at)
      run_depth = line.depth
    }
  }

  reply.add_passage(lines, own)
  reply
}
