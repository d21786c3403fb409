// Divides a reply into the runs of lines that it quotes, and the comments between them. Lines are
// named by their positions in the mail.
import ./framing { Framing }
import ./quoting { Line }

// The author's words between two quotations. `anchor` is the last quoted line above them.
pub data Passage { lines: List<Size>, anchor: Size? }

// A run is quoted lines of one depth, with no comment or marked cut between them. It has no blanks.
pub data Reply { runs: List<List<Size>> = [], passages: List<Passage> = [] }

pub fn Reply.run_below(self, passage: Passage) -> [Size] {
  @runs.get(@runs.partition_point(run => run[0] < passage.lines[0])) else []
}

const cut_marks: List<Text> = ["...", "....", "..", "…", "snip"]
const cut_words: List<Text> = ["snipped", "cut", "trimmed"]
const brackets = ascii_set("[]<>()-* ")

// Such as "[...]" or "<snip>". With nothing after it, a word such as "Trimmed" is a short answer.
fn is_cut_mark(line: Line) -> Bool {
  is_from_patch =
    line.depth > 0 and line.text.get(0) is some(' ' | '-') and not line.text.ends_with("-")
  text = line.text.trim().lower_ascii()
  inside = text.trim_chars(brackets)
  not is_from_patch
    and (cut_marks.has(inside) or (cut_words.has(inside) and not text.ends_with(inside)))
}

// Keeps the author's lines as a passage, unless they say nothing.
fn Reply.add_passage(edit self, lines: [Line], own: [Size]) {
  anchor = @runs.last()?.last()
  first = own.find_where(at => not lines[at].is_blank()) else return
  last =
    own.find_last_where(at => not lines[at].is_blank() and not is_cut_mark(lines[at])) else return
  @passages.push(Passage { lines: own[first..=last], anchor })
}

pub fn parse(lines: [Line], frame: Framing) -> Reply {
  var reply = Reply {}, own = List<Size>()
  var run_depth: Size? = none  // none if the next quoted line begins a run
  for at, line in lines {
    if line.depth == 0 {
      if not frame.has(at) { own.push(at) }
      run_depth = none
    } else if is_cut_mark(line) {
      run_depth = none
    } else if not line.is_blank() {
      reply.add_passage(lines, replace(edit own, []))
      if run_depth != line.depth { reply.runs.push([]) }
      reply.runs[reply.runs.size - 1].push(at)
      run_depth = line.depth
    }
  }

  reply.add_passage(lines, own)
  reply
}
