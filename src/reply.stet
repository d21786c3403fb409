// Divides a reply into the runs of lines that it quotes, and the comments between them. Lines are
// named by their positions in the mail.
import ./framing { Framing }
import ./quoting { Line }

// The author's words between two quotations. `anchor` is the last quoted line above them.
pub data Passage { lines: List<Size>, anchor: Size? }

// A run is quoted lines of one depth, with no comment or marked cut between them. It has no blanks.
pub data Reply { runs: List<List<Size>> = [], passages: List<Passage> = [] }

const cut_marks: List<Text> = ["...", "....", "..", "…", "snip", "snipped", "cut", "trimmed"]
const brackets = ascii_set("[]<>()-* ")

// Such as "[...]" or "<snip>".
fn is_cut_mark(line: Line) -> Bool {
  is_from_patch =
    line.depth > 0 and line.text.get(0) is some(' ' | '-') and not line.text.ends_with("-")
  not is_from_patch and cut_marks.has(line.text.trim().trim_chars(brackets).lower_ascii())
}

const writing_verbs: List<Text> = [
  "wrote", "writes", "schrieb", "écrit", "escribió", "scritto", "napisał", "пишет", "写道",
]

fn has_digit(text: Str) -> Bool { text.bytes.any(byte => byte.is_digit()) }

// Such as "On Tue, Jan 5, 2027, Ann wrote:".
fn is_attribution(text: Str) -> Bool {
  (text.ends_with(":") or text.ends_with("："))
    and writing_verbs.any(verb => text.contains(verb))
    and (has_digit(text) or text.has('@') or text.words().count() <= 3)
}

fn begins_attribution(text: Str) -> Bool {
  ["On ", "Am ", "Le "].any(word => text.starts_with(word)) and has_digit(text)
}

fn remove_attribution(lines: [Line], edit own: List<Size>) {
  last = own.find_where(at => is_attribution(lines[at].text)) else return
  is_wrapped = last > 0
    and begins_attribution(lines[own[last - 1]].text)
    and not begins_attribution(lines[own[last]].text)
  own.remove_range(if is_wrapped { last - 1 } else { last }, last + 1)
}

// Keeps the author's lines as a passage, unless they say nothing.
fn Reply.add_passage(edit self, lines: [Line], take own: List<Size>) {
  anchor = @runs.last()?.last()
  if anchor is none { remove_attribution(lines, edit own) }
  first = own.find_where(at => not lines[at].is_blank()) else return
  last =
    own.find_last_where(at => not lines[at].is_blank() and not is_cut_mark(lines[at])) else return
  @passages.push(Passage { lines: own[first..=last], anchor })
}

pub fn parse(lines: [Line], frame: Framing) -> Reply {
  var reply = Reply {}, own = List<Size>()
  var run_depth: Size? = none  // none if the next quoted line begins a run
  for at, line in lines {
    if line.depth == 0 {
      if not frame.has(at) { own.push(at) }
      run_depth = none
    } else if is_cut_mark(line) {
      run_depth = none
    } else if not line.is_blank() {
      reply.add_passage(lines, replace(edit own, []))
      if run_depth != line.depth { reply.runs.push([]) }
      reply.runs[reply.runs.size - 1].push(at)
      run_depth = line.depth
    }
  }

  reply.add_passage(lines, own)
  reply
}
