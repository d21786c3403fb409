import ./review { Review }
import ./samples { patch_text, thread_of }

// What a reviewer's mail has below one line of the patch, or at its end. N stands for that line.
table Addition | text: Str                                | is_comment: Bool {
  nothing      | ""                                       | false
  comparison   | "\n>= N here."                           | true
  spaced       | "\n\n>> This leaks N.\n"                 | true
  escaped      | "\n>From N on, it leaks."                | true
  indented     | "\n  >= N."                              | true
  long         | "\n> One N,\n> two N,\n>\n> three N."    | true
  tag          | "\n> Acked-by: Bo # N"                   | true
  at_the_end   | "   <-- leaks N"                         | true
  cut          | "\n> [...]"                              | false
  attribution  | "\n> On 5 Jan, at 9:00,\n> Ann wrote:"   | false
  header       | "\n> From: Di\n> Sent: Monday\n> To: fs" | false
  signature    | "\n> RULE\n> Ann\n> Acme Labs"           | false
  footer       | "\n> RULE\n> fs mailing list\n> fs@example.org" | false
}

type Style = quoting | copying

fn Style.header(self, answered: Str) -> Text {
  if self == :copying { "From: {answered}\nSent: Tuesday\n\n" } else { "" }
}

fn Style.carry(self, line: Str) -> Text {
  if self == :quoting { "> {line}" } else { "{line}" }
}

test "each marked line that a reviewer types is a comment on its line, and can be answered" (
  additions: [Addition; 23],
  style: Style,
  answer_style: Style,
  approves: Bool,
) {
  var text = style.header("Ann"), typed = List<(Size, List<Text>)>()
  for row, line in patch_text.lines()[..additions.size] {
    // With no mark, words at the end of a line are an ordinary comment. And a comment below a blank
    // line is on the line above that.
    is_skipped = line.is_empty() or (style == :copying and additions[row] == :at_the_end)
    addition = if is_skipped { Addition.nothing } else { additions[row] }
    lines = (
      style.carry(line) + addition.text.replace("N", "{row}").replace("RULE", "_".repeat(47))
    ).lines().map(each => "{each}")
    text.add("{lines.join("\n")}\n")
    own = lines[if addition == :at_the_end { 0 } else { min(1, lines.size) }..]
    if addition.is_comment {
      typed.push((row, own.filter(each => each != "" and each != ">")))
    }
  }

  if approves { text.add("\nTested-by: Bo\n") }
  var answer = answer_style.header("Bo")
  for line in text.lines() {
    answer.add("{answer_style.carry(line)}\n")
    if typed.any(((_, own)) => own.last() == line) { answer.add("Will fix.\n") }
  }

  review = Review.of(thread_of([("Bo", 0, text), ("Ann", 1, answer)]))
  (comments, answers) = (
    review.comments.filter(each => each.post == 1 and not each.is_only_approval),
    review.comments.filter(each => each.post == 2),
  )
  expect comments.map(each => each.text) == typed.map(((_, own)) => own)
  for at, (row, _) in typed {
    expect comments[at].sites.has(:line(row))
    expect answers[at].text == ["Will fix."] and answers[at].answers == at
  }

  expect answers.size == typed.size and review.tags.all(given => given.approval.kind == :tested)
}
