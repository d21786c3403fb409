// Draws a patch and a thread about it, and remembers what each line and comment really is. It uses
// none of the program's code.
import random { Rng }

// `place` is none for a line that isn't code.
pub data Row { text: Text, numbers: Text = "", place: Text? = none }

pub type Target = row(Size) | comment(Size) | whole_patch

// `is_untrimmed` if nothing was cut from its mail's quotation, or from those that it came through.
pub data Comment { author: Text, target: Target, lines: List<Text>, is_untrimmed: Bool }

// `target` is what a comment below the line would be on. No comment is drawn where it's none.
pub data Line { text: Text, target: Target? = none }

data Mail {
  author: Text,
  parent: Size? = none,
  lines: List<Line> = [],
  is_untrimmed: Bool = true,
  can_approve: Bool = true,
}

pub type Thread {
  pub readonly rows: List<Row>,
  pub readonly comments: List<Comment> = [],
  pub readonly approvals: List<Text> = [],
  pub readonly doubted: List<Text> = [],
  has_repeats: Bool,
  mails: List<Mail>,
}

fn pick(edit rng: Rng, choices: [Text]) -> Text { choices[rng.below(choices.size)] }

fn draw_hunk(edit rng: Rng, file: Int, hunk: Int, has_repeats: Bool) -> List<Row> {
  (old_start, new_start) = (100 * hunk + 1 + rng.below(90), 100 * hunk + 1 + rng.below(90))
  var rows = List<Row>(), old_line = old_start, new_line = new_start
  for at in 0..1 + rng.below(6) {
    code = if has_repeats {
      pick(edit rng, ["\tx;", "\t\tx;", "}"])
    } else {
      "\tf{file}{hunk}{at};"
    }

    sign = pick(edit rng, ["-", "+", " "])
    (numbers, place) = match sign {
      "-" => ("{old_line}", "old{file}.c, old line {old_line} (removed)")
      "+" => ("{new_line}", "new{file}.c, new line {new_line} (added)")
      else => (
        "{old_line} {new_line}",
        "new{file}.c, new line {new_line} (unchanged, old line {old_line})",
      )
    }

    rows.push(Row { text: sign + code, numbers, place })
    if sign != "+" { old_line += 1 }
    if sign != "-" { new_line += 1 }
  }

  header = "@@ -{old_start},{old_line - old_start} +{new_start},{new_line - new_start} @@"
  rows.insert(0, Row { text: header })
  rows
}

fn draw_patch(edit rng: Rng, has_repeats: Bool) -> List<Row> {
  var rows: List<Row> = [
    Row { text: "Mend it." },
    Row { text: "Acked-by: Bo" },
    Row { text: "---" },
  ]
  for file in 0..1 + rng.below(3) {
    if rng.below(2) == 0 {
      rows.push(Row { text: "diff --git a/old{file}.c b/new{file}.c" })
    }

    rows.append([Row { text: "--- a/old{file}.c" }, Row { text: "+++ b/new{file}.c" }])
    for hunk in 0..1 + rng.below(2) { rows.append(draw_hunk(edit rng, file, hunk, has_repeats)) }
  }

  rows
}

// Each of these has been, or could be, taken for something other than a comment.
const endings: List<Text> = [
  "",
  "--\nBUG: oops at flush_journal\nPlease fix.",
  "As Dave wrote:",
  "\nHere is the test for 4k blocks that I wrote:",
  "...\nand so on",
  "Trimmed",
  "{"_".repeat(47)}\nIt leaks.",
  "    x;\n}",
  "Bo> Reviewed-by: Bo",
]

fn Thread.add_comment(edit self, edit rng: Rng, edit mail: Mail, target: Target) {
  number = @comments.size
  var lines: List<Text> = ["Point {number}."]
  if rng.below(2) == 0 { lines.push("More on {number}.") }
  for text in lines { mail.lines.push(Line { text, target: :comment(number) }) }

  var ending = pick(edit rng, endings)
  if rng.below(12) == 0 and mail.can_approve {
    ending = "{pick(edit rng, ["Reviewed-by", "Acked-by", "Tested-by"])}: {mail.author}"
    is_in_patch = @rows.any(row => row.text == ending)
    if is_in_patch { @doubted.push_unique(ending) } else { @approvals.push_unique(ending) }
  }

  // Above an attribution, a marked line would be the first quotation.
  if ending.is_empty() and target != :whole_patch and rng.below(2) == 0 {
    lines.push(">= {number}.")
    mail.lines.push(Line { text: ">= {number}.", target: :comment(number) })
  }

  for text in ending.lines() {
    lines.push(text)
    mail.lines.push(Line { text })
  }

  @comments.push(Comment { author: mail.author, target, lines, is_untrimmed: mail.is_untrimmed })
}

// Each reply has its own way of quoting, and cuts its own share of its parent.
fn Thread.add_reply(edit self, edit rng: Rng, parent: Size) {
  quoted = copy @mails[parent]
  cut_quarters = rng.below(4)
  (packs_marks, loses_tabs) = (rng.below(2) == 0, rng.below(3) == 0)

  // README.md says why an unmarked cut between repeated lines can mislead.
  marks_cuts = @has_repeats or rng.below(2) == 0
  var mail = Mail {
    author: pick(edit rng, ["Ann", "Bo", "Cy", "Di"]),
    parent,
    is_untrimmed: quoted.is_untrimmed and cut_quarters == 0,
  }

  if parent == 0 and rng.below(3) == 0 { @add_comment(edit rng, edit mail, :whole_patch) }
  var needs_attribution = rng.below(2) == 0
  for line in quoted.lines {
    if rng.below(4) < cut_quarters {
      if marks_cuts and mail.lines.last()?.text.starts_with(">") == true {
        mail.lines.push(Line { text: "[...]" })
      }

      continue
    }

    if replace(edit needs_attribution, false) {
      outlook = "From: {quoted.author}\nSent: Tuesday\n\n"
      marked = "> -----Original Message-----\n> From: {quoted.author}\n> Sent: Monday\n>"
      for text in pick(edit rng, ["On 5 Jan, {quoted.author} wrote:", outlook, marked]).lines() {
        mail.lines.push(Line { text })

        // NOTES.md says when a tag below a header counts. A line with no target may be one that
        // the parent has with a mark too, as it would be in a copy.
        if text == "Sent: Tuesday" {
          mail.can_approve = mail.author != quoted.author and line.target is not none
        }
      }
    }

    mark = if packs_marks and line.text.starts_with(">") { ">" } else { "> " }
    text = line.text.replace("\t", if loses_tabs { " " } else { "\t" })
    mail.lines.push(Line { ..line, text: mark + text })
    if line.target is some(target) and rng.below(if target is :row(_) { 8 } else { 2 }) == 0 {
      if rng.below(2) == 0 { mail.lines.push(Line { text: "" }) }
      @add_comment(edit rng, edit mail, target)
    }
  }

  if rng.below(3) == 0 {
    mail.lines.append([Line { text: "-- " }, Line { text: mail.author }])
  }

  @mails.push(mail)
}

// With repeats, most of the patch's lines are alike. Without, no two are.
pub fn thread(edit rng: Rng, has_repeats: Bool) -> Thread {
  rows = draw_patch(edit rng, has_repeats)
  lines = List.filled_by(rows.size, at => Line {
    text: rows[at].text,
    target: if rows[at].place is none { none } else { :row(at) },
  })

  var drawn = Thread { rows, has_repeats, mails: [Mail { author: "Ann", lines }] }
  for newest in 0..1 + rng.below(7) {
    drawn.add_reply(edit rng, if rng.below(3) == 0 { rng.below(newest + 1) } else { newest })
  }

  drawn
}

// The mails are in any order.
pub fn Thread.mbox(self, edit rng: Rng) -> Text {
  var texts = List<Text>()
  for at, mail in @mails {
    var text = "From mboxrd@z Thu Jan  1 00:00:00 1970\nMessage-ID: <{at}>\n"
    text.add("From: {mail.author} <{mail.author}@example.org>\n")
    text.add("Date: Tue, 5 Jan 2027 10:0{at}:00 +0000\n")
    text.add(match mail.parent {
      some(parent) => "In-Reply-To: <{parent}>\nSubject: Re: [PATCH] x\n\n"
      none => "Subject: [PATCH] x\n\n"
    })

    for line in mail.lines { text.add("{line.text}\n") }
    texts.push(text)
  }

  rng.shuffle(edit texts)
  texts.join("\n")
}
