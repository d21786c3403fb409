// Finds the tags in a reply, and decides which of them count. An approval is any tag but Nacked-by.
import unicode
import ./headers { AnsweredHeader, Span }
import ./lists { positions }
import ./mail { Mail }
import ./quoting

pub table Kind        | label: Str {
  reviewed            | "Reviewed-by"
  acked               | "Acked-by"
  tested              | "Tested-by"
  reviewed_and_tested | "Reviewed-and-tested-by"
  nacked              | "Nacked-by"
}

// Why a tag that has no ">" before it still doesn't count. Only the overview has the last two.
pub table Doubt | message: Str {
  indented      | "it's indented, so it may be a quotation"
  other_mail    | "it's below another mail's header, so it may be a quotation"
  in_commit     | "it's beside a Signed-off-by, so it may be part of another commit message"
  copied        | "it and the text beside it are in an earlier mail, so it may be a quotation"
  someone_else  | "it doesn't name its sender"
  other_diff    | "it's below a reply that has a diff of its own"
  in_patch      | "the patch already has it"
  given_already | "it's been given, and the answered mail has it, so it may be a copy"
  partial       | "it may be for part of the series"
  overruled     | "its giver has nacked it"
}

// A line of one of a thread's posts. `name` is all that follows the colon, with any note such as
// "# for xfs".
pub data Tag { post: Size, line: Size, kind: Kind, name: Text, doubt: Doubt? }

pub fn Tag.text(self) -> Text { "{@kind.label}: {@name}" }

pub fn Tag.is_approval(self) -> Bool { @kind != :nacked }

pub fn Tag.counts(self) -> Bool { @doubt is none }

pub fn Tag.counts_in_favor(self) -> Bool { @counts() and @is_approval() }

pub fn Tag.counts_against(self) -> Bool { @counts() and not @is_approval() }

// What the claims mean by a tag that counts in favor.
pub spec fn is_counted_approval(tag: Tag) -> Bool { tag.doubt is none and tag.kind != :nacked }

// What the rest of the thread says about a reply.
pub data Context {
  is_below_other_diff: Bool = false,
  repeats: Set<Size> = Set(),  // the lines with no ">" whose text is in a mail that it answers
  header: AnsweredHeader = AnsweredHeader {},
  patch_message: Frozen<Set<Text>> = Frozen.of(Set<Text>()),  // each line's `line_key`

  // The `copy_key` of each tag that the answered mail has unmarked, and that counts there or above.
  given_already: Frozen<Set<Text>> = Frozen.of(Set<Text>()),
}

// Whether a line is this tag and nothing else, so that no quotation mark of any style is before it.
pub spec fn spells(text: Str, kind: Kind, name: Str) -> Bool {
  colon = kind.label.size
  colon < text.size
    and text.bytes[..colon].equals_no_case_ascii(kind.label)
    and text[colon] == ':'
    and name_in(text[colon + 1..]) == name
}

fn name_in(text: Str) -> Text? {
  if text.is_blank() { none } else { quoting.loosen(text) }
}

fn parse_tag(text: Str) -> (Kind, Text)? {
  claim if result is some((kind, name)) { spells(text, kind, name) }
  claim every kind: Kind {
    every name: Text {
      if spells(text, kind, name) { result == (kind, name) }
    }
  }

  claim if result is not none { text.size > 0 and text[0].is_letter() }

  if not (try text.get(0)).is_letter() { return none }
  (label, some(rest)) = text.cut(':') else return none
  (try Kind.all.first_where(kind => label.equals_no_case_ascii(kind.label)), try name_in(rest))
}

// Whether a line is a tag, however it's indented and whether or not it counts.
pub fn is_tag(text: Str) -> Bool { parse_tag(text.trim_start()) is not none }

// Reads a line of the patch's message, whose tags never count.
pub fn read_carried(patch: Mail, line: Size) -> Tag? {
  (kind, name) = try parse_tag(patch.lines[line].trim_start())
  Tag { post: 0, line, kind, name, doubt: :in_patch }
}

// Tags are compared in three ways, from the strictest to the loosest:
// - `report_key` merges the repeats in a report. It ignores only ASCII case and the width of
//   spaces, so the report lists "Bo<b@x>" and "Bo <b@x>" both, where `--status` lists one.
// - `line_key` is for everything else that asks whether two tags are the same: whether the patch
//   has one already, and all of `--status`.
// - `copy_key` is only for asking whether a tag was copied from the answered mail, whose mail
//   program may have changed it.

pub fn Tag.report_key(self) -> (Kind, Text) { (@kind, @name.lower_ascii()) }

// Equal for lines that differ only in case and spacing.
pub fn line_key(text: Str) -> Text { unicode.name_key(unicode.words(text).join("")) }

pub fn Tag.line_key(self) -> Text { line_key(@text()) }

// Equal for a tag and its copies, in which Outlook may have put a link after the address.
pub fn copy_key(text: Str) -> Text {
  parts = line_key(text).split_text("<mailto:").map(part => "{part}")
  (parts[0] + parts[1..].map(part => part.cut('>').1 else "").join("")).replace(">", "")
}

// A reviewer may give a tag that an earlier reply has too. But if the nearest other text is
// repeated too, the tag came along with it.
fn is_copied(line: Size, other_text: [Size], repeats: Set<Size>) -> Bool {
  below = other_text.partition_point(at => at < line)
  repeats.has(line)
    and [below - 1, below].any(side => other_text.get(side) is some(at) and repeats.has(at))
}

fn is_nack(text: Str) -> Bool { parse_tag(text) is some((:nacked, _)) }

// To an approval, a Nacked-by beside it is text like any other.
fn is_other_text(text: Str) -> Bool {
  not text.is_blank() and text.trim_end() != "--" and parse_tag(text) is none | some((:nacked, _))
}

const sign_off = "signed-off-by:"

fn signer(text: Str) -> Str? {
  if text.lower_ascii().starts_with(sign_off) { text[sign_off.size..] } else { none }
}

// Returns the lines of each paragraph that ends a commit message: one that someone else signed off,
// or that the sender signed off above a diff.
fn commit_trailers(mail: Mail) -> Set<Size> {
  last_hunk = mail.lines.find_last_where(text => text.starts_with("@@ -")) else 0
  var trailers = Set<Size>()
  for paragraph in positions(mail.lines).split_where(at => mail.lines[at].is_blank()) {
    is_signed = paragraph.any(at => {
      signer(mail.lines[at]) is some(name) and (at < last_hunk or not mail.author.is_named_by(name))
    })

    if is_signed { trailers.extend(paragraph) }
  }

  trailers
}

// What a reply's own text says about the tags in it.
data Layout {
  other_mail: Size?,
  trailers: Set<Size>,
  other_text: List<Size>,
  untagged: List<Size>,  // the other text that isn't a Nacked-by
}

fn read_line(mail: Mail, post: Size, line: Size, layout: Layout, context: Context) -> Tag? {
  text = mail.lines[line]
  unindented = text.trim_start()
  if unindented.size < text.size {
    (kind, name) = try parse_tag(unindented)
    return Tag { post, line, kind, name, doubt: :indented }
  }

  (kind, name) = try parse_tag(text)
  other_text = if kind == :nacked { layout.untagged[..] } else { layout.other_text[..] }
  doubt: Doubt? = if layout.other_mail is some(start) and start < line {
    :other_mail
  } else if is_copied(line, other_text, context.repeats) {
    :copied
  } else if layout.trailers.has(line) {
    :in_commit
  } else if not mail.author.is_named_by(name) {
    :someone_else
  } else if context.is_below_other_diff {
    :other_diff
  } else if kind != :nacked and context.patch_message.has(line_key(text)) {
    :in_patch
  } else if context.given_already.has(copy_key(text)) {
    :given_already
  } else {
    none
  }

  Tag { post, line, kind, name, doubt }
}

// Returns where another mail begins, below any header that's excused.
fn other_mail_in(mail: Mail, excused: Span?) -> Size? {
  start = excused?.end else 0
  start + try headers.find_other_mail(mail.lines[start..].map(raw => quoting.parse(raw)))
}

// Whether the tag is a whole line of this mail, names its sender, and is neither below another
// mail's header nor among a commit's trailers. The `excused` header is let off.
pub spec fn is_fresh(mail: Mail, tag: Tag, excused: Span?) -> Bool {
  tag.line < mail.lines.size
    and spells(mail.lines[tag.line], tag.kind, tag.name)
    and mail.author.is_named_by(tag.name)
    and not (other_mail_in(mail, excused) is some(start) and start < tag.line)
    and not commit_trailers(mail).has(tag.line)
}

// Whether the patch came with this tag. Its having a Nacked-by casts no doubt on a reply's.
pub spec fn is_carried(mail: Mail, tag: Tag, patch_message: Set<Text>) -> Bool {
  tag.kind != :nacked and patch_message.has(line_key(mail.lines[tag.line]))
}

spec fn is_doubted_by(context: Context, mail: Mail, tag: Tag) -> Bool {
  context.is_below_other_diff
    or context.repeats.has(tag.line)
    or is_carried(mail, tag, context.patch_message)
    or context.given_already.has(copy_key(mail.lines[tag.line]))
}

// `mail` is that of reply number `post`.
pub fn find(mail: Mail, post: Size, context: Context) -> List<Tag> {
  claim every tag in result { tag.post == post }
  claim every tag in result {
    if tag.doubt is none {
      is_fresh(mail, tag, context.header.excused)
        and not is_carried(mail, tag, context.patch_message)
        and not context.given_already.has(copy_key(mail.lines[tag.line]))
    }
  }

  // A fresh tag counts, unless the rest of the thread casts doubt on it.
  claim every tag: Tag {
    if tag.post == post and tag.doubt is none and is_fresh(mail, tag, context.header.excused) {
      result.has(tag) or is_doubted_by(context, mail, tag)
    }
  }

  // A Nacked-by is never doubted for being one that the patch has already.
  claim every tag in result { not (tag.kind == :nacked and tag.doubt == :in_patch) }

  // A tag that counts has nothing before it on its line: no ">", "|" or indentation.
  claim every tag in result {
    if tag.doubt is none {
      tag.line < mail.lines.size
        and mail.lines[tag.line].size > 0
        and mail.lines[tag.line][0].is_letter()
    }
  }

  other_text = positions(mail.lines)
    .filter(at => is_other_text(mail.lines[at]) and not context.header.lines.has(at))
  layout = Layout {
    other_mail: other_mail_in(mail, context.header.excused),
    trailers: commit_trailers(mail),
    untagged: other_text.filter(at => not is_nack(mail.lines[at])),
    other_text,
  }

  var found = List<Tag>()
  for line in 0..mail.lines.size {
    invariant every tag: Tag {
      if tag.post == post
          and tag.line < line
          and tag.doubt is none
          and is_fresh(mail, tag, context.header.excused) {
        found.has(tag) or is_doubted_by(context, mail, tag)
      }
    }

    if read_line(mail, post, line, layout, context) is some(tag) { found.push(tag) }
  }

  found
}
