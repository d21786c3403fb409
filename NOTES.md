# Notes

## Rules that must always hold
1. A comment on a removed line has the old file's name and line number, and one on an added line
   has the new file's.
2. A comment that could be on several lines is shown as uncertain, with all of them. It's never
   pinned to one by a guess.
3. A repeated line is settled whenever the order of the quotations leaves it only one place.
4. A quoted or copied approval, or one below another diff, never counts as a fresh one. A tag that's
   in doubt is listed with its reason.
5. An answer is shown beneath the comment that it answers, under its own author's name.
6. No comment is lost: each is printed once and in full, even if its quotation can't be found, and a
   mail that is left out is reported. Only `--status` leaves out closed discussions, and only
   `--path` those that can be nowhere but on other files, or are on a patch that gets no report.
7. Nobody is shown as writing what they only copied under the answered mail's Outlook header. If
   that header is marked, it changes none of a reply's comments, places or approvals.
8. A patch is never APPROVED while it has a standing Nacked-by or an open comment, or by a quoted,
   copied or carried tag.
9. A cover letter's approval never passes to another series or version, or to a patch sent after it.
10. `--path` never changes the approvals in a patch's report.

## Other rules
These are the ones that neither SPEC.md nor README.md gives. A marked line is one that begins with
">".

Placing comments:
- A comment is on the last quoted line above it that isn't blank, even if a "[...]" comes between.
- A comment on an unchanged line gets both numbers. One on the commit message or a header stays
  beneath that. One above all quotations, or below the diff's end, is on the patch as a whole.
- Lines that are quoted together are taken to be together in the patch, if it has them so somewhere
  that fits the order. If a reply's quotations can't be in the patch's order, order counts only
  among such lines, so rule 3 doesn't settle repeats between that reply's comments.
- "> x" is taken for "x" before " x". So with a mail program that adds no space, an unchanged line
  that the commit message has too is placed in the message.
- Indentation tells lines apart only if the reply kept it on every line that it quotes.
- Quoted lines of which the patch has less than half are taken to be other code, and aren't found.
- A wrapped line is rejoined. But unmarked words are joined to a quoted line that's whole without
  them only if the line that they make had at least 60 columns.
- Part of a line is found if it's whole words, and at least 8 bytes. It counts in the order if it
  fits there, and two parts in a row may be of one line.
- A hunk whose lines don't add up to its header, or whose file's names can't be read, gets no
  numbers, and is reported. Extra lines that are all blank, or begin with "--", aren't noticed.
- A reply with no quotation answers its parent's comment, if each of the two has only one. An answer
  below a quoted signature answers the comment just above that signature.

Printing:
- Patches, comments and approvals are shown oldest first.
- An uncertain discussion is printed under the first of its lines that's shown, and the others point
  to it. If `--path` shows none, but it may be on something other than a line, it's under "Other
  comments".
- Answers are indented to 8 levels at most. Each says whom it answers.

A reply's own words:
- A line that may or may not be its author's own is printed. These aren't, with marks or without:
  - a lone cut mark, such as "[...]", "snip" or "<cut>"
  - "On …, Ann wrote:", if it has a time of day or the answered author's name, and nothing but a
    date and names. With no marks, a quotation has to come below it.
  - a signature of up to 6 lines that names the sender and has only names, addresses, numbers and
    capitalized words, or a Mailman footer. With no marks, it has to end the mail.
- But marked lines that are next to a comment and aren't from the thread are printed in full, as
  they may be a pasted log. If the reply's parent is missing, just the 3 lines above a comment are.
  A bare approval below them isn't a comment that they're next to.
- Any other marked line that isn't from the thread, and isn't in anyone's header, is a comment as
  typed. It's on the line that it begins with, or else on the last quoted line above it, and such
  lines in a row are one comment.
  - It's from the thread if an earlier mail on any branch has the line, or 8 bytes or more of whole
    words that are all of it, with fewer marks. A mail's From and Subject count.
  - It begins with a lone "+" or "-" only if that's the next line after the one quoted above. It
    begins with any other line of under 8 bytes only if it has the marks that quoting would give.
- A marked header is the answered mail's, for rule 7, if its From names that mail's author, unless
  it's below "Forwarded message" or an earlier mail has it as text. It may have Date for Sent, and
  be wrapped.
- Under an Outlook header, unmarked lines that the parent has are quotations, unless a marked
  quotation comes before them. That goes for the parent's own copies and their headers, at any
  depth.
- A line that such a copy has more often than the parent is a comment where it's out of place, but a
  copy that's cut may quote a line of the patch twice. So a typed line is taken for a quotation if
  the copy is cut or that's its next line, and the rest of its comment is put on that line.

Mail and threads:
- A first paragraph with no From, Subject, Date, Message-ID or Content-Type field is text.
- HTML isn't read, nor is any attachment but a patch or diff file, which may be inline. In a reply,
  each such file comes after a blank line.
- A mail is reported if it has HTML with no plain version, only other attachments, or a damaged
  encoding. So is one whose text has another mail's header, with a subject and an id, as after
  `cat *.eml`. The two aren't separated.
- A patch is a mail with a diff and no "Re:". A reply's diff is part of a comment, unless there's no
  patch above it. Common translations of "Re:" and "Fwd:" count too, but not after "[PATCH]".
- A mail whose subject has a tag such as PATCH, RFC or 2/3, and no "Re:", answers only a mail with
  the same subject. So a patch that can't be read is left out with its reviews.
- A reply whose parent is missing joins the nearest mail in its References, if the subjects match.
  Where ids are missing, it joins the one patch that has its subject. A lone bare diff takes such
  replies only if they all have one subject.
- Of two copies of a mail, the longer is used. If mails with one id have different senders, the
  first in the input is kept, and the other is reported. Mails with no id are copies if they have
  the same sender, date, subject and text, unless they name different parents.

People:
- Two senders are one person, and a tag names its sender, if either the name or the address matches.
  Two mails with no From have the same sender. In `--status`, a list's address, as in "Bo via fs
  <fs@example.org>", doesn't make two people one, and a "From:" line in the patch's text isn't read.
- If a From has no other name, the one in parentheses is the sender's. An address is shown as it's
  written, as in "Bo Chen <bo at example.org>".

Tags that aren't counted:
- A tag is listed as not counted if it's indented, doesn't name its sender, is below a forwarded or
  pasted mail's header, or was copied along with the text beside it. So is one in a paragraph with a
  Signed-off-by, unless that's the sender's own and no diff follows.
- So is a tag at any depth below a reply that has a diff of its own. The answered mail's diff,
  copied under an Outlook header, isn't a reply's own, even if it's cut, wrapped or commented on. It
  is once it has an added line or a hunk that the answered mail lacks.
- So is a tag that's already a line of the patch's message, ignoring case and spacing, unless it's a
  Nacked-by. The reason given is "the patch already has it", unless another applies.
- So is a tag that counts in a reply above this one in the thread, if the answered mail is in the
  input and has it with no ">", even if it's typed afresh. Case, spacing and Outlook's "<mailto:…>"
  are ignored. Where the first was only listed as not counted, the second is judged by itself.
- A tag below a header with no marks, Outlook's or just From and Date, does count if all these hold.
  If the first two do, neither kind of header is printed.
  - Its From names the answered mail's author, who isn't the sender. That mail is in the input, and
    the reply isn't forwarded, as it is if its subject begins with "Fwd:".
  - The first text below it, apart from cut marks, is a ">" quotation of that mail, which that mail
    doesn't have with the same marks.
  - No second header without marks comes before the tag, and there's no other doubt.
- A repeated tag is listed once, and isn't listed as not counted if it counts anywhere for that
  patch. In `--status`, tags are repeats if they differ only in case and spacing.

Series, in `--status` and for the cover letters that `--path` prints:
- A patch numbered n/N joins the nearest mail in its references that has the same sender, version
  and N, and a lower number, even if that mail's diff can't be read. Failing that, such patches that
  directly answer one mail are a series, whether or not it's in the input. Any other patch or cover
  letter begins its own.
- A version is written like v2, V02, PATCHv2 or v2.1, which isn't v2. None is v1.
- Series are in the order of their oldest entries, and entries go by number and then by date.
- A patch that can't be read is MISSING. Two or more numbers in a row are a range.

Tags and open comments, in `--status`:
- "Before" and "later" go by Date, and are false for equal or missing dates.
- Only here does a cover letter's tag pass to a patch, and not if the patch already has it in its
  message or counted in its replies. A Nacked-by passes to the whole series, whatever its words or
  date.
- A digit or "except", in any case, limits a cover letter's tag only outside the lines that are
  tags.
- A Nacked-by in the patch's own message doesn't stand. The same tag in a reply can, and is listed
  once, as "(in the patch)".
- A Nacked-by that's lifted is dropped. One by the patch's own sender is never lifted. While one
  stands, its giver's other tags there aren't counted, and so close no comments.
- An entry lists the tags in its message, even indented ones, then those counted in its replies,
  then those passed to it, then those that aren't counted. Each group is oldest first.
- A comment is what the report prints as one. So a bare Nacked-by is, and a bare approval isn't
  until it's answered. A cover letter's comments are closed like a patch's.
- A discussion is off the diff if it's on the message or on the patch as a whole. One that's on a
  file's or a hunk's header, UNCERTAIN or NOT FOUND is on the diff.

Chosen files, with `--path`:
- The "/dev/null" of a new or deleted file isn't a name.
- A file's headers include the "diff -u", "Index:" and "=====" lines straight above its names. Other
  text between files is printed, and so are "base-commit:" below the last file and any hunk whose
  file's names can't be read.
- A file that has two diffs in one patch counts once in "Not shown".
- The columns of numbers are as wide as in the whole report.
- A cover letter's own diff is cut like a patch's, but a chosen file there, as in an interdiff,
  doesn't get it a report. So input with cover letters and no patch exits with 2.
