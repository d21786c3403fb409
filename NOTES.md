# Notes

## Rules that must always hold
1. A comment on a removed line has the old file's name and line number, and one on an added line
   has the new file's.
2. A comment that could be on several lines is shown as uncertain, with all of them. It's never
   pinned to one by a guess.
3. A repeated line is settled whenever the order of the quotations leaves it only one place.
4. A quoted or copied approval, or one below another diff, never counts as a fresh one. A tag that's
   in doubt is listed with its reason.
5. An answer is shown beneath the comment that it answers, under its own author's name.
6. No comment is lost: each is printed once and in full, even if its quotation can't be found, and a
   mail that is left out is reported. Only `--status` leaves out closed discussions, and only
   `--path` those that can be nowhere but on other files, or are on a patch that gets no report.
7. A marked Outlook header of the answered mail changes none of a reply's comments, places or
   approvals.
8. A patch is never APPROVED while it has a standing Nacked-by or an open comment, or by a quoted,
   copied or carried tag.
9. A cover letter's approval never passes to another series or version, or to a patch sent after it.
10. `--path` never changes the approvals in a patch's report.
11. Nobody is shown as writing what they only copied under the answered mail's Outlook header.

## Other rules
Placing comments:
- A comment is on the last quoted line above it that isn't blank, even if a "[...]" comes between.
- A comment on an unchanged line gets both numbers. One on the commit message or a header stays
  beneath that. One above all quotations, or below the diff's end, is on the patch as a whole.
- Lines that are quoted next to each other are taken to be next to each other in the patch, if the
  patch has them so somewhere that fits the order.
- "> x" is taken for "x" before " x". So with a mail program that adds no space, an unchanged line
  that the commit message has too is placed in the message.
- An uncertain discussion is printed under its first possible line, and the others point to it.
- If a reply's quotations can't be in the patch's order, order counts only among lines that it
  quotes together. So rule 3 doesn't settle repeats between that reply's comments.
- Indentation tells lines apart only if the reply kept it on every line that it quotes.
- Quoted lines of which the patch has less than half are taken to be other code, and aren't found.
- A wrapped line is rejoined. Part of a line is found if it's whole words, and at least 8 bytes. It
  counts in the order if it fits there, and two parts in a row may be of one line.
- Unmarked words are joined to a quoted line that's whole without them only if the line that they
  make had at least 60 columns.
- A hunk whose lines don't add up to its header, or whose file's names can't be read, gets no
  numbers, and is reported. Extra lines that are all blank, or begin with "--", aren't noticed.
- Git's a/ and b/ are taken off file names. Other prefixes stay.

Replies:
- A reply with no quotation answers its parent's comment, if each of the two has only one.
- Answers are indented to 8 levels at most. Each says whom it answers.
- An answer below a quoted signature answers the comment just above that signature.
- A line that may or may not be its author's own is printed, so some signatures and attributions
  show as comments. README.md lists the own lines that can still go unprinted.
- Lone cut marks, such as "[...]", "snip" or "<cut>", aren't comments.
- "On …, Ann wrote:" isn't printed if a quotation comes below it, it has a time of day or the
  answered author's name, and it has nothing but a date and names.
- A closing signature of up to 6 lines isn't printed, if it names the sender and has only names,
  addresses, numbers and capitalized words. Nor is a Mailman footer. Any other is, as a comment.
- Quoted lines that are next to a comment and aren't from the thread are printed in full, as they may
  be a pasted log. If the reply's parent is missing, just the 3 lines above a comment are.
- Any other marked line that isn't from the thread is a comment, as typed, if the reply's parent is
  in the input. It's on the line that it begins with, or else on the last quoted line above it, and
  such lines in a row are one comment. A bare approval below them isn't a comment that they're next
  to.
  - It isn't printed if it's a cut mark, or an attribution, signature or footer as above, or is in
    anyone's header.
  - It's from the thread if an earlier mail on any branch has the line, or 8 bytes or more of whole
    words that are all of it, with fewer marks. A mail's From and Subject count.
  - It begins with a lone "+" or "-" only if that's the next line after the one quoted above. It
    begins with any other line of under 8 bytes only if it has the marks that quoting would give.
- A header with ">" marks isn't printed if its From names the answered mail's author, unless it's
  below "Forwarded message" or an earlier mail has it as text. It may have Date for Sent, and be
  wrapped.
- Under an Outlook header, unmarked lines that the parent has are quotations, unless a marked
  quotation comes before them. That goes for the parent's own copies and their headers, at any
  depth.
- A line that such a copy has more often than the parent is a comment where it's out of place. In a
  copy that's cut, a line of the patch may still be quoted twice.
- HTML isn't read, nor is any attachment but a patch or diff file. In a reply, each such file is
  read as if it were pasted at the end after a blank line, whether it's attached or inline. A mail
  is reported if it has HTML with no plain version, only other attachments, or a damaged encoding.
- A mail is also reported if its text has another mail's header, with a subject and an id, as after
  `cat *.eml`. The two aren't separated.

Threads:
- A first paragraph with no From, Subject, Date, Message-ID or Content-Type field is text.
- A patch is a mail with a diff and no "Re:". A reply's diff is part of a comment, unless there's no
  patch above it. Common translations of "Re:" and "Fwd:" count too, but not after "[PATCH]".
- A mail whose subject has a tag such as PATCH, RFC or 2/3, and no "Re:", answers only a mail with
  the same subject. So a patch that can't be read is left out with its reviews.
- A reply whose parent is missing joins the nearest mail in its References, if the subjects match.
- Where ids are missing, a reply joins the one patch that has its subject. A lone bare diff takes
  such replies only if they all have one subject.
- Of two copies of a mail, the longer is used. Mails with one id are different if neither their
  senders' names nor their addresses match, compared as for tags. The first in the input is kept,
  and the other is reported. Two mails with no From have the same sender.
- Mails with no id are printed once if they have the same sender, date, subject and text, unless
  they name different parents.
- Patches, comments and approvals are shown oldest first.

Approvals:
- They are Reviewed-by, Acked-by, Tested-by and Reviewed-and-tested-by, in replies. A repeated tag
  is listed once, and only as an approval if it counts anywhere.
- A tag that's already a line of the patch's message, ignoring case and spacing, isn't counted when
  a reply has it. The reason given is "the patch already has it", unless another applies.
- If a From has no other name, the one in parentheses is the sender's. An address is shown as it's
  written, as in "Bo Chen <bo at example.org>".
- A mail can give only its sender's approval, and a tag for anyone else is listed as not counted. A
  tag names its sender if either the name or the address matches.
- In the report, an approval of a cover letter is shown with the cover letter alone.
- A tag is listed as not counted if it's indented, is below a forwarded or pasted mail's header, was
  copied along with the text beside it, or is at any depth below a reply that has a diff of its own.
  So is one in a paragraph with a Signed-off-by, unless that's the sender's own and no diff follows.
- A tag doesn't count again if it counts in a reply above this one in the thread, and the answered
  mail is in the input and has it with no ">". Case, spacing and Outlook's "<mailto:…>" are ignored.
  So it lifts and closes nothing, and a Nacked-by that was lifted doesn't stand again. Where the
  first was only listed as not counted, the second is judged by itself.
- The answered mail's diff, copied under an Outlook header, isn't a reply's own, even if it's cut,
  wrapped or commented on. It is once it has an added line or a hunk that the answered mail lacks.
- A tag below a header with no marks, Outlook's or just From and Date, does count if all these hold.
  If the first two do, neither kind of header is printed.
  - Its From names the answered mail's author, who isn't the sender. That mail is in the input, and
    the reply isn't forwarded, as it is if its subject begins with "Fwd:".
  - The first text below it, apart from cut marks, is a ">" quotation of that mail, which that mail
    doesn't have with the same marks.
  - No second header without marks comes before the tag, and there's no other doubt.
- In the report, conditions, withdrawals and Nacked-by are comments, and don't cancel an approval.

Series, in `--status`:
- A patch numbered n/N joins the nearest mail in its references that has the same sender, version
  and N, and a lower number, even if that mail's diff can't be read. Failing that, such patches that
  directly answer one mail are a series, whether or not it's in the input. A "[PATCHSET]" letter
  with no 0/N is still left out. Any other patch or cover letter begins its own.
- A version is written like v2, V02, PATCHv2 or v2.1, which isn't v2. None is v1.
- People are compared by their From lines, by name or address. A list's address, as in "Bo via fs
  <fs@example.org>", doesn't make two people one. A "From:" line in the patch's text isn't read.
- Series are in the order of their oldest entries, and entries go by number and then by date.
- A patch that can't be read is MISSING. Two or more numbers in a row are a range.

Tags, in `--status`:
- "Before" and "later" go by Date, and are false for equal or missing dates.
- A tag that counts for a cover letter passes to each patch of its series that was sent before the
  tag, and doesn't already have it in its message or counted in its replies.
- A cover letter's tag "may be for part of the series" if it has a "#" note, or its reply's comments
  have a digit or the word "except", in any case, outside the lines that are tags.
- Nacked-by is read like an approval, with the same doubts except "the patch already has it". One
  that counts for a cover letter passes to its whole series, whatever its words or date.
- A Nacked-by in the patch's own message doesn't stand. The same tag in a reply does, unless it was
  copied along with the text beside it or has another doubt, and is listed once, as "(in the
  patch)".
- A Nacked-by stands until its giver approves later in the same patch's or cover letter's own
  replies, and is then dropped. So one by the patch's own sender always stands, and approving one
  patch doesn't lift a cover letter's.
- While it stands, its giver's other tags there aren't counted, and so close no comments.
- An entry lists the tags in its message, even indented ones, then those counted in its replies,
  then those passed to it, then those that aren't counted. Each group is oldest first.
- Tags that differ only in case and spacing are listed once. One that counts anywhere for an entry
  isn't also listed as not counted.

Open comments, in `--status`:
- A comment is what the report prints as one. So a bare Nacked-by is, and a bare approval isn't
  until it's answered.
- A comment by anyone but the patch's sender is open until the sender writes beneath it, at any
  depth, or its writer approves later in that patch's own replies.
- Off the diff, the sender's direct reply to its mail closes it too. So does a counted tag in its
  mail, other than Nacked-by, if the comment is off the diff or an answer.
- A discussion is off the diff if it's on the message or on the patch as a whole. One that's on a
  file's or a hunk's header, UNCERTAIN or NOT FOUND is on the diff.
- A cover letter's comments follow these rules, and stay with it.

Chosen files, with `--path`:
- PATH is compared as it's spelled with the names that the report uses, so "./fs" isn't "fs". The
  "/dev/null" of a new or deleted file isn't a name.
- A file's headers include the "diff -u", "Index:" and "=====" lines straight above its names. Other
  text between files is printed, and so are git's signature and "base-commit:" below the last file.
- A hunk whose file's names can't be read is shown in any report that its patch gets.
- An UNCERTAIN discussion is printed under the first of its lines that's shown, and lists them all.
  If none is shown but it may be on something other than a line, it's under "Other comments".
- An UNCERTAIN discussion is left out only if it can be nowhere but on files that are left out.
- A file that has two diffs in one patch counts once in "Not shown".
- The columns of numbers are as wide as in the whole report.
- A cover letter's series is the one that `--status` shows. Its own diff is cut like a patch's, but
  a chosen file there, as in an interdiff, doesn't get it a report.
- If the input has cover letters and no patch, nothing gets a report. So it exits with 2 and says
  "no patch changes that path", though without `--path` it exits with 0.
- Warnings are printed for patches that get no report too, even if none gets one.
