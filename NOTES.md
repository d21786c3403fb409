# Notes

## Open questions about the spec
- **What makes a location "possible"?** Lines that are quoted next to each other are taken to be
  next to each other in the patch, if the patch has them so. Otherwise a comment under the closing
  brace of a whole quoted function would be uncertain among all the later braces. The price: if a
  reviewer silently cuts between two lines, and the patch happens to have that pair together
  somewhere else that fits the order, the comment goes there.
- **Does an approval of a cover letter approve its series?** It may be for only some of the patches,
  so it's shown with the cover letter alone.
- **Whose approval may a mail give?** Only its sender's. A tag for anyone else may have been copied,
  so it's listed as not counted.
- **Which lines are a reviewer's own words?** Mail doesn't say, so a doubtful line is printed, and
  some signatures and attributions show as comments. Three kinds of own line can still go unprinted:
  one inside a signature that looks like the rest of it, such as "NAK" below the name; one under an
  Outlook header that the parent has too; and one that completes a quoted line into a known one.

## Rules that must always hold
1. A comment on a removed line has the old file's name and line number, and one on an added line
   has the new file's.
2. A comment that could be on several lines is shown as uncertain, with all of them. It's never
   pinned to one by a guess.
3. A repeated line is settled whenever the order of the quotations leaves it only one place.
4. A quoted approval never counts as a fresh one.
5. An answer is shown beneath the comment that it answers, under its own author's name.
6. No comment is lost: each is printed once and in full, even if its quotation can't be found, and a
   mail that is left out is reported.

## Other rules
Placing comments:
- A comment is on the last quoted line above it that isn't blank, even if a "[...]" comes between.
- A comment on an unchanged line gets both numbers. One on the commit message or a header stays
  beneath that. One above all quotations, or below the diff's end, is on the patch as a whole.
- An uncertain discussion is printed under its first possible line, and the others point to it.
- If a reply's quotations can't be in the patch's order, order counts only among lines that it
  quotes together. So rule 3 doesn't settle repeats between that reply's comments.
- Indentation tells lines apart only if the reply kept it on every line that it quotes.
- Quoted lines of which the patch has less than half are taken to be other code, and aren't found.
- A wrapped line is rejoined. Part of a line is found if it's whole words, and at least 8 bytes.
- Unmarked words are joined to a quoted line that's whole without them only if the line that they
  make had at least 60 columns.
- A hunk whose lines don't add up to its header, or whose file's names can't be read, gets no
  numbers, and is reported.
- Git's a/ and b/ are taken off file names. Other prefixes stay.

Replies:
- A reply with no quotation answers its parent's comment, if each of the two has only one.
- Answers are indented to 8 levels at most. Each says whom it answers.
- An answer below a quoted signature answers the comment just above that signature.
- Lone cut marks, such as "[...]", "snip" or "<cut>", aren't comments.
- "On …, Ann wrote:" isn't printed if a quotation comes below it, it has a time of day or the
  answered author's name, and it has nothing but a date and names.
- A closing signature of up to 6 lines isn't printed, if it names the sender and has only names,
  addresses, numbers and capitalized words. Nor is a Mailman footer. Any other is, as a comment.
- A quotation that's next to a comment and isn't from the thread is printed in full, as it may be a
  pasted log. If the reply's parent is missing, just the 3 lines above a comment are.
- Under an Outlook header, unmarked lines that the parent has are quotations.
- HTML isn't read, nor are a reply's attachments. A patch's attached .patch or .diff file is. A
  mail is reported if it has HTML with no plain version, only attachments, or a damaged encoding.

Threads:
- A patch is a mail with a diff and no "Re:". A reply's diff is part of a comment, unless there's no
  patch above it.
- A reply whose parent is missing joins the nearest mail in its References, if the subjects match.
- Where ids are missing, a reply joins the one patch that has its subject, or a lone bare diff.
- Of two copies of a mail, the longer is used. Patches, comments and approvals are shown oldest
  first.

Approvals:
- They are Reviewed-by, Acked-by, Tested-by and Reviewed-and-tested-by, in replies. Tags that the
  patch came with are only shown in its message. A repeated tag is listed once.
- A tag names its sender if either the name or the address matches.
- A tag is listed as not counted if it's indented, is below a forwarded or pasted mail's header, was
  copied along with the text beside it, or directly answers a reply that has a diff.
- Conditions, withdrawals and Nacked-by are shown as comments, and don't cancel an approval.
