# Reviews
The first review's bugs 1 and 2, and the second's bugs 1, 3 and 4, have been fixed. But a comment
that's typed into a copy below a Spanish header still isn't placed. The other findings stand.

## 2027-01-09, of 9646c90
These were tried on the built program, and nothing was wrong:
- This project's 155 commits as patches, many of which contain patches, with about 7,000 comments on
  drawn lines in five styles of quoting. Each comment's place was, or included, the right line.
- Git's renames, binary, empty and CRLF files, links and odd names, with `--path`.
- 186,000 mutated threads (no panic), odd dates, a file given twice, and a full disk.
- A 36 MB patch, long runs of equal lines, 300 nested ">" replies and a chain of 3,000 patches. Each
  took a second or less.

Below, Ann sends the patch, and Bo and Cy review it. Every mail has its ids and a later date than
the one before. "An Outlook reply" has its own words, then this header, and then the whole text of
the answered mail with no ">" marks:

    -----Original Message-----
    From: <the answered mail's sender>
    Sent: Tuesday, January 5, 2027 9:00 AM
    To: fs@example.org
    Subject: <the answered mail's subject>

### Bugs, worst first
Each exits with 0 and gives no warning, unless it says otherwise.

**1. An Outlook reply to an Outlook reply makes up answers, which can approve the patch.**
- Input: Cy gives a Reviewed-by. Bo's Outlook reply to the patch says "See below.", and in its copy
  he types "This returns with the inode locked." under `+ return err;`, in the middle of a hunk.
  Ann's Outlook reply to Bo says only "I am away until Monday."
- Right: OPEN, as it is if Ann quotes with ">" or not at all. Under an Outlook header, lines that
  the parent has are quotations (NOTES.md), and Ann wrote nothing beneath Bo's comment (rule 8).
- Got: `--status` says APPROVED and doesn't show Bo's comment. The report prints the whole patch
  again as Ann's own words, in two "answering Bo Chen" comments. With a third such reply, pieces of
  the headers and an earlier comment are printed as new comments too.

**2. About 20 Outlook replies in a row use up the memory.**
- Input: Bo and Ann take turns, each with an Outlook reply to the last mail that says "Point N."
  Each header's Sent has its own minute. With 19 replies, that's 41 kB.
- Right: a report at once. 60 replies that each quote all of the last with ">" take 16 MB.
- Got: 16 replies take 14 MB, and 18 take 144 MB. With 19 it passed 1.5 GB in a second, and was
  stopped. A chain of 150, without the "Original Message" line, was killed after 20 s on a 24 GB
  machine, with no output. With "Hi," and "Thanks," in every reply, 60 were fine.

**3. A diff that the commit message quotes is taken for a changed file, and ends the message.**
- Input: a patch to fs/f.c whose message has a failing test's output, not indented:

      generic/001 fails:

      --- tests/generic/001.out
      +++ results/generic/001.out.bad
      @@ -1,2 +1,3 @@
       QA output created by 001
      +fsync: EIO
       Silence is golden

      So wait for the flush.

      Reviewed-by: Bo Chen <bo@example.org>
      Signed-off-by: Ann Lee <ann@example.org>
      ---
      diff --git a/fs/f.c b/fs/f.c
      …

- Right: all that's above the lone "---" is the message. So the patch is CARRIED, Bo's tag doesn't
  count when a reply repeats it (rule 8), and `--path` prints the message as before (TICKET.md).
- Got: alone, it's UNREVIEWED and Bo's tag isn't listed. If Bo replies "You wrote", that tag, and
  "but I never gave that", it's APPROVED. `--path fs` drops the test's output, and says "Not shown:
  1 of 2 files". If the output ends with "..." in place of its last line, there's a warning of a
  damaged hunk, and `--path fs` also drops the rest of the message and Cy's comment on it.

**4. A reply to a cover letter that has no "Re:" becomes a second cover letter.**
- Input: "[PATCH 0/1] fs: flushes", its patch, and Cy's Reviewed-by for the patch. Bo answers the
  cover letter with a Nacked-by and the very same subject, as an archive that drops "Re:" has it.
- Right: NACKED, as with "Re:". Such a mail answers one with the same subject (NOTES.md), and Cy's
  reply to the patch does so without "Re:".
- Got: APPROVED. Bo's mail is another series, a COVER with his Nacked-by "(in the patch)" and
  "MISSING 1 of 1". An approval is lost in the same way. `--path fs` doesn't print his mail at all.

**5. Someone else's Outlook header is erased, so their words become the sender's.**
- Input: Cy's reply to the patch says "A customer sent me this, and I think he is wrong:". Below is
  an Outlook header with "From: Zed Q <zed@example.org>", and then "This patch corrupts data and
  must be dropped."
- Right: the comment in full, with the header (rule 6). NOTES.md leaves out only the answered mail's.
- Got: blank lines in place of the header, and Zed is named nowhere. It also happens if Cy's Outlook
  reply is to a mail of Bo's that's missing: Bo's words are printed as Cy's, with no sign of Bo.

**6. Answers to a reviewer who quotes with " > " aren't found.**
- Input: Bo quotes three added lines with a space before each mark, as in ` > +	if (err)`, and
  comments. Ann quotes his whole mail with "> ", which gives `>  > +	if (err)`, and answers below.
- Right: her answer beneath his comment (rule 5), which is on the right line.
- Got: "NOT FOUND: what this quotes isn't in the patch or its thread", though all four lines are.
  Bo's comment stays open. A new comment beneath one such twice-quoted line is NOT FOUND too.

### For the owner to decide
These follow the written rules, or are gaps that the documents name, but could hurt a user. Each was
tried. In the first nine, `--status` says APPROVED.
1. **A doubted Nacked-by.** Bo nacks, acks, and then nacks again, signing "Thanks," as before. The
   second one is taken for a copy. Nor does one count at any depth below a reply that has a small
   diff. Once Ann answers "How?", only a "Not counted" line is left. Should doubt block approval?
2. **Other ways to refuse.** "NAKed-by:" is only a comment, so any answer closes it. "NAK" below the
   name in a signature isn't printed. A Nacked-by on a "[PATCHSET]" letter gives only a warning.
3. **A footer closes a comment.** Ann writes "I am away" above a full quotation of Bo's greeting and
   comment. "This e-mail is confidential." at the bottom is taken for her answer to that comment.
4. **Conditions.** "This leaks. With that fixed:" above a tag approves, and "I'll fix that" closes a
   comment. Neither text is shown.
5. **A cover letter's tag for some patches.** "For the xfs parts:" and "(1 only)" approve all. So
   does a tag beneath one quoted line of the list of patches, though "This one corrupts data." is
   beneath the next, and one in a mail that answers the cover letter as "Re: [PATCH 1/2]".
6. **A second series below an old cover letter.** If its own cover letter is missing, and it has the
   same sender, version and total, it gets the old one's later approvals, in spite of rule 9.
7. **Missing mail gives no warning.** Ann's answer quotes Bo's Nacked-by, whose mail isn't in the
   input. Nor is there a warning for a reply whose review is in an attached text file.
8. **A review with a suggested diff and no "Re:"** is a patch of its own, so it opens no comment.
9. **A reviewer with the sender's name** and another address is the sender, and opens no comment.
10. **`--path` hides a Nacked-by** that's beneath another file's line, with "The whole patch is
    wrong." above it. The report has no trace of either.
11. **`--path fs` passes over patches to fs** whose names are `--- a/fs/f.c~flush` and
    `+++ a/fs/f.c`, as in -mm mail. There's no warning if another patch is chosen. It also misses a
    "[PATCH 0/1]" mail that has the diff itself, and a pure rename above a plain diff.
12. **An unmarked cut** between lines 1 and 3 pins the comment to line 6, with no doubt shown, if
    lines 5 and 6 are the same two.
13. **Outlook's header with Date for Sent,** above a copy with no marks, makes the whole copy one
    comment on the patch as a whole. Apple Mail's quoted "On …, Ann wrote:", if it's wrapped, makes
    a one-line quotation NOT FOUND.

## 2027-01-09, a second review, of ddaba0f
The code is the same as above, so that review's findings still stand, and aren't repeated. These
were tried on the built program, with made-up mail:
- 6,000 threads of 2 to 5 nested replies on this project's commits, with about 32,000 comments and
  answers, in six styles of quoting that wrap or refill the lines. Each was printed once, and each
  answer beneath what it answers. One comment was NOT FOUND (point 9 below).
- Ten charsets, format=flowed, CRLF, a link, a pipe, a folder, the report as input, and an mbox cut
  at every byte (no panic). A cut within a reply's text isn't noticed.
- 50,000-line patches whose quotations are garbled, wrapped, out of order or copied by Outlook, and
  an archive of 40,000 mails. The slowest took 1.2 s, and the largest 124 MB.
- Comments that look like quotations, From lines that lists rewrite, attachments, Outlook in
  Spanish, and answers sent to another branch of the thread. Those gave the bugs below.

Ann, Bo and Cy are as above. The patch to fs/f.c adds `return err;` and `if (n > max)`.

### Bugs, worst first
Each exits with 0 and gives no warning.

**1. A comment that begins with ">" is lost if no other comment is next to it.**
- Input: Cy gives a Reviewed-by, and Bo's reply is:

      On Tue, Jan 5, 2027 at 9:00 AM Ann Lee wrote:
      > +	if (n > max)

      >= here, or the last byte is lost.

- Right: the comment is printed (rule 6) and the patch is OPEN, as with "Use >= here". README.md
  says that such a line can go unprinted only if the answered mail is missing.
- Got: no trace of Bo in the report, and APPROVED. It's also lost between two quotations in a longer
  review. So are ">From what I can see, this leaks the lock." in a single mail, a ">> This returns
  with the inode locked." typed into an Outlook copy, and words typed at the end of a quoted line,
  as in `> +		return err;   <-- leaks the lock`. Each of those three gives APPROVED too.

**2. People whose From a list has rewritten are confused, so a Nacked-by is dropped.**
- Input: Bo gives a Nacked-by from `"Bo Chen" (via fs Mailing List) <fs@example.org>`. Cy later
  gives a Reviewed-by from `"Cy Diaz" (via fs Mailing List) <fs@example.org>`.
- Right: NACKED, as with "Bo Chen via fs". A list's address doesn't make two people one (NOTES.md).
- Got: APPROVED, and `--status` doesn't list the Nacked-by at all. It's the same with the
  parentheses inside the quotes. If Ann's From has that form too, Bo's comments aren't open.
- With `"'Bo Chen' via fs" <fs@googlegroups.com>`, his "Nacked-by: Bo Chen <bo@example.org>" isn't
  counted, as "it doesn't name its sender". Nor is his Reviewed-by. Ann's answer from such a line
  doesn't close a comment.
- With "Ann Lee via fs" and "Bo Chen via fs" at one address, Bo's tag below her Outlook header and a
  ">" quotation isn't counted. It is if Ann writes from her own address.

**3. The reviews of a new version that's attached to a reply go to the old one.**
- Input: Bo comments on `return err;`, with a Nacked-by. Ann answers "Right, new version attached.",
  with v2.patch as a text/x-patch part, attached or inline. Bo answers her with a Reviewed-by.
- Right: the old patch is NACKED, as it is if Ann pastes the new one. The tag is below a reply that
  has a diff of its own. NOTES.md says that the attachment isn't read, but not that the tag counts.
- Got: the old patch is APPROVED, and its report lists Bo's Reviewed-by. If the attachment changes
  fs/g.c at line 50, and Bo quotes its headers and three lines that both versions have, his comment
  is pinned to "fs/f.c, new line 11".

**4. A copied approval counts as fresh if the copy has no ">" marks and no known header.**
- Input: Bo's first reply is a quoted line and his Reviewed-by. His second is a Nacked-by. His third
  answers his first with "I take this back, it corrupts data.", then this, and then the first's text
  as it was:

      -----Mensaje original-----
      De: Bo Chen <bo@example.org>
      Enviado el: martes, 5 de enero de 2027 9:00
      Para: fs@example.org
      Asunto: [PATCH] fs: flush

- Right: NACKED, as with that header in English. A copied tag never counts (SPEC.md, rules 4 and 8).
- Got: APPROVED. The copy lifts the Nacked-by and closes "I take this back". It's the same with "On
  …, Bo Chen <bo@example.org> wrote:" for the header. Without the second reply, it's APPROVED where
  the English header gives OPEN.
- Also, a comment typed into a copy of the patch below such a header isn't placed. The whole copy is
  one comment, though README.md says that Outlook's way of quoting is read.

**5. An answer is NOT FOUND unless the comment is in a mail above it in the thread.**
- Input: Bo and Cy each comment on a line. Ann answers both in one reply to Cy, and quotes Bo's
  "> This leaks the lock." above her "Will fix."
- Right: her answer beneath Bo's comment (rule 5), which closes it.
- Got: "NOT FOUND: what this quotes isn't in the patch or its thread", though that very line is
  printed above it. Bo's comment stays open. It's the same for an ordinary answer to Bo if the mails
  have no ids, and are joined by their subject.

### For the owner to decide
These follow the written rules, or are gaps that the documents name, but could hurt a user. Each was
tried. In the first seven, `--status` says APPROVED.
1. **A sentence that wraps before a tag approves.** "This corrupts data, so please do not add", and
   on the next line "Reviewed-by: Bo Chen <bo@example.org> from v1 to it." The first isn't shown.
2. **A wrong clock lifts a Nacked-by.** If Bo's Reviewed-by is dated too late, his Nacked-by is
   dropped, though it's a reply to that very mail.
3. **Two reviewers with one name,** at different addresses: one's Acked-by lifts the other's
   Nacked-by.
4. **A cover letter's Nacked-by misses a patch** whose From is a co-author's, or that was sent with
   no references. The only signs are a separate series and MISSING.
5. **Two patches attached to one mail are one patch,** and the second's message isn't a message. So
   a tag that it carries counts when a reply repeats it, as in the first review's bug 3.
6. **Little is needed to close a comment.** Ann's "Fixed." beneath "Typo here." also closes "Also
   the whole design corrupts data.", if only "[...]" was between those. A Finnish attribution line
   above a bare quotation closes a comment too.
7. **A list's footer hides the warning for a reply that's only an attachment.** Bo's Nacked-by is in
   a message/rfc822 part, with a Mailman footer as the plain part. Nothing of it is printed.
8. **A tag in the notes below "---" is carried,** even under "I dropped this tag:". The patch is
   CARRIED, and when Bo gives the tag again it isn't counted.
9. **Quotations that are changed a little.** An added `return 0;` that's quoted without its "+" is
   pinned to an unchanged `return 0;`, with no doubt shown. A line that's wrapped just before a ">"
   in it is NOT FOUND.
10. **A tag that's wrapped after its colon** is a comment, and isn't listed as not counted.
