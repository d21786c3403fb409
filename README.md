# review-comments

On a mailing list, people review a patch by replying to it and typing between the lines that they
quote. They often cut away the file's name and most of the diff. This command reads those mails and
prints the patch with each discussion beneath its line, followed by the approvals. It's meant for a
maintainer who needs to see what was said about which line, and whether a patch is ready.

## Running it
Build the program, and give it the mail of a thread:

    stet build
    tmp/main examples/thread.mbox

That prints this report, whose two columns are the old and the new line numbers:

    Subject: [PATCH] tinyfs: check for errors when flushing
    From: Ann Lee <ann@example.org>, 2027-01-05 09:00 UTC

           A failed flush was ignored, so fsync could report success.

           Signed-off-by: Ann Lee <ann@example.org>
           ---
           diff --git a/fs/tinyfs/file.c b/fs/tinyfs/file.c
           --- a/fs/tinyfs/file.c
           +++ b/fs/tinyfs/file.c
           @@ -41,4 +41,6 @@ int tinyfs_fsync(struct inode *inode)
    41 41          inode_lock(inode);
    42     -       flush_pages(inode);
       42  +       err = flush_pages_wait(inode);
       43  +       if (err)
           ┏ UNCERTAIN: this could be on any of these
           ┃   - fs/tinyfs/file.c, new line 43 (added)
           ┃   - fs/tinyfs/super.c, new line 89 (added)
           ┃ Cy Diaz <cy@example.org>, 2027-01-06 08:15 UTC
           ┃ │ Maybe unlikely(err)?
           ┃ │
           ┃ │ Acked-by: Cy Diaz <cy@example.org>
           ┃   Ann Lee <ann@example.org>, 2027-01-06 09:40 UTC, answering Cy Diaz
           ┃   │ Will do, thanks.
           ┗
       44  +               return err;
           ┏ fs/tinyfs/file.c, new line 44 (added)
           ┃ Bo Chen <bo@example.org>, 2027-01-05 11:30 UTC
           ┃ │ This returns with the inode locked.
           ┃   Ann Lee <ann@example.org>, 2027-01-05 13:05 UTC, answering Bo Chen
           ┃   │ Ouch. I'll add a goto.
           ┗
    43 45          inode_unlock(inode);
    44 46          return 0;
           diff --git a/fs/tinyfs/super.c b/fs/tinyfs/super.c
           --- a/fs/tinyfs/super.c
           +++ b/fs/tinyfs/super.c
           @@ -88,2 +88,4 @@ int tinyfs_sync_fs(struct super_block *sb)
    88     -       flush_journal(sb);
           ┏ fs/tinyfs/super.c, old line 88 (removed)
           ┃ Bo Chen <bo@example.org>, 2027-01-05 11:30 UTC
           ┃ │ Was this the last caller that ignored the result?
           ┗
       88  +       err = flush_journal(sb);
       89  +       if (err)
           ? UNCERTAIN: Cy Diaz's comment under fs/tinyfs/file.c, new line 43 (added) could be here
       90  +               return err;
    89 91          return 0;
           --
           2.43.0

    Approvals:
      Acked-by: Cy Diaz <cy@example.org>

Bo and Cy each quoted a single line that the patch has twice. Bo's next quotation settles which one
was meant. Nothing settles Cy's, so that comment is UNCERTAIN. A comment on the whole patch would
come after the patch, and so would one whose quotation is NOT FOUND.

You can name any number of mbox files or single mails, in any order. If you name none, the command
reads standard input. A series gets a report for each patch. A patch or diff file that's attached to
a reply is read as if it were pasted at the end.

The approvals are the Reviewed-by, Acked-by, Tested-by and Reviewed-and-tested-by tags that people
give in their replies. A tag that may not be fresh is listed as not counted, with the reason. In the
report, a condition, a withdrawal or a Nacked-by is only a comment, and cancels no approval.

| Exit code | Meaning |
|-|-|
| 0 | All the mail was used. |
| 1 | There's a report, but some mail was left out or damaged. Standard error says which. |
| 2 | An option is wrong, a file can't be read, or the input has no patch that gets a report. |
| 3 | The output couldn't be written. |
| 141 | The output's reader went away, as `head` does. |

## Only the files that you maintain
`--path PATH` chooses a file if its old or new name is PATH, or is in the folder PATH at any depth.
You can give it as many times as you like, but not with `--status`.

    tmp/main --path fs/tinyfs/super.c examples/thread.mbox

The other files' diffs and discussions are left out, and the report ends with a count of them, which
here is "Not shown: 1 of 2 files". The message, git's signature, "Other comments" and the approvals
are all kept. So is an UNCERTAIN discussion, unless it can only be on files that are left out.

Write PATH as the report's headings do, so without "./" or git's a/ and b/, but with any other
prefix, such as linux.orig/. A final "/" makes no difference, and `fs/ext` doesn't choose
`fs/ext4/inode.c`.

A patch with no chosen file gets no report, and a cover letter gets one if a patch of its series
does. If nothing gets one, the command says "no patch changes that path" and exits with 2. It prints
every warning, even about a patch that gets no report.

## Where a series stands
`--status` prints an overview instead, with the same warnings and exit codes.

    tmp/main --status examples/thread.mbox

Each patch has its state, its tags, and the discussions that are still open:

    From: Ann Lee <ann@example.org>, 2027-01-05 09:00 UTC
    OPEN [PATCH] tinyfs: check for errors when flushing
      Acked-by: Cy Diaz <cy@example.org>
      ┏ fs/tinyfs/super.c, old line 88 (removed)
      ┃ Bo Chen <bo@example.org>, 2027-01-05 11:30 UTC
      ┃ │ Was this the last caller that ignored the result?
      ┗

The patches of a series are listed together, and a line such as "MISSING 2 of 3" names any that
aren't in the input.

The state is the first of these that fits. To approve is to give someone else's patch a Reviewed-by,
Acked-by or Reviewed-and-tested-by that counts. A Tested-by is listed, but doesn't approve.

| State | Meaning |
|-|-|
| COVER | It's the cover letter. Its comments stay with it, and don't make its patches OPEN. |
| NACKED | A Nacked-by stands, in a reply to the patch or its cover letter. It does until its giver approves later in the same place. |
| OPEN | It has an open comment. |
| APPROVED | Someone approves it, directly or through the cover letter. |
| CARRIED | Its own message has one of the three approving tags, which nobody has checked. |
| UNREVIEWED | None of the others fits. |

A reviewer's comment is open until the patch's sender writes beneath it at any depth, or the
reviewer approves later in the patch's own replies. One that isn't on the diff is also closed by the
sender's direct reply to its mail. A tag in the same mail that counts, other than Nacked-by, closes
an answer or a comment that isn't on the diff.

A cover letter's tag passes to the patches that were sent before it. It isn't counted if it has a
"#" note, or the comments in its mail have a digit or the word "except", as it may be for part of
the series. A "[PATCHSET]" letter with no 0/N isn't a cover letter. It's left out with its replies,
though the patches below it are one series. NOTES.md has the finer rules.

## Limits
### These can give a wrong APPROVED
Read a patch's report before you rely on its state.

A comment can be closed, or never open, when it shouldn't be:
- Any answer by the sender closes a comment, even "I'll fix that".
- A footer or an unknown attribution in the sender's reply can be taken for such an answer.
- If the sender's mail program damages her quotation of a comment, that line is taken for her answer
  too. This can end in a wrong APPROVED, though she wrote nothing.
- Two points with only "[...]" between them are one comment, so one answer closes both.
- A reviewer who has the sender's name is taken for the sender.
- A review that suggests a diff and has no "Re:" is taken for another patch.

A refusal can be missed:
- If Bo nacks, approves, and nacks again in answer to his first mail, the second Nacked-by is taken
  for a copy. It's only an open comment, so an answer to it can end in a wrong APPROVED.
- The same goes for any Nacked-by that's "Not counted", such as one below a reply that has a diff.
- "NAK", "NAKed-by:" and a tag that's wrapped after its colon are only comments.
- A Nacked-by is lifted by an earlier approval that's dated too late, or by a namesake's approval.
- A list that writes From as "Bo (via fs)" makes its members one person, so one can lift another's
  Nacked-by or close a comment. With "'Bo' via fs", Bo's tags don't count.
- A cover letter's Nacked-by misses a patch that has another sender or no references.
- A Nacked-by is lost if it answers a "[PATCHSET]" letter, or a cover letter with no "Re:".
- There's no warning if a reply is missing, or if its review is in an attached text file or mail
  beside some plain text, even a list's footer.

A tag can count when it shouldn't:
- Senders aren't authenticated, so an approval is as good as its From line.
- Conditions aren't understood, so a tag below "With that fixed:" approves.
- A sentence such as "Please don't add" approves if its next line begins with the writer's tag.
- A cover letter's tag approves the whole series, even with "For the xfs parts:" above it, with
  "(1-3 only)" on its line, or below a quotation of one patch's title.
- A series that's sent below an old cover letter, with the same sender, version and total, gets that
  letter's later approvals if its own is missing.
- A tag that's copied with no ">" and no known header can count if the answered mail is missing, if
  it didn't count above that reply, or if its wording has changed.
- The commit message ends at the first diff, even one that it only quotes. A tag below that, or in a
  second attached patch, counts if its giver's reply repeats it.

### These can lose a comment
If the comment was the only open one, they can give a wrong APPROVED too.
- A line in a signature isn't printed if it looks like the rest, as "NAK" below the name does.
- A line that's typed into an Outlook copy can be lost if the answered mail has it too.
- A line is lost if it completes the quoted line above it into a line of the thread.
- A line that begins with ">" can be lost if the answered mail is missing.
- With no other comment next to it, such a line is also lost if an earlier mail has its words, or if
  it looks like a cut mark, an attribution, a header, a signature or a footer.

`--path` can hide more than it should:
- It leaves out a Nacked-by that's beneath another file's line, though `--status` lists it.
- It takes a diff that the commit message quotes for a file, and may drop the rest of the message.
- It misses a file whose two names both begin with a/, a diff that's only in a "[PATCH 0/1]" mail,
  and a rename with no hunks that's above a diff with no "diff --git" line.

### These can misplace a comment
- If a reviewer cuts between two lines without marking it, and the patch has those two together
  somewhere else, the comment can go there.
- An added line that's quoted without its "+" can be taken for an unchanged line with the same text.
- An answer is NOT FOUND if its comment is on another branch of the thread, if the mails have no
  ids, or if it quotes the lines that a reviewer quoted with " > ".
- A short quotation can be NOT FOUND below a wrapped "On …, Ann wrote:" that has ">" marks.
- A line that begins with ">" splits the comment that it's in, and the rest is shown as NOT FOUND.
- Only ">" and Outlook's way of quoting are read. A reply that quotes with "|" or "Ann>" is one
  comment on the whole patch.
- So is a copy with no marks that's under "Bo wrote:", or under a header that isn't known, such as
  a Spanish one or one with Date for Sent.
- Anyone's Outlook header is left out, so the words below it can seem to be the sender's own.
- "-Eric" straight after a hunk could be one removed line too many, so the hunk is reported as
  damaged and its comments get no numbers.

### These are printed as comments, and can make a patch OPEN
- A company's "External email" banner is printed as a comment, and so is a quoted line whose link a
  mail program has rewritten.
- So is any other marked line that isn't from the thread, such as a quotation of some other mail or
  a footer that isn't Mailman's.
- In an Outlook copy, a line that has been changed or refilled is shown as the sender's own words.

## What's proved
`stet prove` checks the statements below for every input, and `stet test --scripts` runs the tests.
The proofs begin once the mail has been read and sorted. These jobs are only tested, and a mistake
in one of them can give a wrong report, or a wrong APPROVED:
- deciding which mails are patches, cover letters or replies, and which of them are one series
- finding where the commit message ends. Any diff ends it, even one that it only quotes.
- telling a reply's own words from quotations, copies, cut marks, signatures, headers and "Ann
  wrote:", and deciding which comment answers which
- comparing people, and reading dates, patch numbers and versions
- printing the results

The limits above are the mistakes that are known.

**Files and lines**
- A removed line's number is counted from the old start in its own hunk's header, and an added
  line's from the new start. Its file is the nearest one that's named above it. Reading the starts
  and the names out of those header lines is only tested.
- A removed line is described by the old file's name and number, and an added line by the new one's.
- Each hunk below a file's name is either marked as damaged, or adds up to its header and is
  numbered in full. That a sound hunk isn't marked as damaged is only tested. So is noticing one
  that adds up only by leaving out its last lines, or by taking in git's signature.

**Comments**
- Each line of a reply's own words goes into a comment, which is tied to the last quoted line above
  it. That the comment then reaches the report is only tested, and so is keeping own lines that
  begin with ">".
- If a quotation matches in several places, just those that fit the order of the reply's quotations
  are kept. Finding the matches, and where the reviewer cut between lines, is only tested. So is
  placing a part of a line, a quotation that's out of order, or a quotation of another reply.
- Given a comment's possible places, it's pinned to a line just when there's no other, and otherwise
  all its possible lines are listed.

**Approvals**
- Each approval that counts for a thread is a whole line of one of its replies, with the tag and the
  name that are listed. So it's never read from the patch's own mail, or from behind a ">", an
  "Ann>" or an indent.
- It names that reply's sender, isn't among a pasted commit's trailers, and isn't below a copied
  header, unless that's the answered mail's. Recognizing trailers is only tested. So is refusing a
  tag that was copied with no ">" marks, whether below the answered mail's header or below none.
- It isn't a line of the patch's message. Ignoring case and spacing there is only tested.
- A tag that meets those three points is accepted, unless an earlier mail has that tag or the reply
  is below another diff. Deciding those two is only tested, and so is when a tag counts below the
  answered mail's header, and finding the tags that have been given already.
- Merging repeated tags loses no approval, and lists each tag that's in doubt with a reason unless
  the same tag counts. Gathering the replies' tags before that is only tested.

**Chosen files, with `--path`**

These take the files' names, the lines' places and the discussions as the report found them.
- A file is chosen just if its old or new name is one of the paths, or is in that folder.
- A patch gets a report just if it has a chosen file, and a cover letter just if a patch of its
  series has.
- A numbered line is kept just if its file is chosen. Any other line that's left out belongs to a
  file that isn't chosen, or looks like a "diff -u", "Index:" or "=====" line. Which file such a line
  goes with, that the other files' headers do go, and that git's signature stays, are only tested.
- No line is left out unless a file is counted as not shown. The numbers there are only tested.
- A discussion is left out just if it can be nowhere but on lines that are left out.
- A report ends with the same approvals whatever the paths, followed only by "Not shown".

**States in `--status`**

These take the replies' tags, doubts and discussions as the report found them.
- A patch is NACKED if a reply to it or its cover letter has a Nacked-by that counts, and its giver
  has no later approving tag in the same replies. One that's listed as "Not counted" doesn't keep a
  patch from being APPROVED. That a Nacked-by counts even if the patch's message has it too is only
  tested.
- A patch is APPROVED only if every comment in its discussions is its sender's, or is closed in one
  of the ways above. That closed discussions are left out is only tested.
- A patch is APPROVED only by an approving tag from someone other than its sender, in its own replies
  or its cover letter's. That tag meets the first three points under Approvals. For a cover letter's
  tag, the third is about the cover letter's message, and checking the patch's is only tested.
- A tag passes only from the replies to the series' own cover letter and, unless it's a Nacked-by,
  only to a patch that was sent before it.
- No series mixes versions or totals.

That a patch which meets all these is APPROVED is only tested, as are CARRIED, MISSING and which
tags may be for part of a series.

## What's only tested
Everything else is only tested. That includes decoding mail, threading, mending wrapped quotations,
putting an answer beneath what it answers, and all printing.
- src/rules.tests draws patches of several files, with up to seven replies that answer each other and
  are each trimmed differently, and reads the printed report back. Each comment has to be there once,
  in full and under its author's name, each answer beneath what it answers, and each discussion
  beneath the line that its heading names. The approvals have to be just those that were typed.
- For the same threads, a report with `--path` has to be the whole report less the other files.
- A reply with a marked Outlook header has to give the same report as without it, for generated
  replies, many forms of header and any place in the reply.
- Generated trees of replies, with new versions and copies of the patch, check which tags are below
  another diff.
- Matching is compared with a plain search on generated reviews.
- Drawn series check that a review is under its own patch or is left out.
- src/status_model.tests draws series with comments, tags, and tied or missing dates, and compares the
  overview's series, states, tags and open discussions with a plain model's.
- src/copies.tests draws Outlook replies to Outlook replies, up to six deep. The comments have to be
  just those that were typed, and the report the same as if the last reply had quoted with ">".
- src/marked.tests draws reviews whose comments have ">" marks, among marked headers and footers.
  Each has to be a comment on its line, with its answer beneath it.
- Generated threads that copy each other's tags check that only fresh ones count, and generated
  mails of many parts that a reply's diffs are read.
- Wrapped quotations and where a missing mail's answers go have only fixed examples.
- test/large.sh runs a 100,000-line patch with three long replies and 1,000 answers, which takes
  under a second and about 125 MB. test/many.sh runs 20,000 patches, a reply with 100,000 tags, and
  15,000 marked comments. test/outlook.sh runs 60 Outlook replies, which take 0.03 s and about 6 MB.
  test/status.sh runs `--status` on a series of 20,000 patches, and on a patch with 20,000 reviewers.
  test/path.sh runs `--path` on a patch of 20,000 files, and on a series of 20,000 patches.

All the tests' mail is made up, and none is from a real list.
