# review-comments

Reads an emailed patch and the replies to it, and prints the patch with each discussion beneath its
line, followed by the approvals. It finds a comment's file and line even if the reviewer cut away
everything but one quoted line.

    stet build                            # writes tmp/main
    tmp/main examples/thread.mbox
    tmp/main < examples/thread.mbox
    tmp/main --path fs/tinyfs/super.c examples/thread.mbox
    tmp/main --status examples/thread.mbox

Give it any number of mbox files or single mails, in any order. A series gets a report for each
patch. Here is part of [the example's output](examples/thread.txt), whose two columns are the old
and the new line numbers:

       43  +       if (err)
           ┏ UNCERTAIN: this could be on any of these
           ┃   - fs/tinyfs/file.c, new line 43 (added)
           ┃   - fs/tinyfs/super.c, new line 89 (added)
           ┃ Cy Diaz <cy@example.org>, 2027-01-06 08:15 UTC
           ┃ │ Maybe unlikely(err)?
    …
       44  +               return err;
           ┏ fs/tinyfs/file.c, new line 44 (added)
           ┃ Bo Chen <bo@example.org>, 2027-01-05 11:30 UTC
           ┃ │ This returns with the inode locked.
           ┃   Ann Lee <ann@example.org>, 2027-01-05 13:05 UTC, answering Bo Chen
           ┃   │ Ouch. I'll add a goto.
           ┗
    …
    Approvals:
      Acked-by: Cy Diaz <cy@example.org>

Both reviewers quoted a single line that the patch has twice. Bo's next quotation settles which was
meant, and nothing settles Cy's. Comments on the whole patch, and those whose quotation can't be
found, come after the patch. A patch or diff file that's attached to a reply is read as if it were
pasted at the end. Senders aren't authenticated: an approval is as good as its From line.

| Exit code | Meaning |
|-|-|
| 0 | All the mail was used. |
| 1 | There's a report, but some mail was left out or damaged. Standard error says which. |
| 2 | A wrong option, a file that can't be read, no patch in the input, or none that `--path` chooses. |
| 3 | The output couldn't be written. |
| 141 | The output's reader went away, as with `head`. |

## Only the files that you maintain
`--path PATH` chooses a file if its old or new name is PATH, or is in the folder PATH at any depth.
Give it as many times as you like, but not with `--status`.

    tmp/main --path fs/xfs --path include/linux/iomap.h series.mbox

A final "/" makes no difference, and `fs/ext` doesn't choose `fs/ext4/inode.c`. Write PATH as the
report's headings do: git's a/ and b/ are off, but a prefix such as linux.orig/ is part of the name.

The other files' diffs and discussions are left out, and the report then ends with a count:

    Approvals:
      Acked-by: Cy Diaz <cy@example.org>

    Not shown: 1 of 2 files

The message, git's signature, "Other comments", the approvals and the warnings are all kept. So is
an UNCERTAIN discussion, unless it can only be on files that are left out. A Nacked-by is a comment
in the report, so one beneath another file's line is left out too. `--status` lists it.

A patch with no chosen file gets no report, and a cover letter gets one if a patch of its series
does. If nothing gets one, the command says "no patch changes that path" and exits with 2.

## Where a series stands
`--status` prints an overview instead, with the same warnings and exit codes. Each patch has its
state, its tags, and the discussions that are still open.

    From: Ann Lee <ann@example.org>, 2027-01-05 09:00 UTC
    COVER [PATCH 0/3] fs: flushes
      Reviewed-by: Bo Chen <bo@example.org>
    APPROVED [PATCH 1/3] fs: one
      Reviewed-by: Bo Chen <bo@example.org> (from the cover letter)
    OPEN [PATCH 3/3] fs: three
      Reviewed-by: Bo Chen <bo@example.org> (from the cover letter)
      ┏ f.c, new line 10 (added)
      ┃ Bo Chen <bo@example.org>, 2027-01-05 09:10 UTC
      ┃ │ Why wait?
      ┗
    MISSING 2 of 3

The state is the first of these that fits. To approve is to give someone else's patch a Reviewed-by,
Acked-by or Reviewed-and-tested-by that counts. A Tested-by is listed, but doesn't approve.

| State | Meaning |
|-|-|
| COVER | It's the cover letter. Its comments stay with it, and don't make its patches OPEN. |
| NACKED | A Nacked-by stands, in a reply to the patch or its cover letter. It does until its giver approves later in the same place. |
| OPEN | It has an open comment. |
| APPROVED | Someone approves it, directly or through the cover letter. |
| CARRIED | Its own message has one of the three approving tags, which nobody has checked. |
| UNREVIEWED | None of these. |

A reviewer's comment is open until the patch's sender writes beneath it, or the reviewer approves
later in the patch's own replies. One that isn't on the diff is also closed by the sender's reply to
its mail. A tag in the same mail that counts, other than Nacked-by, closes an answer or a comment
that isn't on the diff.

A cover letter's tag passes to the patches that were sent before it. It isn't counted if it has a
"#" note, or the comments in its mail have a digit or the word "except", as it may be for part of
the series. A "[PATCHSET]" letter with no 0/N isn't a cover letter: it's left out with its replies,
though the patches below it are one series. NOTES.md has the rules in full.

**Conditions, and limits such as "for the xfs parts", aren't understood.** "With that fixed:" above
a tag still approves, and "For the xfs parts:" on a cover letter approves the whole series, as does
"(1-3 only)" on the tag's own line. Any answer by the sender closes a comment, even "I'll fix that".

## Limits
- If the sender's mail program damages her quotation of a comment, that line is taken for her answer
  and closes the comment. This can end in a wrong APPROVED.
- If Bo nacks, approves, and nacks again in answer to his first mail, the second Nacked-by is taken
  for a copy. It's only an open comment, so an answer to it can end in a wrong APPROVED.
- If a reviewer cuts between two lines without marking it, and the patch has those two together
  somewhere else that fits the order, the comment goes there.
- A marked line that isn't from the thread is printed as a comment, whether it's ">= here", words at
  the end of a quoted line, or a quotation that a mail program damaged. So a damaged quotation, a
  quotation of some other mail, or a footer that isn't Mailman's can make a patch OPEN. In the
  sender's reply, one below a comment answers it and closes it.
- Five kinds of a reviewer's own lines can go unprinted:
  - one inside a signature that looks like the rest of it, such as "NAK" below the name
  - one that the answered mail has too, in an Outlook copy with no ">" marks, if the copy is cut or
    that's its next line. The rest of its comment is then put on that line.
  - one that completes a quoted line into a line of the thread
  - one that begins with ">", if the answered mail is missing
  - one that begins with ">" and isn't next to another comment, if it looks like a cut mark,
    attribution, header, signature or footer, or if an earlier mail of the thread has its words
- A line that begins with ">" within a comment splits it. The words below that line are shown with
  it as NOT FOUND.
- In an Outlook copy, a line with no ">" that has been changed or refilled is the sender's own
  words. So words at the end of such a line make a comment on the line above.
- A copy under a header that isn't known, or under "Bo wrote:", is printed as its sender's words.
  Its tags are refused by one rule: a tag doesn't count again if its giver gave it in a reply above
  this one in the thread, and the answered mail has it with no ">".
  - That refuses a tag that's typed afresh too, even a Nacked-by. To give it again, answer the patch
    or a mail that doesn't have it unmarked.
  - It doesn't catch a copy if the answered mail is missing, if the tag was first given on another
    branch or didn't count, or if its wording has changed.
- Only ">" and Outlook's way of quoting are read. A reply that quotes with "|" or "Ann>" is one
  comment on the whole patch.
- "-Eric" straight after a hunk could be one removed line too many, so the hunk is reported as
  damaged and gets no numbers.
- If a git diff with no hunks, such as a rename, is followed by a diff with no "diff --git" line, the
  two are read as one file with the second's names. `--path` can't choose the first.

## What's proved
The proofs begin once the mail has been read and sorted. These jobs are only tested, and a mistake
in one of them can give a wrong report, or a wrong APPROVED:
- deciding which mails are patches, cover letters or replies, and which of them are one series
- finding where the commit message ends. Any diff ends it, even one that it only quotes.
- telling a reply's own words from quotations, copies, cut marks, signatures, headers and "Ann
  wrote:", and deciding which comment answers which
- comparing people, and reading dates, patch numbers and versions
- printing the results

REVIEWS.md lists the mistakes that are known.

**Files and lines**
- A removed line's number is counted from the old start in its own hunk's header, and an added
  line's from the new start. Its file is the nearest one that's named above it. Reading the starts
  and the names out of those header lines is only tested.
- A removed line is described by the old file's name and number, and an added line by the new one's.
- Each hunk below a file's name is either marked as damaged, or adds up to its header and is
  numbered in full. That a sound hunk isn't marked as damaged is only tested. So is noticing one
  that adds up only by leaving out its last lines, or by taking in git's signature.

**Comments**
- Each line of a reply's own words goes into a comment, which is tied to the last quoted line above
  it. That the comment then reaches the report is only tested, and so is keeping own lines that
  begin with ">".
- If a quotation matches in several places, just those that fit the order of the reply's quotations
  are kept. Finding the matches, and where the reviewer cut between lines, is only tested. So is
  placing a part of a line, a quotation that's out of order, or a quotation of another reply.
- Given a comment's possible places, it's pinned to a line just when there's no other, and otherwise
  all its possible lines are listed.

**Approvals**
- Each approval that counts for a thread is a whole line of one of its replies, with the tag and the
  name that are listed. So it's never read from the patch's own mail, or from behind a ">", an
  "Ann>" or an indent.
- It names that reply's sender, isn't among a pasted commit's trailers, and isn't below a copied
  header, unless that's the answered mail's. Recognizing trailers is only tested. So is refusing a
  tag that was copied with no ">" marks, whether below the answered mail's header or below none.
- It isn't a line of the patch's message. Ignoring case and spacing there is only tested.
- A tag that meets those three points is accepted, unless an earlier mail has that tag or the reply
  is below another diff. Deciding those two is only tested, and so is when a tag counts below the
  answered mail's header, and finding the tags that have been given already.
- Merging repeated tags loses no approval, and lists each tag that's in doubt with a reason unless
  the same tag counts. Gathering the replies' tags before that is only tested.

**Chosen files, with `--path`**

These take the files' names, the lines' places and the discussions as the report found them.
- A file is chosen just if its old or new name is one of the paths, or is in that folder.
- A patch gets a report just if it has a chosen file, and a cover letter just if a patch of its
  series has.
- A numbered line is kept just if its file is chosen. Any other line that's left out belongs to a
  file that isn't chosen, or looks like a "diff -u", "Index:" or "=====" line. Which file such a line
  goes with, that the other files' headers do go, and that git's signature stays, are only tested.
- No line is left out unless a file is counted as not shown. The numbers there are only tested.
- A discussion is left out just if it can be nowhere but on lines that are left out.
- A report ends with the same approvals whatever the paths, followed only by "Not shown".

**States in `--status`**

These take the replies' tags, doubts and discussions as the report found them.
- A patch is NACKED if a reply to it or its cover letter has a Nacked-by that counts, and its giver
  has no later approving tag in the same replies. One that's listed as "Not counted" doesn't keep a
  patch from being APPROVED. That a Nacked-by counts even if the patch's message has it too is only
  tested.
- A patch is APPROVED only if every comment in its discussions is its sender's, or is closed in one
  of the ways above. That closed discussions are left out is only tested.
- A patch is APPROVED only by an approving tag from someone other than its sender, in its own replies
  or its cover letter's. That tag meets the first three points under Approvals. For a cover letter's
  tag, the third is about the cover letter's message, and checking the patch's is only tested.
- A tag passes only from the replies to the series' own cover letter and, unless it's a Nacked-by,
  only to a patch that was sent before it.
- No series mixes versions or totals.

That a patch which meets all these is APPROVED is only tested, as are CARRIED, MISSING and which
tags may be for part of a series.

## What's only tested
Everything else: decoding mail, threading, mending wrapped quotations, putting an answer beneath
what it answers, and all printing.
- src/rules.tests draws patches of several files, with up to seven replies that answer each other and
  are each trimmed differently, and reads the printed report back. Each comment has to be there once,
  in full and under its author's name, each answer beneath what it answers, and each discussion
  beneath the line that its heading names. The approvals have to be just those that were typed.
- For the same threads, a report with `--path` has to be the whole report less the other files.
- A reply with a marked Outlook header has to give the same report as without it, for generated
  replies, many forms of header and any place in the reply.
- Generated trees of replies, with new versions and copies of the patch, check which tags are below
  another diff.
- Matching is compared with a plain search on generated reviews.
- Drawn series check that a review is under its own patch or is left out.
- src/status_model.tests draws series with comments, tags, and tied or missing dates, and compares the
  overview's series, states, tags and open discussions with a plain model's.
- src/copies.tests draws Outlook replies to Outlook replies, up to six deep. The comments have to be
  just those that were typed, and the report the same as if the last reply had quoted with ">".
- src/marked.tests draws reviews whose comments have ">" marks, among marked headers and footers.
  Each has to be a comment on its line, with its answer beneath it.
- Generated threads that copy each other's tags check that only fresh ones count, and generated
  mails of many parts that a reply's diffs are read.
- Wrapped quotations and where a missing mail's answers go have only fixed examples.
- test/large.sh runs a 100,000-line patch with three long replies and 1,000 answers, which takes
  under a second and about 125 MB. test/many.sh runs 20,000 patches, a reply with 100,000 tags, and
  15,000 marked comments. test/outlook.sh runs 60 Outlook replies, which take 0.03 s and about 6 MB.
  test/status.sh runs `--status` on a series of 20,000 patches, and on a patch with 20,000 reviewers.
  test/path.sh runs `--path` on a patch of 20,000 files, and on a series of 20,000 patches.

All the tests' mail is made up, and none is from a real list.
