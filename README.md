# review-comments

Reads an emailed patch and the replies to it, and prints the patch with each discussion beneath its
line, followed by the approvals. It finds a comment's file and line even if the reviewer cut away
everything but one quoted line.

    stet build                            # writes tmp/main
    tmp/main examples/thread.mbox
    tmp/main < examples/thread.mbox

Give it any number of mbox files or single mails, in any order. A series gets a report for each
patch. Here is part of [the example's output](examples/thread.txt), whose two columns are the old
and the new line numbers:

       43  +       if (err)
           ┏ UNCERTAIN: this could be on any of these
           ┃   - fs/tinyfs/file.c, new line 43 (added)
           ┃   - fs/tinyfs/super.c, new line 89 (added)
           ┃ Cy Diaz <cy@example.org>, 2027-01-06 08:15 UTC
           ┃ │ Maybe unlikely(err)?
    …
       44  +               return err;
           ┏ fs/tinyfs/file.c, new line 44 (added)
           ┃ Bo Chen <bo@example.org>, 2027-01-05 11:30 UTC
           ┃ │ This returns with the inode locked.
           ┃   Ann Lee <ann@example.org>, 2027-01-05 13:05 UTC, answering Bo Chen
           ┃   │ Ouch. I'll add a goto.
           ┗
    …
    Approvals:
      Acked-by: Cy Diaz <cy@example.org>

Both reviewers quoted a single line that the patch has twice. Bo's next quotation settles which was
meant, and nothing settles Cy's. Comments on the whole patch, and those whose quotation can't be
found, come after the patch. Senders aren't authenticated: an approval is as good as its From line.

| Exit code | Meaning |
|-|-|
| 0 | All the mail was used. |
| 1 | There's a report, but some mail was left out or damaged. Standard error says which. |
| 2 | A wrong option, a file that can't be read, or no patch in the input. |
| 3 | The output couldn't be written. |

## What's proved
- Within a hunk, each removed line gets its old number and each added line its new one. Reading the
  hunk's header and the file's names is only tested.
- Given the places where each quotation matches, settling by order keeps exactly those that fit the
  order. Finding the matches, and tracing them through replies, is only tested.
- Given a comment's possible places, it's pinned to a line just when there's no other, and otherwise
  all its possible lines are listed.
- An approval counts only if its line begins with a letter, so never behind a ">", a "|" or an
  indent. That fresh approvals do count, and that quotations with no marks don't, is only tested.

## What's only tested
Everything else: decoding mail, threading, telling comments from signatures, mending wrapped
quotations and printing. Matching is compared with a plain search on generated reviews.
test/large.sh runs a 100,000-line patch with three long replies and 1,000 answers, which takes about
a second and 125 MB. All the tests' mail is made up, and none is from a real list.
