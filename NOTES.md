# Notes

## Open questions about the spec
- **What makes a location "possible"?** Lines that are quoted next to each other are taken to be
  next to each other in the patch, if the patch has them so. Otherwise a comment under the closing
  brace of a whole quoted function would be uncertain among all the later braces. The price: if a
  reviewer silently cuts between two lines, and the patch happens to have that pair together
  somewhere else that fits the order, the comment goes there.
- **Does an approval of a cover letter approve its series?** It may be for only some of the patches,
  so it's shown with the cover letter alone.
- **Whose approval may a mail give?** Only its sender's. A tag for anyone else may have been copied,
  so it's listed as not counted.

## Rules that must always hold
1. A comment on a removed line has the old file's name and line number, and one on an added line
   has the new file's.
2. A comment that could be on several lines is shown as uncertain, with all of them. It's never
   pinned to one by a guess.
3. A repeated line is settled whenever the order of the quotations leaves it only one place.
4. A quoted approval never counts as a fresh one.
5. An answer is shown beneath the comment that it answers, under its own author's name.
6. No comment is lost: each is printed once, even if its quotation can't be found, and a mail that
   is left out is reported.
