#!/bin/sh
# Runs --path on inputs that have very many of one thing. Each takes a second or two.
set -eu

functions='
  function header(id, parent, subject) {
    print "From mboxrd@z Thu Jan  1 00:00:00 1970\nFrom: ann@example.org\nMessage-ID: <" id ">"
    if (parent != "") print "In-Reply-To: <" parent ">"
    print "Subject: " subject "\n"
  }
  function diff(n) { print "--- a/fs/" n "/x\n+++ b/fs/" n "/x\n@@ -1 +1 @@\n-a\n+b" n }
'

# A patch of 20,000 files with a comment on each, and one that could be on any. 1,000 are chosen.
awk "$functions"'BEGIN {
  header("p", "", "[PATCH] x")
  for (n = 1; n <= 20000; n++) diff(n)
  print ""
  header("each", "p", "Re: [PATCH] x")
  for (n = 1; n <= 20000; n++) print "> +b" n "\nWhy " n "?"
  print ""
  header("any", "p", "Re: [PATCH] x")
  print "> -a\nKeep it."
}' > files
timeout 30 "$PROGRAM" $(seq -f '--path fs/%g' 20 20 20000) files > out
[ "$(grep -c '+++ b/' out)" = 1000 ]
[ "$(grep -c 'Why' out)" = 1000 ]
[ "$(grep -c 'Keep it' out)" = 1 ]
[ "$(grep -c 'comment under fs/20/x, old line 1 (removed) could be here' out)" = 999 ]
[ "$(tail -n 1 out)" = 'Not shown: 19000 of 20000 files' ]

# A series of 20,000 patches that each answer the one before, of which the last is chosen.
awk "$functions"'BEGIN {
  header(0, "", "[PATCH 0/20000] x")
  for (n = 1; n <= 20000; n++) { print ""; header(n, n - 1, "[PATCH " n "/20000] x"); diff(n) }
}' > series
timeout 30 "$PROGRAM" --path fs/20000 series > out
[ "$(grep '^Subject' out | tr '\n' '|')" = 'Subject: [PATCH 0/20000] x|Subject: [PATCH 20000/20000] x|' ]
