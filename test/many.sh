#!/bin/sh
# Runs inputs that have very many of one thing. Each takes about a second, but would take minutes if
# every item were compared with every other.
set -eu

# A list's archive, whose replies have lost their ids.
awk 'BEGIN {
  separator = "From mboxrd@z Thu Jan  1 00:00:00 1970"
  for (n = 1; n <= 20000; n++) {
    print separator "\nSubject: [PATCH] step " n "\n\n--- a/x\n+++ b/x\n@@ -1 +1 @@\n-a\n+b\n"
    print separator "\nSubject: Re: [PATCH] step " n "\n\n> +b\nWhy?\n"
  }
}' > archive
timeout 30 "$PROGRAM" archive > out
[ "$(grep -c 'x, new line 1 (added)' out)" = 20000 ]

# A reply that's nothing but a tag that the patch has too.
awk 'BEGIN {
  separator = "From mboxrd@z Thu Jan  1 00:00:00 1970"
  print separator "\nSubject: [PATCH] x\n\nAcked-by: Bo\n--- a/x\n+++ b/x\n@@ -1 +1 @@\n-a\n+b\n"
  print separator "\nFrom: Bo <bo@example.org>\nSubject: Re: [PATCH] x\n"
  for (n = 1; n <= 100000; n++) print "Acked-by: Bo"
}' > tags
timeout 30 "$PROGRAM" tags > out
[ "$(tail -n 5 out | tr '\n' '|')" = 'Approvals: none||Not counted as approvals:|  Acked-by: Bo|'\
'    from Bo <bo@example.org>: the patch already has it|' ]
