#!/bin/sh
# Runs inputs that have very many of one thing. Each takes about a second, but would take minutes if
# every item were compared with every other.
set -eu

# A list's archive, whose replies have lost their ids.
awk 'BEGIN {
  separator = "From mboxrd@z Thu Jan  1 00:00:00 1970"
  for (n = 1; n <= 20000; n++) {
    print separator "\nSubject: [PATCH] step " n "\n\n--- a/x\n+++ b/x\n@@ -1 +1 @@\n-a\n+b\n"
    print separator "\nSubject: Re: [PATCH] step " n "\n\n> +b\nWhy?\n"
  }
}' > archive
timeout 30 "$PROGRAM" archive > out
[ "$(grep -c 'x, new line 1 (added)' out)" = 20000 ]

# A reply that's nothing but a tag that the patch has too.
awk 'BEGIN {
  separator = "From mboxrd@z Thu Jan  1 00:00:00 1970"
  print separator "\nSubject: [PATCH] x\n\nAcked-by: Bo\n--- a/x\n+++ b/x\n@@ -1 +1 @@\n-a\n+b\n"
  print separator "\nFrom: Bo <bo@example.org>\nSubject: Re: [PATCH] x\n"
  for (n = 1; n <= 100000; n++) print "Acked-by: Bo"
}' > tags
timeout 30 "$PROGRAM" tags > out
[ "$(tail -n 5 out | tr '\n' '|')" = 'Approvals: none||Not counted as approvals:|  Acked-by: Bo|'\
'    from Bo <bo@example.org>: the patch already has it|' ]

# An Outlook copy of a long patch, and many senders' mails with no id, each given twice.
awk '
  function diff() {
    print "--- /dev/null\n+++ b/x\n@@ -0,0 +1,100000 @@"
    for (n = 1; n <= 50000; n++) print "+f" n "();\n+"
  }
  BEGIN {
    separator = "\nFrom mboxrd@z Thu Jan  1 00:00:00 1970"
    print separator "\nFrom: Ann <ann@example.org>\nSubject: [PATCH] x\nMessage-ID: <p>\n"
    diff()
    print separator "\nSubject: Re: [PATCH] x\nMessage-ID: <copy>\nIn-Reply-To: <p>\n"
    print "From: Ann\nSent: Tuesday\n"
    diff()
    for (n = 0; n < 40000; n++) {
      print separator "\nFrom: " n % 20000 "@example.org\nSubject: Re: [PATCH] x"
      print "In-Reply-To: <copy>\n\nSame here."
    }
    print separator "\nFrom: Bo <bo@example.org>\nSubject: Re: [PATCH] x\nIn-Reply-To: <copy>\n"
    print "Acked-by: Bo"
  }
' | sed 1d > copies
timeout 30 "$PROGRAM" copies > out
[ "$(grep -c 'Same here' out)" = 20000 ]
[ "$(tail -n 2 out | tr -d '\n')" = 'Approvals:  Acked-by: Bo' ]

# A long patch with words typed at the end of 10,000 quoted lines, and 5,000 reviewers who each type
# the same marked comment.
awk 'BEGIN {
  separator = "From mboxrd@z Thu Jan  1 00:00:00 1970"
  reply = "Subject: Re: [PATCH] x\nIn-Reply-To: <p>\n"
  print separator "\nSubject: [PATCH] x\nMessage-ID: <p>\n\n--- /dev/null\n+++ b/x\n@@ -0,0 +1,100000 @@"
  for (n = 1; n <= 100000; n++) print "+f(" n ");"
  print "\n" separator "\n" reply
  for (n = 1; n <= 100000; n++) print "> +f(" n ");" (n % 10 == 0 ? " <-- on " n : "")
  for (n = 1; n <= 5000; n++) print "\n" separator "\nFrom: " n "@example.org\n" reply "\n>= 0 here."
}' > marked
timeout 30 "$PROGRAM" marked > out
[ "$(grep -c '│ >= 0 here' out)" = 5000 ]
awk '/┏/ { line = $5 } /<-- on/ && $NF == line { right++ } END { exit right != 10000 }' out
