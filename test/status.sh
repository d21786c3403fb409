#!/bin/sh
# Runs --status on inputs that have very many of one thing. Each takes a second or two, but would
# take minutes if every item were compared with every other.
set -eu

functions='
  function mail(sender, minute, id, parent, subject, text) {
    print "From mboxrd@z Thu Jan  1 00:00:00 1970\nFrom: " sender "@example.org"
    print "Date: Tue, 5 Jan 2027 09:" minute ":00 +0000\nMessage-ID: <" id ">"
    if (parent != "") print "In-Reply-To: <" parent ">"
    print "Subject: " subject "\n\n" text "\n"
  }
  function diff() { return "--- a/x\n+++ b/x\n@@ -1 +1 @@\n-a\n+b" }
'

# A series of 20,000 patches that each answer the one before, approved on its cover letter by a
# reply that has its tag 100,000 times. Nearly all of the series is missing.
awk "$functions"'BEGIN {
  mail("ann", 10, 0, "", "[PATCH 0/9000000000] x", "All of it.")
  for (n = 20000; n >= 1; n--) mail("ann", 11, n, n - 1, "[PATCH " n "/9000000000] x", diff())
  mail("bo", 12, "ack", 0, "Re: [PATCH 0/9000000000] x", "Good.")
  for (n = 1; n <= 100000; n++) print "Acked-by: bo@example.org"
}' > series
timeout 30 "$PROGRAM" --status series > out
[ "$(grep -c '^APPROVED' out)" = 20000 ]
[ "$(tail -n 1 out)" = 'MISSING 20001-9000000000 of 9000000000' ]

# 20,000 people comment on a patch and nack it, and all but one approve it later.
awk "$functions"'BEGIN {
  mail("ann", 10, "p", "", "[PATCH] x", diff())
  for (n = 1; n <= 20000; n++) {
    mail(n, 11, "nack" n, "p", "Re: [PATCH] x", "> +b\nWhy?\nNacked-by: " n "@example.org")
    if (n != 7) mail(n, 12, "ack" n, "p", "Re: [PATCH] x", "Acked-by: " n "@example.org")
  }
}' > people
timeout 30 "$PROGRAM" --status people > out
[ "$(sed -n 2,3p out | tr '\n' '|')" = 'NACKED [PATCH] x|  Nacked-by: 7@example.org|' ]
[ "$(grep -c '^  Acked-by' out)" = 19999 ]
[ "$(grep -c 'Why?' out)" = 1 ]

# 20,000 senders' patches answer one missing mail.
awk "$functions"'BEGIN {
  for (n = 0; n < 40000; n++) mail(n % 20000, 10, n, "lost", "[PATCH " (n < 20000 ? 1 : 2) "/2] x", diff())
}' > orphans
timeout 30 "$PROGRAM" --status orphans > out
[ "$(grep -c '^From: ' out)" = 20000 ]
[ "$(grep -c '^UNREVIEWED' out)" = 40000 ]
