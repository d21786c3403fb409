#!/bin/sh
# Runs a chain of 60 Outlook replies, each a line of its own above a copy of the last.
set -eu

awk 'BEGIN {
  separator = "From mboxrd@z Thu Jan  1 00:00:00 1970"
  text = "Wait for it.\n\n---\n--- a/x\n+++ b/x\n@@ -1 +1 @@\n-a\n+b\n"
  name[0] = "Ann <ann@example.org>"
  name[1] = "Bo <bo@example.org>"
  print separator "\nFrom: " name[0] "\nSubject: [PATCH] x\nMessage-ID: <0>\n\n" text
  for (n = 1; n <= 60; n++) {
    header = "-----Original Message-----\nFrom: " name[(n - 1) % 2] "\nSent: Tuesday, 9:" n
    text = "Point " n ".\n\n" header "\nTo: fs@example.org\nSubject: [PATCH] x\n\n" text
    print separator "\nFrom: " name[n % 2] "\nSubject: Re: [PATCH] x\nMessage-ID: <" n ">"
    print "In-Reply-To: <" n - 1 ">\n\n" text
  }
}' > chain
timeout 5 "$PROGRAM" chain > out

# Each reply is its own line, and nothing else.
[ "$(sed -n 's/.*│ //p' out)" = "$(awk 'BEGIN { for (n = 1; n <= 60; n++) print "Point " n "." }')" ]
[ "$(grep -c ', answering ' out)" = 59 ]
