#!/bin/sh
# Runs a patch of 100,000 lines, most of them repeats, with a reply that quotes it all, one that
# quotes it out of order, one that cuts it without marks, and a chain of 1,000 answers.
set -eu

awk '
  function header(id, parent) {
    print "\nFrom mboxrd@z Thu Jan  1 00:00:00 1970"
    print "From: " id "@example.org\nMessage-ID: <" id ">"
    if (parent == "") print "Subject: [PATCH] large\n"
    else print "Subject: Re: [PATCH] large\nIn-Reply-To: <" parent ">\n"
  }
  function body(mark, n) {
    print mark "+int f" n "(void) {\n" mark "+\tif (err)\n" mark "+\t\treturn err;\n" mark "+}"
  }
  BEGIN {
    header("patch", "")
    print "--- /dev/null\n+++ b/x.c\n@@ -0,0 +1,100000 @@"
    for (n = 1; n <= 25000; n++) body("", n)

    header("whole", "patch")
    for (n = 1; n <= 25000; n++) { body("> ", n); if (n % 100 == 0) print "on " n * 4 }

    header("backward", "patch")
    for (n = 25000; n >= 1; n--) { body("> ", n); if (n % 100 == 1) print "on " n * 4 }

    header("cuts", "patch")
    for (n = 1; n <= 25000; n++) {
      print "> +int f" n "(void) {\n> +\t\treturn err;"
      if (n % 100 == 2) print "on " n * 4 - 1
    }

    for (n = 1; n <= 1000; n++) {
      header("chain" n, n == 1 ? "whole" : "chain" n - 1)
      print (n == 1 ? "> on 400" : "> answer " n - 1) "\nanswer " n
    }
  }
' | sed 1d > in

"$PROGRAM" in > out

# Each comment says which line it was written under.
awk '
  /┏/ { place = $0 }
  /│ on / { comments++; if (index(place, "x.c, new line " $NF " (added)") == 0) wrong++ }
  /│ answer / { answers++; if (index(place, "new line 400 ") == 0) wrong++ }
  END {
    print comments " comments, " answers " answers, " wrong + 0 " misplaced"
    exit !(comments == 750 && answers == 1000 && wrong == 0)
  }
' out
