#!/bin/sh
# Traces 10,000 causes through the built program, in the shapes that have the most routes.
set -eu

expect_count() {
  count=$(grep -c -- "$2" "$1") || true
  [ "$count" = "$3" ] || { echo "expected $3 of '$2' in $1, but got $count"; exit 1; }
}

trace() {
  cat > notes
  "$PROGRAM" notes --report --out report
  "$PROGRAM" notes --trace --out fish.svg
  [ "$(tail -n 1 fish.svg)" = '</svg>' ]
}

# 5,000 roots drive one cause, and it drives 5,000 symptoms under 100 headings, each with its own
# voter. Ana votes for three of them too, so that only those are gold.
awk 'BEGIN {
  print "Late"
  for (i = 0; i < 5000; i++) {
    if (i % 50 == 0) print "Heading " i
    print " Symptom " i " [voter " i (i < 3 ? ", Ana" : "") "]\n  Hub"
  }
  for (i = 0; i < 5000; i++) print "   Root " i
}' | trace
expect_count report '^1\. .*\[5001 backers; drives Heading 0 · .* · Heading 4950\]$' 5000
expect_count report '^#.*\[2 votes; from #5002, .*, #10001\]$' 3
expect_count fish.svg 'class="star"' 5001

# One circle of 10,000 causes, each written twice.
awk 'BEGIN {
  print "Late\nStaff"
  for (i = 0; i < 10000; i++) print " Cause " i " [voter " i "]\n  Cause " (i + 1) % 10000
}' | trace
expect_count report '^1\. #1 Cause 0 + .* + #10000 Cause 9999 \[circle; 10000 backers; drives Staff\]$' 1
expect_count report 'a root\]$' 10000
expect_count fish.svg 'class="star"' 20001

# 10,000 roots. The later half have the even numbers written on them, from the highest down, so the
# earlier half are left with the odd ones.
awk 'BEGIN {
  print "Late\nStaff"
  for (i = 1; i < 10000; i += 2) print " Cause " i
  for (i = 10000; i > 0; i -= 2) print " #" i " Cause " i
}' | trace
awk 'BEGIN {
  print "Late\n\nOther roots"
  for (i = 1; i <= 10000; i++) print "1. #" i " Cause " i " [0 backers; drives Staff]"
}' | cmp - report
