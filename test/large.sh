#!/bin/sh
# Runs notes that are far larger than a meeting's, in each direction, through the built program.
set -eu

# Draws the notes on standard input, and checks how many bones the picture has.
expect_bones() {
  "$PROGRAM" --out fish.svg
  bones=$(grep -c '<line ' fish.svg)
  [ "$bones" = "$1" ] || { echo "expected $1 bones, but got $bones"; exit 1; }
  [ "$(tail -n 1 fish.svg)" = '</svg>' ]
}

# Ten headings, and 10,000 causes at four depths, each of which is listed twice.
awk 'BEGIN {
  print "Late"
  for (i = 0; i < 10000; i++) {
    if (i % 1000 == 0) print "Heading " i
    print substr("    ", 1, 1 + i % 4) "Cause " i % 5000 " [voter " i % 7 "]"
  }
}' | expect_bones 10011

# 500 headings.
awk 'BEGIN { print "Late"; for (i = 0; i < 500; i++) print "Heading " i "\n Cause" }' | expect_bones 1001

# One chain of causes, 2,000 deep.
awk 'BEGIN { print "Late"; for (i = 0; i < 2000; i++) { print indent "Cause " i; indent = indent " " } }' |
  expect_bones 2001

# A cause of 100,000 words.
awk 'BEGIN { printf "Late\nPeople\n"; for (i = 0; i < 100000; i++) printf " word" }' | expect_bones 3
