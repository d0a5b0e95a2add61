#!/bin/sh
# Runs a book that's longer than War and Peace, with 6,000 notes in reverse order, through $PROGRAM.
set -eu

awk 'BEGIN {
  for (chapter = 1; chapter <= 100; chapter++) {
    print "Chapter " chapter "\n"
    for (n = 1; n <= 500; n++) print "“Is crate c" chapter "x" n " here?” Dr. Reyes asked. The hold was dark.\n"
  }
}' > book

awk 'BEGIN {
  for (chapter = 100; chapter >= 1; chapter--) {
    for (n = 500; n >= 1; n -= 10) print chapter " | 1:00 | c" chapter "x" n " | slurred"
    for (n = 1; n <= 5; n++) print chapter " | 1:00 | the hold | everywhere\n" chapter " | 1:00 | the moon | nowhere"
  }
}' > notes

code=0
"$PROGRAM" book notes > sheet || code=$?
test "$code" = 1
grep -qx '6,000 notes: 5,000 in 5,000 retakes, 1,000 set aside.' sheet

# Each note is there once.
sed -n 's/^  \* \[note \([0-9]*\)\].*/\1/p' sheet | sort -n > listed
seq 6000 | cmp - listed

# The retakes are whole sentences, in book order.
awk 'BEGIN {
  for (chapter = 1; chapter <= 100; chapter++)
    for (n = 10; n <= 500; n += 10) print "    “Is crate [[c" chapter "x" n "]] here?” Dr. Reyes asked."
}' > expected
grep '^    “Is crate' sheet | cmp - expected

# Two all notes mark 100,000 places, but for the 5,000 that exceptions spare.
awk 'BEGIN {
  print "* | all | Reyes | say RAY-es"
  for (chapter = 100; chapter >= 1; chapter--)
    for (n = 500; n >= 1; n -= 10) print chapter " | except | c" chapter "x" n " here? Dr. [[Reyes]]"
  print "1..100 | all | hold"
}' > notes

"$PROGRAM" book notes > sheet
grep -qx '5,002 notes: 2 in 95,000 retakes, 5,000 exceptions, 0 set aside.' sheet
grep -q '^    45,000 places, in retakes 1, 3, 5, ' sheet
sed -n 's/^  \* \[note \([0-9]*\)\].*/\1/p' sheet > listed
seq 5002 | cmp - listed

awk 'BEGIN {
  for (chapter = 1; chapter <= 100; chapter++)
    for (n = 1; n <= 500; n++) {
      if (n % 10) print "    “Is crate c" chapter "x" n " here?” Dr. [[Reyes]] asked."
      print "    The [[hold]] was dark."
    }
}' > expected
grep -e '^    “Is crate' -e '^    The ' sheet | cmp - expected

# With --join, only a spared sentence or a chapter's end stops a retake. The same text is read.
"$PROGRAM" --join book notes > joined
grep -qx '5,002 notes: 2 in 5,100 retakes, 5,000 exceptions, 0 set aside.' joined
tr -s ' \n' '\n\n' < expected > expected_words
sed -n '/^Retake 1 /,$p' joined | grep '^    ' | tr -s ' \n' '\n\n' | cmp - expected_words

# The first note lists just the retakes that point back to it.
awk '/^Retake / { number = $2 } /\[see note 1\]/ { print number }' joined > pointing
test "$(wc -l < pointing)" -eq 5000
sed -n '/^    45,000 places, in retakes /,/^$/p' joined | sed 's/.*retakes//' | grep -oE '[0-9]+' | cmp - pointing

# Without its headings and blank lines, the book is one paragraph, and all of it is one retake.
grep '^“' book > paragraph
printf '%s\n' '* | all | Reyes' '* | all | hold' > notes
"$PROGRAM" --join paragraph notes > joined
grep -qx '2 notes: 2 in 1 retake, 0 set aside.' joined
test "$(grep -c 'see note' joined)" -eq 2
test "$(grep -oF -e '[[Reyes]]' -e '[[hold]]' joined | wc -l)" -eq 100000

# In one paragraph of 550,000 words with no quotes, each question keeps its tag.
awk 'BEGIN { for (n = 1; n <= 55000; n++) print "_Why me?_ I asked myself. The hold was very dark." }' > paragraph
echo '* | all | Why' > notes
"$PROGRAM" paragraph notes > sheet
test "$(grep -cxF '    _[[Why]] me?_ I asked myself.' sheet)" -eq 55000
