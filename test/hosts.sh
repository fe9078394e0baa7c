#!/bin/sh
# Builds the library and its C++ callers, and runs them. It runs in the package's folder.
set -eu

stet build --lib c titration.stet -o dist/c
gcc -O2 -c dist/c/titration_rt.c -o dist/titration_rt.o

compile() {
  g++ -std=c++20 -O2 -Wall -Wextra -Werror -isystem dist/c "hosts/cpp/$1.cpp" \
    dist/titration_rt.o dist/c/libtitration.a -pthread -o "dist/$1"
}

# Gives these keys to the small caller, which has to exit with this status, or else with 0. The
# checks below look at the lesson that was played last.
play() {
  keys=$1
  status=0
  echo "$keys" | dist/tutor > dist/heard.txt 2> dist/errors.txt || status=$?
  expect_same 'the exit status' "${2:-0}" "$status"
}

fail() {
  printf '%s\n' "After the keys '$keys', $1" 'The small caller printed:' >&2
  cat dist/heard.txt dist/errors.txt >&2
  exit 1
}

expect_same() {
  [ "$2" = "$3" ] || fail "$1 should be \"$2\", but is \"$3\"."
}

expect_transcript() {
  diff "hosts/cpp/$1" "${2:-dist/heard.txt}" >&2 || fail "the lesson differs from hosts/cpp/$1."
}

expect_heard() {
  grep -qF "$1" dist/heard.txt || fail "the student should hear \"$1\""
}

compile tests
dist/tests

compile tutor
play 's f 40. c 5. r 16d 9. d 4. d p 4. r'
expect_transcript lesson.txt

play 'g s f 37. t 47. c z 4. r d 4. r'
expect_transcript guided_lesson.txt

play 'a s 417d 10. d 2. a 8. a 2. d a 3.'
expect_transcript repeated_lesson.txt

# A key that means nothing, or a number with no key, ends the lesson at once.
opening='  0.0 s  The flask is colorless.'
usage='The keys are d, f, t, c, s, v, h, r, p, g, a, z and a period.'

play 'd x r' 2
expect_same 'the lesson' "$opening" "$(cat dist/heard.txt)"
expect_same 'the error' "$usage" "$(cat dist/errors.txt)"

play '0d r 5' 2
expect_same 'the lesson' "$opening
  0.0 s  [0.00 mL in 0 drops]" "$(cat dist/heard.txt)"
expect_same 'the error' "$usage" "$(cat dist/errors.txt)"

# A cloud that has gone or changed color is repeated as past, even while it's being spoken.
play 'g s 415d 20. d . a'
expect_heard '21.0 s  Earlier, a wide cloud, pink.'

play 'v 399d 70. g s f 1. c a d 3.'
expect_heard '71.0 s  Earlier, a huge cloud, faint pink. (interrupting)'

# Guidance that's switched off again leaves no trace.
play '2g s f 40. c 5. r 16d 9. d 4. d p 4. r'
sed '/guidance/d' dist/heard.txt > dist/unguided.txt
expect_transcript lesson.txt dist/unguided.txt

play 'v 300d 9. d z 99d 9. d z 9d 9. d z 5d 9. d z'
expect_same 'the list of sizes' '[size: none][size: patch][size: wide][size: huge]' \
  "$(grep -o '\[size.*' dist/heard.txt | tr -d '\n')"

# The keys end while the burette's news is being spoken, and the end point is waiting behind it.
play 'v 1000d .'
expect_heard 'Now pink, and it stays.'

play 'v 1000d . 1000a'
expect_same 'the last line' 'Now pink, and it stays.' "$(tail -n 1 dist/heard.txt | sed 's/.* s  //')"

# However far speech is behind when the keys end, all that mustn't be lost is still told. The 418th
# drop is the end point, and any more turn the flask pink within a second, so a longer wait should
# add nothing.
lasting_news() { sed -nE '/stays|Earlier|empty/p' dist/heard.txt; }

for first_drops in 18 19 30; do
  for pause in 0 1 2 3; do
    for last_drops in 1 2 20 1000; do
      lesson="v 400d 5. ${first_drops}d $pause. ${last_drops}d ."
      play "$lesson 60."
      after_waiting=$(lasting_news)
      play "$lesson"
      expect_same 'the lasting news' "$after_waiting" "$(lasting_news)"
    done
  done
done
