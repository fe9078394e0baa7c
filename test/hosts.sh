#!/bin/sh
# Builds the library and its C++ callers, and runs them. It runs in the package's folder.
set -eu

stet build --lib c titration.stet -o dist/c
gcc -O2 -c dist/c/titration_rt.c -o dist/titration_rt.o

compile() {
  g++ -std=c++20 -O2 -Wall -Wextra -Werror -isystem dist/c "hosts/cpp/$1.cpp" \
    dist/titration_rt.o dist/c/libtitration.a -pthread -o "dist/$1"
}

compile tests
dist/tests

compile tutor
echo 's f 40. c 5. r 16d 9. d 4. d p 4. r' | dist/tutor > dist/lesson.txt
diff hosts/cpp/lesson.txt dist/lesson.txt

echo 'g s f 37. t 47. c z 4. r d 4. r' | dist/tutor > dist/guided_lesson.txt
diff hosts/cpp/guided_lesson.txt dist/guided_lesson.txt

echo 'a s 417d 10. d 2. a 8. a 2. d a 3.' | dist/tutor > dist/repeated_lesson.txt
diff hosts/cpp/repeated_lesson.txt dist/repeated_lesson.txt

# A key that means nothing, or a number with no key, ends the lesson at once.
expect_refusal() {
  status=0
  echo "$1" | dist/tutor > dist/heard.txt 2> dist/errors.txt || status=$?
  [ "$status" = 2 ]
  [ "$(cat dist/heard.txt)" = "$2" ]
  [ "$(cat dist/errors.txt)" = 'The keys are d, f, t, c, s, v, h, r, p, g, a, z and a period.' ]
}

expect_refusal 'd x r' '  0.0 s  The flask is colorless.'
expect_refusal '0d r 5' '  0.0 s  The flask is colorless.
  0.0 s  [0.00 mL in 0 drops]'

# A cloud that has gone or changed color is repeated as past, even while it's being spoken.
echo 'g s 415d 20. d . a' | dist/tutor | grep -qF '21.0 s  Earlier, a wide cloud, pink.'
echo 'v 399d 70. g s f 1. c a d 3.' | dist/tutor | grep -qF '71.0 s  Earlier, a huge cloud, faint pink. (interrupting)'

# Guidance that's switched off again leaves no trace.
echo '2g s f 40. c 5. r 16d 9. d 4. d p 4. r' | dist/tutor | grep -v guidance | diff hosts/cpp/lesson.txt -

sizes=$(echo 'v 300d 9. d z 99d 9. d z 9d 9. d z 5d 9. d z' | dist/tutor | grep -o '\[size.*' | tr -d '\n')
[ "$sizes" = '[size: none][size: patch][size: wide][size: huge]' ]

# The keys end while the burette's news is being spoken, and the end point is waiting behind it.
echo 'v 1000d .' | dist/tutor | grep -q 'Now pink, and it stays'
echo 'v 1000d . 1000a' | dist/tutor | tail -n 1 | grep -q 'Now pink, and it stays'

# However far speech is behind when the keys end, all that mustn't be lost is still told. The 418th
# drop is the end point, and any more turn the flask pink within a second, so a longer wait should
# add nothing.
lasting_news() { echo "$1" | dist/tutor | grep -E 'stays|Earlier|empty'; }

for first_drops in 18 19 30; do
  for pause in 0 1 2 3; do
    for last_drops in 1 2 20 1000; do
      keys="v 400d 5. ${first_drops}d $pause. ${last_drops}d ."
      if [ "$(lasting_news "$keys")" != "$(lasting_news "$keys 60.")" ]; then
        echo "news was lost after the keys: $keys" >&2
        exit 1
      fi
    done
  done
done
