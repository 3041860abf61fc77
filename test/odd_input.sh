#!/bin/sh
# The built game survives input that isn't text, a huge line, and input that ends early.
set -eu

{
  printf '\377\376\000\n'
  head -c 5000000 /dev/zero | tr '\0' 'x'
  printf '\nsuppose'
  yes ' saw a1-b1, freeze a1-b1,' | head -n 100000 | tr -d '\n'
  printf '\r\nSLEEP\r\n'
} | "$PROGRAM" --seed 5 > out
test "$(grep -c 'Not a recognized field procedure' out)" = 2
grep -q '^Happy couples: [012] of 4\.$' out

for verb in 'post mei' dismiss watch; do
  printf '%s' "$verb"
  yes ' at b2' | head -n 800000 | tr -d '\n'
  echo
done | "$PROGRAM" --seed 5 > out
grep -q '^Post whom, and where?' out
grep -q '^Who? PEOPLE' out
grep -q '^I followed the verb' out

for word in when to; do
  printf 'when'
  yes " $word" | head -n 1000000 | tr -d '\n'
  echo ' north'
done | "$PROGRAM" --seed 5 > out
grep -q '^When what?' out
grep -q '^That would take 10 minutes' out

"$PROGRAM" < /dev/null > out
grep -q 'Night no\. [0-9]' out
