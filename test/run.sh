#!/bin/sh
# Runs the built program, $PROGRAM, on a small heat and on one far larger than any real one.
set -eu

rules() { printf 'judges 5\nadvance 1\npenalty halve\n'; }

{
  rules
  printf 'surfer Red\nsurfer Blue\nwave Red 6 6.5 6.5 6.5 7\n'
} > small.heat
"$PROGRAM" small.heat > out
grep -q '^1  *Red .* advancing$' out
grep -q '^2  *Blue .* needs 6.53$' out

code=0
echo 'judges 2' | "$PROGRAM" > out 2> err || code=$?
[ "$code" = 1 ]
[ ! -s out ]
grep -q '^heatscore: line 1: ' err

# Results that can't be written aren't taken for a success.
if [ -w /dev/full ]; then
  code=0
  "$PROGRAM" small.heat > /dev/full 2> err || code=$?
  [ "$code" = 3 ]
  grep -q '^heatscore: the output is incomplete: ' err
fi

# 100 surfers have the same 50 waves, so every countback runs to its end.
{
  rules
  awk 'BEGIN {
    for (surfer = 0; surfer < 100; surfer++) {
      print "surfer", surfer
      for (wave = 0; wave < 50; wave++) print "wave", surfer, "5 5 5 5 5"
    }
  }'
} > large.heat
"$PROGRAM" large.heat > out
[ "$(grep -c '^1 (tie) .* tied at the cut, needs 0.03$' out)" = 100 ]
"$PROGRAM" --announce large.heat > out
[ "$(grep -c '^[0-9]*: for .*, needs 0.03\.$' out)" = 9900 ]

# With a limit, they're still tied, but nobody has a wave left to settle it.
echo 'limit 10' >> large.heat
"$PROGRAM" --announce large.heat > out
[ "$(grep -c '^1 (tie) .* tied at the cut, no waves left$' out)" = 100 ]
[ "$(grep -c '^[0-9]*: wave [0-9]* is over the limit' out)" = 4000 ]
[ "$(grep -c '^[0-9]*: for .*, no waves left\.$' out)" = 9900 ]

# The announcer is live, so six surfers with fifteen waves each get a second. Thirteen judges can give
# every hundredth, and nobody here can gain a place in one wave, so every line takes the longest search.
{
  printf 'judges 13\nadvance 2\npenalty halve\n'
  awk 'BEGIN {
    split("0.1 5.1 7.6 8.9 9.5 9.8", marks)
    for (surfer = 1; surfer <= 6; surfer++) {
      print "surfer", surfer
      for (wave = 0; wave < 15; wave++) {
        printf "wave %d", surfer
        for (judge = 0; judge < 13; judge++) printf " %s", marks[surfer]
        print ""
      }
    }
  }'
} > live.heat
timeout 1 "$PROGRAM" --announce live.heat > out
[ "$(grep -c 'needs two waves of .*, or any two that bring the total to ' out)" = 15 ]
