#!/bin/sh
# Plays the built program to the end, without looking at the cards.
set -eu

# Draws, and then tries to drop every cloud that there is. One of them is in the hand. If the day
# has ended, `next` first begins another.
turns() {
  awk -v turns="$1" 'BEGIN {
    split("A B C F H M S V", kinds)
    for (turn = 0; turn < turns; turn++) {
      print "next"
      print "draw"
      for (height = 14; height >= 1; height--)
        for (kind = 1; kind <= 8; kind++) print "drop " kinds[kind] height
    }
  }'
}

# Nobody has more than 11 turns in a day.
turns $((100 * 11)) > moves
"$PROGRAM" --seed 5 --days 100 < moves > first
test "$(grep -c 'THE FORECAST$' first)" = 100
tail -n 1 first | grep -q ' wins'

# After the first, the days take the other three weathers in turn.
for weather in gale fog downpour; do
  test "$(grep -A 1 '^Total gloom' first | grep -c "^Tomorrow: $weather ")" = 33
done

# No line passes 80 columns, and no rival lets go the cloud that it has just taken.
test "$(grep -c '.\{81\}' first)" = 0
test "$(grep -c 'takes \(.*\) from the sky and drops \1\.$' first)" = 0

"$PROGRAM" --seed 5 --days 100 < moves > second
cmp first second

# Ten thousand slips in one turn leave no trace on the hundred days that follow.
printf 'draw\ndrop A12\n' > opening
awk 'BEGIN { for (slip = 0; slip < 5000; slip++) print "V7\nundo\nV13\nundo" }' > slips
cat opening moves | "$PROGRAM" --seed 7 --days 100 | sed -n '/^Hour 2 /,$p' > steady
cat opening slips moves | "$PROGRAM" --seed 7 --days 100 > slipped
test "$(grep -c '^Taken back: take V' slipped)" = 10000
grep -q '^=== Day 100 ' steady
tail -n "$(wc -l < steady)" slipped | cmp - steady

# Neither a huge line nor bytes that aren't text stop the game.
{ head -c 20000000 /dev/zero | tr '\0' x; printf '\n\377\376\ndraw\n'; } | "$PROGRAM" > odd
test "$(grep -c "don't follow" odd)" = 2
grep -q '^You draw ' odd
