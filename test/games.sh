#!/bin/sh
set -e
# Plays whole games through the built program, $PROGRAM.

count() { grep -cE "$1" game || true; }
fail() { echo "$1"; tail -n 30 game; exit 1; }

check_game() {
  [ "$(count 'wins, [0-9]+ to [0-9]+\.$|a draw')" = 1 ] || fail "the game didn't end"
  turns=$(count '^(Ash|Ivy) lays')
  [ "$(count '^Sky')" = $((turns + 1)) ] || fail "a turn didn't print the wall"
  sections=$(count 'tear away')
  [ "$(count '^(Ash|Ivy) (catches|lets it go)')" = $((2 * sections)) ] || fail "a catch is missing"

  # The last picture has to account for the scores that are printed under it.
  awk -v RS= '/Offer/ { last = $0 } END { print last }' game > position
  for mason in Ash Ivy; do
    drawn=$(grep -oE "[1-7] $mason [-+]" position | awk '{ sum += $1 } END { print sum + 0 }')
    grep -qE "^$mason +$drawn point" position || fail "$mason's score doesn't match the picture"
  done
}

for seed in 1 2 -9223372036854775808 9223372036854775807; do
  for level in apprentice journeyman master; do
    "$PROGRAM" --seed="$seed" --ash master --ivy "$level" < /dev/null > game
    check_game
  done
done

"$PROGRAM" --seed="$seed" --ash master --ivy master < /dev/null | cmp - game

# This player takes every hint, over pipes, so each prompt has to arrive before it's answered.
mkfifo moves
timeout 120 "$PROGRAM" --seed 3 < moves | tee game | {
  exec 3> moves
  reply=hint
  while IFS= read -r line; do
    case $line in
      'A master would play: '*) reply=${line#*: } ;;
      'Ash, '*) printf '%s\n' "$reply" >&3; reply=hint ;;
    esac
  done
}
check_game

# A huge line, and one that isn't text, are refused like any other mistake.
{ head -c 10000000 /dev/zero | tr '\0' x; printf '\n\377\376\n'; } | "$PROGRAM" > game
[ "$(count "^That isn't a move")" = 2 ] || fail "a bad line wasn't refused"

# Input that can't be read isn't taken for quitting.
status=0
"$PROGRAM" < . > game 2>&1 || status=$?
[ "$status" = 1 ] || fail "a failed read exited with $status"

# Three fresh games have the same seed once in a trillion tries.
for _ in 1 2 3; do "$PROGRAM" < /dev/null | tail -n 1; done | sort -u > game
[ "$(count 'use --seed')" -gt 1 ] || fail "every fresh game is the same"

# A save can go outside the working folder, and doesn't wait on a pipe.
mkdir inner
(cd inner && printf -- '-3 a1\nsave ../moves\nsave ../My Game.txt\n' |
  timeout 60 "$PROGRAM" --seed 20 --ivy human) > game
[ "$(count "^Won't replace ../moves")" = 1 ] || fail "a pipe wasn't refused"
printf 'bricks 1\nseed 20\nash human\nivy human\n-3 a1\n' | cmp - 'My Game.txt'

# A record doesn't wait on a pipe that has taken its file's place.
status=0
{
  for _ in $(seq 300); do [ -e piped ] || sleep 0.1; done
  rm piped && mkfifo piped && echo '-3 a1'
} | timeout 60 "$PROGRAM" --seed 20 --ivy human --record piped > game 2>&1 || status=$?
[ "$status" = 1 ] && [ -p piped ] || fail "a record over a pipe exited with $status"
[ "$(count 'has changed')" = 2 ] || fail "a pipe wasn't reported"

# A save finds the seed line past a million blank lines.
{ echo 'bricks 1'; yes '' | head -n 1000000; echo 'seed 20'; } > padded
echo 'save padded' | "$PROGRAM" --seed 7 > game
[ "$(count "^Won't replace padded")" = 1 ] || fail "another game wasn't refused"
echo 'save padded' | "$PROGRAM" --seed 20 > game
[ "$(count '^Saved the game in padded')" = 1 ] || fail "this game wasn't replaced"

# Stet's paths use U+10FEE9 to stand for the byte E9, but a name may really have that character.
name=$(printf 'caf\364\217\273\251')
printf 'save %s\n' "$name" | "$PROGRAM" > game
"$PROGRAM" --resume "$name" < /dev/null > game || fail "a save didn't resume by its name"

# A masters' game goes on the same way from a cut record, past a million blank lines.
"$PROGRAM" --seed=-9223372036854775808 --ash master --ivy master --record whole < /dev/null > game
{ head -n 10 whole; yes '' | head -n 1000000; sed -n 11,20p whole; } > cut
"$PROGRAM" --resume cut --record cut < /dev/null > game
cmp whole cut

# The computer finishes a game of each length, and its record resumes at the same ending.
for pieces in $(seq 3 29); do
  if [ "$pieces" -le 8 ]; then level=master; else level=journeyman; fi
  "$PROGRAM" --seed 20 --pieces "$pieces" --ash "$level" --ivy "$level" --record "short$pieces" \
    < /dev/null > game
  check_game
  tail -n 7 game > ending
  "$PROGRAM" --resume "short$pieces" < /dev/null | tail -n 7 | cmp - ending
done
