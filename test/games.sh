#!/bin/sh
set -e
# Plays whole games through the built program.
. "$(dirname "$0")/helpers.sh"

# Fails unless `game` holds a whole game.
expect_whole_game() {
  [ "$(count 'wins, [0-9]+ to [0-9]+\.$|a draw')" = 1 ] || fail "the game didn't end"
  turns=$(count '^(Ash|Ivy) lays')
  [ "$(count '^Sky')" = $((turns + 1)) ] || fail "a turn didn't print the wall"
  sections=$(count 'tear away')
  [ "$(count '^(Ash|Ivy) (catches|lets it go)')" = $((2 * sections)) ] || fail "a catch is missing"

  # The last picture has to account for the scores that are printed under it.
  awk -v RS= '/Offer/ { last = $0 } END { print last }' game > position
  for mason in Ash Ivy; do
    drawn=$(grep -oE "[1-7] $mason [-+]" position | awk '{ sum += $1 } END { print sum + 0 }')
    grep -qE "^$mason +$drawn point" position || fail "$mason's score doesn't match the picture"
  done
}

# A master finishes a game against each strength, from small and extreme seeds.
each_strength() {
  for seed in 1 2 -9223372036854775808 9223372036854775807; do
    for level in apprentice journeyman master; do
      "$PROGRAM" --seed="$seed" --ash master --ivy "$level" < /dev/null > game
      expect_whole_game
    done
  done
}
check each_strength

# A seed repeats a masters' game.
repeated_seed() {
  for output in game again; do
    "$PROGRAM" --seed=9223372036854775807 --ash master --ivy master < /dev/null > "$output"
  done
  cmp game again
}
check repeated_seed

# Three fresh games have the same seed once in a trillion tries.
fresh_seeds() {
  for _ in 1 2 3; do "$PROGRAM" < /dev/null | tail -n 1; done | sort -u > game
  [ "$(count 'use --seed')" -gt 1 ] || fail "every fresh game is the same"
}
check fresh_seeds

# This player takes every hint, over pipes, so each prompt has to arrive before it's answered.
hinted_game() {
  mkfifo moves
  timeout 120 "$PROGRAM" --seed 3 < moves | tee game | {
    exec 3> moves
    reply=hint
    while IFS= read -r line; do
      case $line in
        'A master would play: '*) reply=${line#*: } ;;
        'Ash, '*) printf '%s\n' "$reply" >&3; reply=hint ;;
      esac
    done
  }
  expect_whole_game
}
check hinted_game

# The computer finishes a game of each length, and its record resumes at the same ending.
each_length() {
  for pieces in $(seq 3 29); do
    if [ "$pieces" -le 8 ]; then level=master; else level=journeyman; fi
    "$PROGRAM" --seed 20 --pieces "$pieces" --ash "$level" --ivy "$level" \
      --record "record$pieces" < /dev/null > game
    expect_whole_game
    tail -n 7 game > ending
    "$PROGRAM" --resume "record$pieces" < /dev/null | tail -n 7 | cmp - ending
  done
}
check each_length
