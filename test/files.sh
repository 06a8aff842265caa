#!/bin/sh
set -e
# Saves, resumes and records with real files: pipes, huge ones and odd names.
. "$(dirname "$0")/helpers.sh"

# A save can go outside the working folder.
save_outside() {
  mkdir inner
  (cd inner && printf -- '-3 a1\nsave ../My Game.txt\n' | "$PROGRAM" --seed 20 --ivy human) > game
  printf 'bricks 1\nseed 20\nash human\nivy human\n-3 a1\n' | cmp - 'My Game.txt'
}
check save_outside

# A save doesn't wait on a pipe.
save_over_pipe() {
  mkfifo pipe
  printf 'save pipe\nmoves\n' | timeout 60 "$PROGRAM" > game
  [ "$(count "^Won't replace pipe")" = 1 ] && [ -p pipe ] || fail "a pipe wasn't refused"
  [ "$(count '^No moves yet')" = 1 ] || fail "play didn't go on"
}
check save_over_pipe

# A save finds the seed line past a million blank lines.
save_over_padded_file() {
  { echo 'bricks 1'; yes '' | head -n 1000000; echo 'seed 20'; } > padded
  echo 'save padded' | "$PROGRAM" --seed 7 > game
  [ "$(count "^Won't replace padded")" = 1 ] || fail "another game wasn't refused"
  echo 'save padded' | "$PROGRAM" --seed 20 > game
  [ "$(count '^Saved the game in padded')" = 1 ] || fail "this game wasn't replaced"
}
check save_over_padded_file

# Stet's paths use U+10FEE9 to stand for the byte E9, but a name may really have that character.
save_by_odd_name() {
  name=$(printf 'caf\364\217\273\251')
  printf 'save %s\n' "$name" | "$PROGRAM" > game
  "$PROGRAM" --resume "$name" < /dev/null > game || fail "a save didn't resume by its name"
}
check save_by_odd_name

# A record doesn't wait on a pipe that has taken its file's place.
record_over_pipe() {
  status=0
  {
    for _ in $(seq 300); do [ -e piped ] || sleep 0.1; done
    rm piped && mkfifo piped && echo '-3 a1'
  } | timeout 60 "$PROGRAM" --seed 20 --ivy human --record piped > game 2>&1 || status=$?
  [ "$status" = 1 ] && [ -p piped ] || fail "a record over a pipe exited with $status"
  [ "$(count 'has changed')" = 2 ] || fail "a pipe wasn't reported"
}
check record_over_pipe

# A masters' game goes on the same way from a cut record, past a million blank lines.
resume_padded_record() {
  "$PROGRAM" --seed=-9223372036854775808 --ash master --ivy master --record whole \
    < /dev/null > game
  { head -n 10 whole; yes '' | head -n 1000000; sed -n 11,20p whole; } > cut
  "$PROGRAM" --resume cut --record cut < /dev/null > game
  cmp whole cut
}
check resume_padded_record
