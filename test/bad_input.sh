#!/bin/sh
set -e
# Gives the built program input that no player would type.
. "$(dirname "$0")/helpers.sh"

# A huge line, and one that isn't text, are refused like any other mistake.
bad_lines() {
  { head -c 10000000 /dev/zero | tr '\0' x; printf '\n\377\376\n'; } | "$PROGRAM" > game
  [ "$(count "^That isn't a move")" = 2 ] || fail "a bad line wasn't refused"
}
check bad_lines

# Input that can't be read isn't taken for quitting.
unreadable_input() {
  status=0
  "$PROGRAM" < . > game 2>&1 || status=$?
  [ "$status" = 1 ] || fail "a failed read exited with $status"
}
check unreadable_input
