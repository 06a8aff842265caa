# What the scripts in this folder share. Each tries the built program, $PROGRAM, and sends what it
# prints to the file `game`.

count() { grep -cE "$1" game || true; }
fail() { echo "$1"; tail -n 30 game; exit 1; }

# Runs a function in a shell and an empty folder of its own, so that it can't lean on another.
check() (
  mkdir "$1"
  cd "$1"
  "$1"
)
