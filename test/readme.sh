#!/bin/sh
# Checks README.md's figures against the built program, $PROGRAM.
set -eu

readme=$(dirname "$0")/../README.md

# Which mode wins changes with a run's length and with loss, so the comparison has to show all three.
for options in '' ' --documents 3' ' --loss 10'; do
  grep -qF -- "\$ tmp/main --mode both --runs 200$options |" "$readme" ||
    { echo "README.md doesn't show --mode both --runs 200$options"; exit 1; }
done

# A block that begins with "$ tmp/main" has to show just what that command prints.
mkdir tmp
ln -s "$PROGRAM" tmp/main
awk '
  /^    \$ tmp\/main/ { n++; print substr($0, 7) > ("command." n); inside = 1; next }
  inside && /^    / { print substr($0, 5) > ("shown." n); next }
  { inside = 0; print > "prose" }
' "$readme"
for command in command.*; do
  sh "$command" | diff "shown.${command#command.}" - || { cat "$command"; exit 1; }
done

# Every wait that the text quotes has to be in one of those blocks.
for wait in $(tr '\n' ' ' < prose | grep -oE '[0-9][0-9.]* ms' | cut -d ' ' -f 1); do
  cat shown.* | tr -s ' ' '\n' | grep -qxF "$wait" ||
    { echo "no command in README.md prints $wait ms"; exit 1; }
done
