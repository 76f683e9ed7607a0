#!/bin/sh
# Checks README.md's figures against the built program, $PROGRAM.
set -eu

readme=$(dirname "$0")/../README.md

# Which mode wins changes with a run's length and with loss, so the comparison has to show all three.
for options in '' ' --documents 3' ' --loss 10'; do
  grep -qF -- "\$ tmp/main --mode both --runs 200$options |" "$readme" ||
    { echo "README.md doesn't show --mode both --runs 200$options"; exit 1; }
done
