#!/bin/sh
# Measures the peak memory of the largest runs with no loss. A column has to fit in 5 GB in speculate
# mode, and in 2 GB in confirm mode. Run it from the project's top, after `stet build`. It needs GNU
# time.
set -eu

peak=$(mktemp)
trap 'rm -f "$peak"' EXIT
failures=0

# Takes a mode, and then the other options.
measure() {
  case $1 in
    speculate) limit=5000 ;;
    confirm) limit=2000 ;;
  esac

  env time -f '%M %e' -o "$peak" "${PROGRAM:-tmp/main}" --mode "$@" > /dev/null
  read -r kibibytes seconds < "$peak"
  megabytes=$((kibibytes * 1024 / 1000000))
  verdict=ok
  if [ "$megabytes" -gt "$limit" ]; then
    verdict=OVER
    failures=$((failures + 1))
  fi

  printf '%-4s %5d MB %6s s  --mode %s\n' "$verdict" "$megabytes" "$seconds" "$*"
}

crowd='--clients 1000 --documents 20'
measure speculate $crowd --primary silent --delay 1
measure speculate $crowd --primary silent --fault-after 18500
measure speculate $crowd --primary two-faced --fault-after 18000 --delay 1
measure confirm $crowd --primary honest --delay 1

[ "$failures" -eq 0 ]
