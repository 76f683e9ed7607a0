#!/bin/sh
# Measures the peak memory of the largest runs with no loss. A column has to fit in 5 GB in speculate
# mode, and in 2 GB in confirm mode. Run it from the project's top, after `stet build`. It needs GNU
# time. It also fails unless every request completes and the audit passes.
#
#   slow/memory.sh quick   Makes eight of the runs, in about a minute and a half. Use it after any
#                          change to the nodes or the simulator.
#   slow/memory.sh         Makes them all, in about a quarter of an hour. Use it after changing what a
#                          message carries, what a node keeps or how waits are counted.
set -eu

case ${1:-all} in
  quick) delays=10 faults=0 ;;
  # With a delay of 1, all the clients move in step. A late fault changes leader on a long history.
  all) delays='1 10 4294967295' faults='0 18000 18500' ;;
  *) echo 'usage: slow/memory.sh [quick]' >&2; exit 2 ;;
esac

peak=$(mktemp)
trap 'rm -f "$peak"' EXIT
failures=0

# Takes a mode, and then the other options.
measure() {
  case $1 in
    speculate) limit=5000 ;;
    confirm) limit=2000 ;;
  esac

  env time -f '%M %e' -o "$peak" "${PROGRAM:-tmp/main}" --mode "$@" > /dev/null
  read -r kibibytes seconds < "$peak"
  megabytes=$((kibibytes * 1024 / 1000000))
  verdict=ok
  if [ "$megabytes" -gt "$limit" ]; then
    verdict=OVER
    failures=$((failures + 1))
  fi

  printf '%-4s %5d MB %6s s  --mode %s\n' "$verdict" "$megabytes" "$seconds" "$*"
}

crowd='--clients 1000 --documents 20'
for mode in speculate confirm; do
  for delay in $delays; do
    measure $mode $crowd --delay $delay --primary honest
    for primary in silent two-faced; do
      for fault_after in $faults; do
        measure $mode $crowd --delay $delay --primary $primary --fault-after $fault_after
      done
    done
  done

  # In confirm mode, the victim gets no orders, and keeps all that the others endorse and acknowledge.
  measure $mode --clients 1 --documents 20000 --primary two-faced
done

# --runs has no limit, and with so long a delay, nearly every wait is different.
if [ "${1:-all}" = all ]; then
  measure confirm --clients 1 --documents 10 --primary honest --delay 4294967295 --runs 2000000
fi

[ "$failures" -eq 0 ]
