#!/bin/sh
# Runs the largest runs that README.md names, in both modes, which takes about a minute and a half.
# Run it from the project's top, after `stet build`. The program exits with 0 only if every request
# completed and the audit passed.
set -eu

"${PROGRAM:-tmp/main}" --mode both --clients 1000 --documents 20

# In confirm mode, the victim gets no orders, and keeps all that the others endorse and acknowledge.
"${PROGRAM:-tmp/main}" --mode both --primary two-faced --clients 1 --documents 20000
