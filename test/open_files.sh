#!/bin/sh
# Runs the built program, $PROGRAM, with a low limit on open files. Stalled calls mustn't be able to
# take them all, so a worker with that many jobs won't start.
set -eu

ulimit -n 256
export PRODUCTION_URL="$URL" PRINTER_URL="$URL"
code=0
"$PROGRAM" run no-desk --jobs 193 2> errors || code=$?
[ "$code" = 1 ]
grep -q -e '--jobs must be at least 64 below the limit on open files, 256$' errors
"$PROGRAM" run no-desk --jobs 192 2>&1 | grep -q 'no plan has been submitted'
