#!/bin/sh
# Submits a plan with the built program, $PROGRAM, and reads it back. It runs in an empty folder.
set -eu

echo '{"editions": {}, "pages": {"front": {"text": "storm"}}}' > plan.json
"$PROGRAM" submit desk plan.json
"$PROGRAM" status desk | grep -q '^page front: copy waiting'
"$PROGRAM" --help | grep -q usage

# Stalled calls mustn't be able to take every open file, so a worker with that many won't start.
ulimit -n 256
export PRODUCTION_URL="$URL" PRINTER_URL="$URL"
code=0
"$PROGRAM" run no-desk --jobs 193 2> errors || code=$?
[ "$code" = 1 ]
grep -q -e '--jobs must be at least 64 below the limit on open files, 256$' errors
"$PROGRAM" run no-desk --jobs 192 2>&1 | grep -q 'no plan has been submitted'
