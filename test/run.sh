#!/bin/sh
# Submits a plan with the built program, $PROGRAM, and reads it back. It runs in an empty folder.
set -eu

echo '{"editions": {}, "pages": {"front": {"text": "storm"}}}' > plan.json
"$PROGRAM" submit desk plan.json
"$PROGRAM" status desk | grep -q '^page front: copy waiting'
"$PROGRAM" --help | grep -q usage
