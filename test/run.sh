#!/bin/sh
# Tries the built program, $PROGRAM, in an empty folder.
set -eu

printf 'logger oxylog\ndelete *.tmp\n' > relief.plan
"$PROGRAM" .
