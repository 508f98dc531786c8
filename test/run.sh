#!/bin/sh
# Tries the built program, $PROGRAM.
set -eu

"$PROGRAM" --help | grep -q usage
"$PROGRAM" < /dev/null | grep -q 'WHEELS FOR THE BAND ORGAN'
