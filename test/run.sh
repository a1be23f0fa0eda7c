#!/bin/sh
# Runs the built program, $PROGRAM, in an empty folder.
set -eu

"$PROGRAM" init --floor 60 > /dev/null
"$PROGRAM" setup | grep -q 'The floor has 60 positions'
"$PROGRAM" --help | grep -q usage
