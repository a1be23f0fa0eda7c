#!/bin/sh
# Runs README.md's examples in order, and expects each reply that it shows.
set -eu
export TZ=UTC

dock() { "$PROGRAM" "$@"; }

readme="$(dirname "$0")/../README.md"
blocks() { sed -n "/^\`\`\`$1/,/^\`\`\`\$/p" "$readme" | grep -v '^```'; }

blocks sh > commands
blocks text | grep . > shown
. ./commands > printed
if grep -vxFf printed shown; then
  echo "README.md shows these lines, but its examples don't print them"
  exit 1
fi
