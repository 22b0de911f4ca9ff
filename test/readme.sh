#!/bin/sh
# Runs each command in README.md's console blocks, and expects just the output that's shown.
set -eu
. "$(dirname "$0")/tools.sh"

mkdir -p tmp
ln -s "$PROGRAM" tmp/main
ln -s "$tests/../example" example

readme_blocks console > shown
test -s shown
sed -n 's/^\$ //p' shown | while read -r command; do
  echo "\$ $command"
  sh -c "$command" 2>&1 || true  # run.sh checks the exit codes.
done > printed
diff shown printed
