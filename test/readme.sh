#!/bin/sh
# Runs the commands in README.md's console blocks, which have to print just what's shown.
. "$(dirname "$0")/helpers.sh"

project=$(dirname "$0")/..
mkdir tmp example
cp "$project"/example/*.csv example
ln -s "$PROGRAM" tmp/holiday-prices

awk '/^```/ { is_shown = $0 == "```console"; next } is_shown' "$project/README.md" > shown
sed -n 's/^\$ //p' shown > commands
expect_text commands --corrected
grep -v '^\$ ' shown > expected
sh commands 2>&1 | diff expected -
