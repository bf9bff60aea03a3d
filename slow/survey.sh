#!/bin/sh
# Runs every dive that a player can ask for. It fails if one panics or outgrows the water that's
# followed, or if the table in README.md is out of date.
set -eu
work=$(mktemp -d)
trap 'rm -rf "$work"' EXIT

stet build tools/survey/main.stet -o "$work/survey"
"$work/survey" >"$work/table"
grep -A 4 '^| Sea |' README.md | diff - "$work/table"
