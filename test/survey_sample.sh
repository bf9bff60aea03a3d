#!/bin/sh
# Dives with one order in ten, to notice any change that makes slow/survey.sh's last run out of date.
set -eu
work=$(mktemp -d)
trap 'rm -rf "$work"' EXIT

stet build tools/survey/main.stet -o "$work/survey"
"$work/survey" sample >"$work/found"

cat >"$work/surveyed" <<'END'
Monterey Canyon: 8857 dives, 6922987 beats, 391753 m
Gulf Stream: 8857 dives, 6891383 beats, 342540 m
Ningaloo Deep: 8857 dives, 5983505 beats, 252931 m
The water is followed for 192 m behind the head.
END

if ! diff "$work/surveyed" "$work/found"; then
  echo "The dives have changed, so saved logbooks and shared links no longer match them."
  echo "If that's meant, get slow/survey.sh to pass, and then put the new totals in this script."
  exit 1
fi
