#!/bin/sh
# Checks that short power cuts in dense noise flash and fire twice just as often as README.md says.
set -e
out=$(mktemp -d)
trap 'rm -r "$out"' EXIT
stet build tests/noisy_cuts.stet -o "$out/noisy_cuts"

status=0
"$out/noisy_cuts" strays &
"$out/noisy_cuts" flips || status=1
wait $! || status=1
exit $status
