#!/bin/sh
# Runs the built program, $PROGRAM, on the demo's radios. It starts in an empty folder.
set -eu
. "$(dirname "$0")/helpers.sh"

sed "s/:8470/:$PORT/; s/\"reversal_seconds\": 10/\"reversal_seconds\": 60/" \
  "$demo/network.json" > network.json

"$PROGRAM" check | grep -qx 'clinic: town > hill > market > clinic'

python3 "$demo/radios.py" network.json 100 hill &
radios=$!
trap 'kill $radios ${keeper:-} 2> /dev/null || true' EXIT
await status '^hill: poor on 5180/20, 5 dB$'

timeout 100 "$PROGRAM" run &
keeper=$!
await history ' market 5200/20 > 5220/20 to make room for hill: kept$'
await history ' hill 5180/20 > 5200/20 at 5 dB: kept$'
kill "$keeper"
wait "$keeper"
keeper=

"$PROGRAM" status
