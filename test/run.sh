#!/bin/sh
# Runs the built program, $PROGRAM, on the demo's radios. It starts in an empty folder.
set -eu

demo=$(dirname "$0")/../demo
sed "s/:8470/:$PORT/; s/\"reversal_seconds\": 10/\"reversal_seconds\": 60/" \
  "$demo/network.json" > network.json

# Waits for a command of the keeper's to print a line.
await() {
  for _ in $(seq 150); do
    if "$PROGRAM" "$1" | grep -q "$2"; then return; fi
    sleep 0.3
  done
  echo "$1 never printed '$2'"
  exit 1
}

"$PROGRAM" check | grep -qx 'clinic: town > hill > market > clinic'

python3 "$demo/radios.py" network.json 100 hill &
radios=$!
trap 'kill $radios ${keeper:-} 2> /dev/null || true' EXIT
await status '^hill: poor on 5180/20, 5 dB$'

timeout 100 "$PROGRAM" run &
keeper=$!
await history ' market 5200/20 > 5220/20 to make room for hill: kept$'
await history ' hill 5180/20 > 5200/20 at 5 dB: kept$'
kill "$keeper"
wait "$keeper"
keeper=

"$PROGRAM" status
