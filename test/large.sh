#!/bin/sh
# Runs the built program on 300 links, 100 of which meet interference at once.
set -eu
. "$(dirname "$0")/helpers.sh"

describe_300_links '{
  "policy": {"poll_seconds": 3, "poor_polls": 2, "reversal_seconds": 30, "retry_seconds": 1}
}'

python3 "$demo/radios.py" network.json 240 $(seq -f 'l%g' 200 299) &
radios=$!
: > log
timeout 240 "$PROGRAM" run 2> log &
keeper=$!
trap 'kill $keeper $radios 2> /dev/null || true' EXIT

until [ "$(grep -c 'was kept' log)" = 100 ]; do
  kill -0 "$keeper" || { tail log; exit 1; }
  sleep 1
done

kill "$keeper"
wait "$keeper"
"$PROGRAM" status > status
test "$("$PROGRAM" history | grep -c ': kept$')" = 100
