#!/bin/sh
# Runs the built program on 300 links, with 1,000 ranges, one of which closes many links' channel.
set -eu
. "$(dirname "$0")/helpers.sh"

unused=$(for mhz in $(seq 6000 6998); do printf '"%d-%d", ' "$mhz" $((mhz + 5)); done)
describe_300_links '{
  "closed_mhz": ['"$unused"'"5230-5250"],
  "policy": {"poll_seconds": 3, "reversal_seconds": 30}
}'

test "$("$PROGRAM" check | grep -c ' (closed: 5240)$')" = 300

python3 "$demo/radios.py" network.json 240 &
radios=$!
trap 'kill ${keeper-} $radios 2> /dev/null || true' EXIT

until "$PROGRAM" status > status; do
  kill -0 "$radios" || { tail status; exit 1; }
  sleep 1
done

on_closed=$(grep -c ' on 5240/20' status)
: > log
timeout 240 "$PROGRAM" run 2> log &
keeper=$!

until [ "$(grep -c 'was kept' log)" = "$on_closed" ]; do
  kill -0 "$keeper" || { tail log; exit 1; }
  sleep 1
done

kill "$keeper"
wait "$keeper"
"$PROGRAM" status > status
test "$(grep -c ' on 5240/20' status)" = 0
test "$("$PROGRAM" history | grep -c ' 5240/20 > .* off a closed channel: kept$')" = "$on_closed"
