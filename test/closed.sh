#!/bin/sh
# Runs the built program on 300 links, with 1,000 ranges, one of which closes many links' channel.
set -eu

python3 - > network.json <<'PYTHON'
import json, os

def end(mast, path):
    return {"mast": f"m{mast}", "url": f"http://127.0.0.1:{os.environ['PORT']}/{path}"}

links = [
    {
        "name": f"l{i}",
        "near": end(i // 3, f"{i}/near"),
        "far": end(i + 1, f"{i}/far"),
        "width": 20,
        "frequencies": list(range(5180, 5500, 20)),
    }
    for i in range(300)
]
closed = [f"{mhz}-{mhz + 5}" for mhz in range(6000, 6999)] + ["5230-5250"]
policy = {"poll_seconds": 3, "reversal_seconds": 30}
print(json.dumps({"home": "m0", "closed_mhz": closed, "policy": policy, "links": links}))
PYTHON

test "$("$PROGRAM" check | grep -c ' (closed: 5240)$')" = 300

python3 "$(dirname "$0")/../demo/radios.py" network.json 240 &
radios=$!
trap 'kill ${keeper-} $radios 2> /dev/null || true' EXIT

until "$PROGRAM" status > status; do
  kill -0 "$radios" || { tail status; exit 1; }
  sleep 1
done

on_closed=$(grep -c ' on 5240/20' status)
: > log
timeout 240 "$PROGRAM" run 2> log &
keeper=$!

until [ "$(grep -c 'was kept' log)" = "$on_closed" ]; do
  kill -0 "$keeper" || { tail log; exit 1; }
  sleep 1
done

kill "$keeper"
wait "$keeper"
"$PROGRAM" status > status
test "$(grep -c ' on 5240/20' status)" = 0
test "$("$PROGRAM" history | grep -c ' 5240/20 > .* off a closed channel: kept$')" = "$on_closed"
