#!/bin/sh
# Runs the built program on 300 links, 100 of which meet interference at once.
set -eu

python3 - > network.json <<'PYTHON'
import json, os

def end(mast, path):
    return {"mast": f"m{mast}", "url": f"http://127.0.0.1:{os.environ['PORT']}/{path}"}

links = [
    {
        "name": f"l{i}",
        "near": end(i // 3, f"{i}/near"),
        "far": end(i + 1, f"{i}/far"),
        "width": 20,
        "frequencies": list(range(5180, 5500, 20)),
    }
    for i in range(300)
]
policy = {"poll_seconds": 3, "poor_polls": 2, "reversal_seconds": 30, "retry_seconds": 1}
print(json.dumps({"home": "m0", "policy": policy, "links": links}))
PYTHON

python3 "$(dirname "$0")/../demo/radios.py" network.json 240 $(seq -f 'l%g' 200 299) &
radios=$!
: > log
timeout 240 "$PROGRAM" run 2> log &
keeper=$!
trap 'kill $keeper $radios 2> /dev/null || true' EXIT

until [ "$(grep -c 'was kept' log)" = 100 ]; do
  kill -0 "$keeper" || { tail log; exit 1; }
  sleep 1
done

kill "$keeper"
wait "$keeper"
"$PROGRAM" status > status
test "$("$PROGRAM" history | grep -c ': kept$')" = 100
