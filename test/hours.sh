#!/bin/sh
# Runs the built program on a chain of 1,000 links, each of which is busy for ten minutes of its own.
set -eu

python3 - > network.json <<'PYTHON'
import json

def end(mast, path):
    return {"mast": f"m{mast}", "url": f"http://127.0.0.1/{path}"}

def span(minute):
    day = ["mon", "tue", "wed", "thu", "fri", "sat", "sun"][minute // 1440]
    start, end = (f"{m // 60 % 24:02}:{m % 60:02}" for m in (minute, minute + 1))
    return f"{day} {start}-{end}"

links = [
    {
        "name": f"l{i}",
        "near": end(i, f"{i}/near"),
        "far": end(i + 1, f"{i}/far"),
        "width": 20,
        "frequencies": [5180, 5200],
        "busy_hours": [span(10 * (999 - i) + minute) for minute in range(10)],
    }
    for i in range(1000)
]
print(json.dumps({"home": "m0", "utc_offset": "+03:00", "links": links}))
PYTHON

"$PROGRAM" hours --at 2027-01-04T00:00:00+03:00 > hours
test "$(grep -c 'busy until' hours)" = 1000
grep -qx 'l0: busy until sun 22:40' hours
grep -qx 'l999: busy until mon 00:10' hours
