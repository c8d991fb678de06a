# The scripts source this file. It has no #! line, so it isn't run as a test itself.

demo=$(dirname "$0")/../demo

# Waits for a command of the keeper's to print a line.
await() {
  for _ in $(seq 150); do
    if "$PROGRAM" "$1" | grep -q "$2"; then return; fi
    sleep 0.3
  done
  echo "$1 never printed '$2'"
  exit 1
}

# Writes a network.json of 300 links, three from each mast, given the JSON of its other settings.
describe_300_links() {
  python3 - "$1" > network.json <<'PYTHON'
import json, os, sys

def end(mast, path):
    return {"mast": f"m{mast}", "url": f"http://127.0.0.1:{os.environ['PORT']}/{path}"}

links = [
    {
        "name": f"l{i}",
        "near": end(i // 3, f"{i}/near"),
        "far": end(i + 1, f"{i}/far"),
        "width": 20,
        "frequencies": list(range(5180, 5500, 20)),
    }
    for i in range(300)
]
print(json.dumps({"home": "m0", **json.loads(sys.argv[1]), "links": links}))
PYTHON
}
