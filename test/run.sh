#!/bin/sh
# Runs the built program, $PROGRAM, on the demo's network. It starts in an empty folder.
set -eu

demo=$(dirname "$0")/../demo
sed "s/:8470/:$PORT/" "$demo/network.json" > network.json

"$PROGRAM" check | grep -qx 'clinic: town > hill > market > clinic'
