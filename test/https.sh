#!/bin/sh
# Runs the built program on radios that have their own certificates, and ask for a token.
set -eu
. "$(dirname "$0")/helpers.sh"

if ! command -v openssl > /dev/null; then
  echo "it needs openssl, to make certificates" > "$SKIP_FILE"
  exit 0
fi

certify() {
  name=$1
  shift
  openssl req -x509 -newkey ec -pkeyopt ec_paramgen_curve:P-256 -nodes -days 2 \
    -subj "/CN=$name" -keyout "$name.key" -out "$name.pem" "$@"
}

certify ours
certify theirs
certify radio -CA ours.pem -CAkey ours.key \
  -addext subjectAltName=IP:127.0.0.1 -addext basicConstraints=CA:FALSE
cat radio.key >> radio.pem

# Writes network.json, given the radios' host and any more settings.
describe() {
  sed "s|http://127.0.0.1:8470|https://$1:$PORT|; s|\"home\"|$2 &|
    s/\"reversal_seconds\": 10/\"reversal_seconds\": 60/" "$demo/network.json" > network.json
}

# Expects `status` to exit with this code, and to give this reason.
refused() {
  code=0
  "$PROGRAM" status > refusal 2>&1 || code=$?
  tee -a log < refusal
  test "$code" = "$1"
  grep -q "$2" refusal
}

export RADIO_TOKEN=sesame
describe 127.0.0.1 '"ca_file": "ours.pem",'
RADIO_CERTIFICATE=radio.pem python3 "$demo/radios.py" network.json 100 clinic &
radios=$!
trap 'kill $radios ${keeper:-} 2> /dev/null || true' EXIT
await status '^clinic: poor'

timeout 100 "$PROGRAM" run 2> log &
keeper=$!
await history ' clinic 5180/20 > 5220/20 at 5 dB: kept$'
kill "$keeper"
wait "$keeper"
keeper=
"$PROGRAM" status

(unset RADIO_TOKEN; refused 1 '^hill: unreachable.*401')
(RADIO_TOKEN=not-sesame; refused 1 '^hill: unreachable.*401')

describe 127.0.0.1 ''
refused 1 '^hill: unreachable.*certificate'
describe 127.0.0.1 '"ca_file": "theirs.pem",'
refused 1 '^hill: unreachable.*certificate'
describe localhost '"ca_file": "ours.pem",'
refused 1 '^hill: unreachable.*certificate'
describe 127.0.0.1 '"ca_file": "absent.pem",'
refused 2 'absent.pem'

if grep sesame log data/*; then
  echo "the token was written out"
  exit 1
fi
