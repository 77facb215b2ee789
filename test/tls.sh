#!/usr/bin/env bash
# Checks, with OpenSSL as the client, that a relay with a certificate speaks TLS, and only TLS.
set -e

if ! command -v openssl > /dev/null; then
  echo "openssl isn't installed" > "$SKIP_FILE"
  exit 0
fi

wait_for() {
  for _ in $(seq 200); do
    if grep -q "$2" "$1"; then return; fi
    sleep 0.1
  done
  echo "$1 never had: $2" >&2
  exit 1
}

dial() {
  printf '%s\n' "$@" |
    openssl s_client -quiet -CAfile cert.pem -verify_return_error -connect "127.0.0.1:$PORT" 2> /dev/null
}

openssl req -x509 -newkey ec -pkeyopt ec_paramgen_curve:P-256 -nodes -subj /CN=relay \
  -keyout key.pem -out cert.pem 2> /dev/null
echo '{}' > layout.json
touch relay.out machine.out
DESK_TOKEN=0123456789abcdef-desk MACHINE_TOKENS=acme:0123456789abcdef-acme "$PROGRAM" \
  --listen "127.0.0.1:$PORT" --layout layout.json --timeout 1m --cert cert.pem --key key.pem > relay.out &
relay=$!
trap 'kill $relay 2> /dev/null || true' EXIT
wait_for relay.out listening

exec 3<> "/dev/tcp/127.0.0.1/$PORT"
echo 'desk 0123456789abcdef-desk' >&3
if head -1 <&3 2> /dev/null | grep -aq welcome; then
  echo "a client got in without TLS" >&2
  exit 1
fi
exec 3>&-

dial 'machine 0123456789abcdef-acme 100x100' > machine.out &
wait_for machine.out enter
dial 'desk 0123456789abcdef-desk' 'jump acme/1' 'down x' > desk.out &
wait_for machine.out 'down x'
kill $relay
wait

printf '%s\n' 'welcome acme' release-all 'enter 1 50 50' 'down x' 'up x' leave 'bye shutting-down' |
  diff - machine.out
