#!/usr/bin/env bash
# Checks, with OpenSSL as the client, that a relay with a certificate speaks TLS, and only TLS.
set -e
source "$(dirname "$0")/lib/relay.sh"

if ! command -v openssl > /dev/null; then
  echo "openssl isn't installed" > "$SKIP_FILE"
  exit 0
fi

dial() {
  printf '%s\n' "$@" |
    openssl s_client -quiet -CAfile cert.pem -verify_return_error -connect "127.0.0.1:$PORT" 2> /dev/null
}

openssl req -x509 -newkey ec -pkeyopt ec_paramgen_curve:P-256 -nodes -subj /CN=relay \
  -keyout key.pem -out cert.pem 2> /dev/null
echo '{}' > layout.json
start_relay --cert cert.pem --key key.pem

exec 3<> "/dev/tcp/127.0.0.1/$PORT"
echo "desk $desk_token" >&3
if head -1 <&3 2> /dev/null | grep -aq welcome; then
  echo "a client got in without TLS" >&2
  exit 1
fi
exec 3>&-

dial "machine $acme_token 100x100" > machine.out &
wait_for machine.out enter
dial "desk $desk_token" 'jump acme/1' 'down x' > desk.out &
wait_for machine.out 'down x'
stop_relay

printf '%s\n' 'welcome acme' release-all 'enter 1 50 50' 'down x' 'up x' leave 'bye shutting-down' |
  diff - machine.out
