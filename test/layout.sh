#!/usr/bin/env bash
# Checks, on a real disk, that the relay notices a save by `cp -p` and passes over a pipe.
set -e

expect_line() {
  read -r -t 20 line <&3 || true
  if [ "$line" != "$1" ]; then
    echo "the desk was sent '$line', and not '$1'" >&2
    exit 1
  fi
}

wait_for() {
  for _ in $(seq 200); do
    if grep -q "$1" relay.out; then return; fi
    sleep 0.1
  done
  echo "the relay never said: $1" >&2
  exit 1
}

echo '{}' > good.json
echo '{,' > bad.json
touch -r good.json bad.json relay.out
cp -p good.json layout.json
DESK_TOKEN=0123456789abcdef-desk MACHINE_TOKENS=acme:0123456789abcdef-acme "$PROGRAM" \
  --listen "127.0.0.1:$PORT" --layout layout.json --timeout 1m > relay.out 2>&1 &
relay=$!
trap 'kill $relay 2> /dev/null || true; wait' EXIT
wait_for listening

exec 3<> "/dev/tcp/127.0.0.1/$PORT"
echo 'desk 0123456789abcdef-desk' >&3
expect_line welcome
expect_line 'focus none'

cp -p bad.json layout.json
expect_line 'layout refused'
cp -p good.json layout.json
expect_line 'layout ok'

mkfifo pipe
mv pipe layout.json
wait_for 'is a pipe'
echo ping >&3
expect_line pong
