#!/usr/bin/env bash
# Checks, on a real disk, that the relay notices a save by `cp -p` and passes over a pipe.
set -e
source "$(dirname "$0")/lib/relay.sh"

expect_line() {
  read -r -t 20 line <&3 || true
  if [ "$line" != "$1" ]; then
    echo "the desk was sent '$line', and not '$1'" >&2
    exit 1
  fi
}

echo '{}' > good.json
echo '{,' > bad.json
touch -r good.json bad.json
cp -p good.json layout.json
start_relay

exec 3<> "/dev/tcp/127.0.0.1/$PORT"
echo "desk $desk_token" >&3
expect_line welcome
expect_line 'focus none'

cp -p bad.json layout.json
expect_line 'layout refused'
cp -p good.json layout.json
expect_line 'layout ok'

mkfifo pipe
mv pipe layout.json
wait_for relay.out 'is a pipe'
echo ping >&3
expect_line pong
