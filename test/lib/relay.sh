# What the scripts in test/ share. They source this file.

desk_token=0123456789abcdef-desk
acme_token=0123456789abcdef-acme

# wait_for FILE TEXT waits until the file has that text, and fails the script after 20 seconds.
wait_for() {
  for _ in $(seq 200); do
    if grep -qs "$2" "$1"; then return; fi
    sleep 0.1
  done
  echo "$1 never had: $2" >&2
  exit 1
}

# Starts the relay on layout.json, with any further flags, and waits until it's listening. All that
# it prints goes to relay.out. It's stopped when the script ends.
start_relay() {
  DESK_TOKEN=$desk_token MACHINE_TOKENS=acme:$acme_token "$PROGRAM" \
    --listen "127.0.0.1:$PORT" --layout layout.json --timeout 1m "$@" > relay.out 2>&1 &
  relay=$!
  trap 'stop_relay; cat relay.out >&2' EXIT
  wait_for relay.out listening
}

# This also waits for the script's clients, which end when the relay hangs up.
stop_relay() {
  kill "$relay" 2> /dev/null || true
  wait
}
