// These tests run the real main on a simulated network and clock.
import server/scenarios { checkpoint, run_command, send_sigterm, wait, write_bytes }

with scenarios

const machine_names: List<Text> = ["acme", "acme-mac", "globex"]

fn token_of(name: Str) -> Text { "0123456789abcdef-{name}" }

const usual_layout = `{"rows": [["acme/1", "acme/2", "globex/1", "acme-mac/1"]]}`

fn environment() -> List<Text> {
  machine_tokens = machine_names.map(name => "{name}:{token_of(name)}").join(",")
  ["DESK_TOKEN={token_of("desk")}", "MACHINE_TOKENS={machine_tokens}"]
}

fn with_relay(scene: fn()) {
  scenarios.run(
    main,
    settings: environment() + ["--listen", "127.0.0.1:8090", "--layout", "layout.json"],
    files: [("layout.json", usual_layout)],
    scene,
  )
}

// Sends text on the named connection, and returns what arrives. That ends with "(closed)" if the
// relay has hung up.
fn send(connection: Str, text: Str) -> Text {
  reply = write_bytes(connection, text, 150ms)
  reply.bytes().utf8_lossy() + if reply.is_closed() { "(closed)" } else { "" }
}

fn receive(connection: Str) -> Text { send(connection, "") }

// ## Signing in

test "a machine is known by its token" {
  with_relay(() => {
    expect send("a", "machine {token_of("globex")}\nping\n") == "welcome globex\npong\n"
    expect send("b", "desk {token_of("desk")}\r\nping\r\n") == "welcome\npong\n"
  })
}

test "a token only works for its own role" {
  with_relay(() => {
    expect send("a", "desk {token_of("acme")}\nping\n") == "bye bad-token\n(closed)"
    expect send("b", "machine {token_of("desk")}\nping\n") == "bye bad-token\n(closed)"
    expect send("c", "machine guess\n") == "bye bad-token\n(closed)"
    expect send("d", "ping\n") == "bye bad-line\n(closed)"
    expect send("e", "x".repeat(2000)) == "bye too-long\n(closed)"
  })
}

// ## Settings

// Starts the relay, and expects it to refuse its settings.
fn expect_refusal(variables: [Text], layout_text: Str, flags: Str, complaint: Str) {
  files: List<(Str, [u8])> = [("layout.json", layout_text)]
  scenarios.run(
    main,
    autostart: false,
    settings: variables.map(text => text[..]),
    files: files,
    () => {
      ended = run_command("--listen 127.0.0.1:8090 --layout layout.json {flags}")
      expect ended.exit_code == 2
      expect ended.stderr.contains(complaint)
    },
  )
}

test "the relay won't start with tokens that can't be right" {
  (machine_tokens, complaint) = each(
    ("acme:{token_of("desk")}", "desk's token"),
    ("a/b:{token_of("acme")}", "only have letters"),
  )
  variables = ["DESK_TOKEN={token_of("desk")}", "MACHINE_TOKENS={machine_tokens}"]
  expect_refusal(variables, "\{}", "", complaint)
}

test "the relay won't start with a layout that can't be right" {
  (layout_text, complaint) = each(
    (`{"rows": [["acme/0"]]}`, "as in acme/1"),
    (`{"row": []}`, "rows"),
    (`{"rows": [["acme/1", "globex/1"], ["acme/1"]]}`, "twice"),
    (`{"columns": [["acme/1", "globex/1", "acme/1"]]}`, "twice"),
    (`{"columns": [["acne/1"]]}`, "has no token"),
  )
  expect_refusal(environment(), layout_text, "", complaint)
}

test "the relay won't start with no time for a client to speak" {
  expect_refusal(environment(), usual_layout, "--timeout 0s", "more than zero")
}

// ## Hanging up

test "a client stays for as long as it pings" {
  with_relay(() => {
    _ = send("a", "machine {token_of("acme")}\n")
    for _ in 0..3 {
      wait(9s)
      expect send("a", "ping\n") == "pong\n"
    }

    wait(10s)
    expect receive("a") == "bye silent\n(closed)"
  })
}

test "a shutdown doesn't wait for an idle client" {
  with_relay(() => {
    _ = send("a", "machine {token_of("acme")}\n")
    since = checkpoint()
    send_sigterm()
    expect since.exit_codes() == [0]
    expect receive("a") == "bye shutting-down\n(closed)"
  })
}
