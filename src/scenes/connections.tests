// How a connection begins and ends.
import tasks
import server/scenarios { checkpoint, send_sigterm, wait }
import ./cast { acme, dial_in, environment, receive, send, token_of, with_relay, with_row }

with scenarios

// ## Signing in

test "a machine is known by its token" {
  with_relay(() => {
    expect send("first", "machine {token_of("b")}\nping\n") == "welcome b\nrelease-all\npong\n"
    expect send("second", "desk {token_of("desk")}\r\nping\r\n") == "welcome\nfocus none\npong\n"
  })
}

test "a machine's name can be longer, and have a hyphen" {
  with_relay(`{"rows": [["acme-mac/1"]]}`, environment(["acme-mac"]), () => {
    expect dial_in("acme-mac") == "welcome acme-mac\nrelease-all\nenter 1 960 540\n"
    expect send("desk", "desk {token_of("desk")}\njump acme-mac/1\n")
      == "welcome\nfocus acme-mac/1 paused\nfocus acme-mac/1\n"
  })
}

test "a token only works for its own role" {
  with_relay(() => {
    expect send("a", "desk {token_of("a")}\nping\n") == "bye bad-token\n(closed)"
    expect send("b", "machine {token_of("desk")}\nping\n") == "bye bad-token\n(closed)"
    expect send("c", "machine guess\n") == "bye bad-token\n(closed)"
    expect send("d", "ping\n") == "bye bad-line\n(closed)"
    expect send("e", "x".repeat(2000)) == "bye too-long\n(closed)"
  })
}

test "of those who dial in at once with one token, just one gets in" {
  hello = "{each("desk {token_of("desk")}", "machine {token_of("a")} 10x10")}\n"
  with_relay(() => {
    replies = simulate(only: [], () => tasks.map_index(3, i => send("client-{i}", hello)))
    expect replies.count(reply => reply.starts_with("welcome")) == 1
    expect replies.count(reply => reply == "bye already-connected\n(closed)") == 2
  })
}

test "a client that is refused doesn't disturb the one that it claimed to be" {
  (hello, reason) = each(
    ("desk {token_of("desk")}", "already-connected"),
    ("machine {token_of("a")} 5x5", "already-connected"),
    ("desk {token_of("desk")}x", "bad-token"),
    ("machine a 5x5", "bad-token"),
  )
  with_row(() => {
    since = checkpoint()
    _ = send("desk", "down x\n")
    expect send("intruder", "{hello}\ndown y\n") == "bye {reason}\n(closed)"
    expect send("desk", "move 1 0\n") == ""
    expect receive("a") == "down x\nmove 1 961 540\n"
    expect since.places_reached(token_of("")).is_empty()
  })
}

test "a machine can't send input" {
  with_row(() => {
    expect send("b", each("move 1 1\n", "lock\n", "unlock\n")) == "bye bad-line\n(closed)"
    expect receive("a") == ""
  })
}

// ## Hanging up

test "a machine that stops reading loses the pointer, and still gets its releases" {
  with_row(() => {
    // The network holds 64 KB, which is some 6,000 of these, and the relay then holds 10,000.
    expect send("desk", "down x\n" + "scroll 0 1\n".repeat(9_000)) == ""
    expect send("desk", "scroll 0 1\n".repeat(9_000)) == "focus b/1 paused\n"
    expect receive("b") == "enter 1 960 540\n"
    expect receive("a").ends_with("scroll 0 1\nup x\nleave\nbye too-slow\n(closed)")
  })
}

test "a machine that reads nothing until the timeout is cut off, and input is paused" {
  with_row(() => {
    // This fills the network, and leaves too few waiting for the machine to count as too slow.
    expect send("desk", "down x\n" + "scroll 0 1\n".repeat(9_000)) == ""
    wait(6s)
    for name in ["desk", "b"] { expect send(name, "ping\n") == "pong\n" }
    wait(6s)
    expect send("desk", "down y\n") == "focus b/1 paused\n"
    expect receive("b") == "enter 1 960 540\n"
    expect send("new a", "machine {token_of("a")}\n") == "welcome a\nrelease-all\n"
  })
}

test "a client stays for as long as it pings" {
  with_relay(() => {
    _ = send("a", "machine {token_of("a")}\n")
    for _ in 0..3 {
      wait(9s)
      expect send("a", "ping\n") == "pong\n"
    }

    wait(10s)
    expect receive("a") == "bye silent\n(closed)"
  })
}

test "a shutdown doesn't wait for an idle client" {
  with_relay(() => {
    _ = send("a", "machine {token_of("a")}\n")
    since = checkpoint()
    send_sigterm()
    expect since.exit_codes() == [0]
    expect receive("a") == "bye shutting-down\n(closed)"
  })
}
