// Plays random sessions. harms.tests judges what a Relay prepares, and this checks that the
// connections pass on just that, without waiting for anything else to happen.
import json
import server/scenarios { close, reload_config, wait }
import ../helpers { collect_lines }
import ../layout
import ../protocol
import ../relay { Focus, Relay }
import ../screens { Extent }
import ./cast {
  Flaw, acme, acme_mac, globex, layout_with, mac_layout, receive, send, spoil_layout, token_of,
  with_relay,
}

with scenarios

type Member = a | b | c

table DeskLine | text: Str {
  left         | "move -100 0"
  nudge        | "move 60 0"
  right        | "move 100 1"
  jump         | "jump c/1"
  scroll       | "scroll 1 -2"
  press        | "down left-ctrl"
  release      | "up left-ctrl"
  drag         | "down mouse-left"
  drop         | "up mouse-left"
  lock         | "lock"
  unlock       | "unlock"
}

type Action =
  | input(DeskLine)
  | new_desk
  | plug(Member, has_screen: Bool)
  | hang_up(Member)
  | copy_text(Member)
  | regroup(is_b_acmes: Bool)
  | spoil(Flaw)

type Actions = List<Action> where it.size <= 24

// A Relay of the test's own, which is told all that the running one is.
type Mirror {
  relay: Relay,
  connected: Set<Text> = Set(),
  is_b_acmes: Bool = false,
  is_file_bad: Bool = false,
}

// Does this in both relays. Returns the connection that did it, and what that has been sent since.
fn Mirror.act(edit self, action: Action, number: Int) -> (Text, Text)? {
  match action {
    :input(line) => {
      some(:input(input)) = protocol.parse_desk_line(line.text) else panic("that isn't input")
      reply = send("desk", "{line.text}\n")
      @relay.handle(input) catch refusal {
        expect reply == protocol.refusal_line(refusal)
        return none
      }

      ("desk", reply)
    }
    :new_desk => {
      close("desk")
      wait(100ms)
      @relay.release_all()
      expect send("desk", "desk {token_of("desk")}\n")
        == "welcome\n{protocol.focus_line(@relay.focus())}"
          + if @is_file_bad { "layout refused\n" } else { "" }
      none
    }
    :plug(member, has_screen) => (member.name, @plug(member.name, has_screen))
    :hang_up(member) => {
      if @connected.swap_remove(member.name) { close(member.name) }
      @relay.remove_machine(member.name)
      none
    }
    :copy_text(member) => {
      if not @connected.has(member.name) { return none }
      @relay.store_copy(member.name, "text {number}")
      (member.name, send(member.name, "copied \"text {number}\"\n"))
    }
    :regroup(is_b_acmes) => {
      text = layout_with(b: if is_b_acmes { acme } else { globex }, c: acme_mac)
      reload_config([("layout.json", text)])
      @is_file_bad = false
      @relay.set_layout(json.decode<layout.Layout>(text))
      if is_b_acmes != replace(edit @is_b_acmes, is_b_acmes) { @dismiss("b") }
      none
    }
    :spoil(flaw) => {
      spoil_layout(flaw)
      @is_file_bad = true
      @relay.refuse_layout()
      none
    }
  }
}

// Expects a machine whose group has changed to be sent away, if it's connected.
fn Mirror.dismiss(edit self, name: Str) {
  if not @connected.swap_remove(name) { return }
  var lines = protocol.delivery_lines(@relay.collect(name))
  @relay.set_screens(name, [])
  lines.add(collect_lines(edit @relay, name))
  @relay.remove_machine(name)
  expect receive(name) == "{lines}bye regrouped\n(closed)"
  close(name)
}

// Connects the machine if it isn't connected. Returns what it's sent, apart from its welcome.
fn Mirror.plug(edit self, name: Str, has_screen: Bool) -> Text {
  is_new = @connected.add(name)
  if is_new { expect @relay.add_machine(name) }
  @relay.set_screens(name, if has_screen { [Extent { width: 100, height: 100 }] } else { [] })
  sizes = if has_screen { "100x100" } else { "" }
  if not is_new { return send(name, "screens {sizes}\n") }

  reply = send(name, "machine {token_of(name)} {sizes}\n")
  reply.strip_prefix("welcome {name}\nrelease-all\n") else panic("{name} was sent {reply}")
}

// What the desk is to be told of the changes since then.
fn Mirror.desk_lines(self, earlier_focus: Focus?, was_file_bad: Bool) -> Text {
  var lines = ""
  if @is_file_bad and not was_file_bad { lines.add("layout refused\n") }
  if was_file_bad and not @is_file_bad { lines.add("layout ok\n") }
  if @relay.focus() != earlier_focus { lines.add(protocol.focus_line(@relay.focus())) }
  lines
}

fn play(actions: [Action]) {
  with_relay(mac_layout, flags: "--timeout 1h", () => {
    var mirror = Mirror { relay: Relay(json.decode<layout.Layout>(mac_layout)) }
    expect send("desk", "desk {token_of("desk")}\n") == "welcome\nfocus none\n"
    opening = Member.all.map(member => Action.plug(member, true)) + [Action.input(:left)]
    for number, action in opening + actions {
      (earlier_focus, was_file_bad) = (mirror.relay.focus(), mirror.is_file_bad)
      reply = mirror.act(action, number)
      for name in mirror.connected.keys() + ["desk"] {
        expected = if name != "desk" {
          collect_lines(edit mirror.relay, name)
        } else {
          mirror.desk_lines(earlier_focus, was_file_bad)
        }

        early = if reply is some((actor, text)) and actor == name { text } else { "" }
        sent = early + receive(name)

        // Nobody knows which groups she meant while the file is bad, whatever a Relay says.
        expect not (mirror.is_file_bad and sent.contains("clipboard"))
        expect sent == expected
      }
    }
  })
}

test "each client is sent just what the relay has for it, at once" (actions: Actions) {
  play(actions)
}

test "no machine is sent text while the layout file is bad" (flaw: Flaw, actions: Actions) {
  play([Action.copy_text(:a), :spoil(flaw)] + actions)
}
