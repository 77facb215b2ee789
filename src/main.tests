// The settings that the relay starts with, and those that it refuses. scenes/ has the other scenes.
import json
import server/scenarios { run_command }
import ./scenes/cast {
  command_line, environment, layout_with, send, token_of, usual_layout, usual_variables, with_relay,
}

with scenarios

// Starts the relay, and expects it to refuse its settings without listening or showing `secret`.
fn expect_refusal(
  variables: [Text],
  layout_text: Str,
  flags: Str,
  complaint: Str,
  secret: Str = token_of(""),
) {
  with_relay(layout_text, variables, autostart: false, () => {
    ended = run_command(command_line(flags))
    expect ended.exit_code == 2
    expect ended.stdout == ""
    expect ended.stderr.contains(complaint)
    expect not ended.stderr.contains(secret)
  })
}

test "the relay won't start with tokens that can't be right" {
  (machine_tokens, complaint) =
    each(("a:{token_of("desk")}", "desk's token"), ("a/b:{token_of("a")}", "only have letters"))
  variables = ["DESK_TOKEN={token_of("desk")}", "MACHINE_TOKENS={machine_tokens}"]
  expect_refusal(variables, "\{}", "", complaint)
}

const token_rule = "a token has to be 16 to 512 bytes, with no white space"

// The settings of a relay whose one machine is a, with this in place of one good value.
fn environment_with(setting: Str, value: Str) -> List<Text> {
  environment(["a"]).filter(variable => not variable.starts_with(setting)) + ["{setting}={value}"]
}

test "the relay won't start with a token that's guessable or useless" {
  (setting, value, secret) = each(
    ("DESK_TOKEN", "1234", "1234"),
    ("DESK_TOKEN", "x".repeat(513), "xxxx"),
    ("MACHINE_TOKENS", "a:0123456789abcde", "0123"),
    ("MACHINE_TOKENS", `{"0123456789 abcdef":"a"}`, "0123"),
  )
  expect_refusal(environment_with(setting, value), "\{}", "", "{setting}: {token_rule}", secret)
}

test "the relay won't start with a token that's empty, or in a list that can't be read" {
  (setting, value) = each(
    ("DESK_TOKEN", ""),
    ("MACHINE_TOKENS", "a:"),
    ("MACHINE_TOKENS", token_of("a")),
    ("MACHINE_TOKENS", "\{\"{token_of("a")}\t\":\"a\"}"),
  )
  expect_refusal(environment_with(setting, value), "\{}", "", token_rule)
}

test "the longest token and the shortest can both sign in" {
  (longest, shortest) = ("x".repeat(512), "0123456789abcdef")
  with_relay("\{}", ["DESK_TOKEN={longest}", "MACHINE_TOKENS=a:{shortest}"], () => {
    expect send("desk", "desk {longest}\n") == "welcome\nfocus none\n"
    expect send("a", "machine {shortest}\n") == "welcome a\nrelease-all\n"
  })
}

type TokenPlace = desk | first_pair | last_pair | json
type TokenSize = Int where 0 <= it <= 20 or 508 <= it <= 516

table Mark  | text: Str | is_space: Bool {
  letter    | "x"       | false
  accent    | "é"       | false
  colon     | ":"       | false
  backslash | "\\"      | false
  space     | " "       | true
  tab       | "\t"      | true
  newline   | "\n"      | true
  no_break  | "\u{a0}"  | true
}

test "the relay starts just when each token keeps the rule, and each can then sign in" (
  place: TokenPlace,
  size: TokenSize,
  mark: Mark,
  at: TokenSize,
) {
  var token = "z".repeat(size)
  token.insert(min(at, size), mark.text)
  (setting, value) = match place {
    :desk => ("DESK_TOKEN", copy token)
    :first_pair => ("MACHINE_TOKENS", "a:{token},b:{token_of("b")}")
    :last_pair => ("MACHINE_TOKENS", "b:{token_of("b")},a:{token}")
    :json =>
      ("MACHINE_TOKENS", " " + json.object().put(token_of("b"), "b").put(token, "a").finish())
  }

  variables = environment_with(setting, value)
  if mark.is_space or token.size < 16 or token.size > 512 {
    return expect_refusal(variables, "\{}", "", "{setting}: {token_rule}", "zz")
  }

  with_relay("\{}", variables, () => {
    role = if place is :desk { "desk" } else { "machine" }
    expect send("client", "{role} {token}\n").starts_with("welcome")
  })
}

test "the relay won't start with a layout that can't be right" {
  (layout_text, complaint) = each(
    (`{"rows": [["a/0"]]}`, "as in acme/1"),
    (`{"row": []}`, "rows"),
    (`{"rows": [["a/1", "b/1"], ["a/1"]]}`, "twice"),
    (`{"columns": [["a/1", "b/1", "a/1"]]}`, "twice"),
    (`{"columns": [["d/1"]]}`, "has no token"),
    (`{"machines": {"a": {"group": ""}}}`, "blank"),
    (`{"machines": {"a": {"group": "a"}, "a": {"group": "b"}}}`, "appears twice"),
    (`{"machines": {"d": {}}}`, "has no token"),
    (`{"machines": {"a": {"modifiers": {"ctrl": "cmd"}}}}`, "meta"),
  )
  expect_refusal(usual_variables, layout_text, "", complaint)
}

test "the relay won't start with a guard that isn't a whole number from 0 to 1,000,000" {
  value = each("-1", "1000001", "1.5", `"5"`, "null", "true", "[5]", "99999999999999999999")
  setting = each("resist", "corner")
  text = layout_with(b: "\"{setting}\": {value}")
  expect_refusal(usual_variables, text, "", setting)
}

test "the relay won't start with no time for a client to speak" {
  expect_refusal(usual_variables, usual_layout, "--timeout 0s", "more than zero")
}

test "the relay won't start with half of what TLS needs" {
  expect_refusal(usual_variables, usual_layout, each("--cert a.pem", "--key a.pem"), "go together")
}
