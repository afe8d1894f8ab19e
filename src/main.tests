// Runs the real main on a simulated network and clock, and tests its settings. The other tests that
// do so are in scenes/, by subject, and what they share is in scenes/helpers/.
import server/scenarios { send_sigterm, start }
import ./scenes/helpers/connections { exchange }
import ./scenes/helpers/frames {
  controller_hello, lathe_token, press_token, tool_hello, tool_token,
}

const relay_settings: [Str; 4] = [
  "--listen",
  "127.0.0.1:8090",
  "TOOL_TOKENS=panel:{tool_token}",
  "CONTROLLER_TOKENS=press:{press_token},lathe:{lathe_token}",
]

pub fn with_relay(scenario: fn()) { scenarios.run(main, settings: relay_settings, scenario) }

// The real relay takes as many connections as fit on its machine. This one takes four.
fn small_main() -> u8 {
  run(listener.Options { ..session.options, max_connections: 4 }) catch _ { return 1 }
  0
}

pub fn with_small_relay(scenario: fn()) {
  scenarios.run(small_main, settings: relay_settings, scenario)
}

// ## Settings

test "a --timeout that no controller could meet is refused" with scenarios {
  with_relay(() => {
    send_sigterm()
    expect scenarios.run_command("--listen 127.0.0.1:8090 --timeout 0s").exit_code == 2
  })
}

// Expects the relay to refuse this value of a variable, without listening or showing the token.
fn expect_too_long(variable: Str, value: Str, token: Str) {
  ran = scenarios.run_command("{variable}='{value}' --listen 127.0.0.1:8090")
  expect ran.exit_code == 2 and ran.stdout == ""
  expect ran.stderr.contains(variable) and ran.stderr.contains("a token can be at most 255 bytes")
  expect not ran.stderr.contains(token.first_bytes(16))
}

test "a token of 256 bytes stops the relay from starting" with scenarios {
  with_relay(() => {
    send_sigterm()
    token = "k".repeat(256)
    expect_too_long(each("TOOL_TOKENS", "CONTROLLER_TOKENS"), "press:{token}", token)
  })
}

type TokenForm = pairs | json | escaped_json

// Gives the token to the press, between two others. One of those has the longest name.
fn token_list(token: Str, form: TokenForm) -> Text {
  name = "n".repeat(255)
  if form is :pairs {
    return "{name}:{tool_token},press:{token},lathe:{lathe_token}"
  }

  written = if form is :json { copy token } else { token.replace("k", `\u006b`) }
  " \{\"{tool_token}\":\"{name}\",\"{written}\":\"press\",\"{lathe_token}\":\"lathe\"}"
}

test "the relay starts just if every token can sign in, however it's written" with scenarios {
  with_relay(() => {
    send_sigterm()
    size = each(254, 255, 256, 16_385)
    token = each("kk", "é", "k:").repeat(100) + "k".repeat(size - 200)
    value = token_list(token, each(TokenForm.all))
    if size > 255 {
      for variable in ["TOOL_TOKENS", "CONTROLLER_TOKENS"] {
        expect_too_long(variable, value, token)
      }
    } else {
      start(["TOOL_TOKENS={value}", "CONTROLLER_TOKENS={value}"])
      exchange("a", [tool_hello(token)], ["80"])
      exchange("press", [controller_hello(token), "03 0008 0000"], ["80"])
    }
  })
}
