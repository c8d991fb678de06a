// Helpers for the tests that run the whole program.
import time
import server/scenarios { checkpoint, move_clock, run_command }
import ./descriptions { Description }
import ./field { FakeLink }
import ./main

pub fn with_description(description: Description, scene: fn()) {
  text = description.to_json()
  scenarios.run(main.main, autostart: false, files: [("network.json", text)], scene)
}

pub fn with_keeper(
  links: Map<Text, FakeLink> = field.valley_links(),
  policy: Str = `{"poor_polls":2}`,
  scene: fn(),
) {
  with_description(field.describe(links, policy), scene)
}

// Returns the lines that `history` prints, without their times.
pub fn history() -> List<Text> {
  printed = run_command("history")
  expect printed.exit_code == 0
  printed.stdout.lines().map(line => copy (line.cut(' ').1 else panic("a line has a time")))
}

pub fn expect_refusal(command: Str, exit_code: Int, message: Str) {
  refusal = run_command(command)
  expect refusal.exit_code == exit_code
    and refusal.stdout == ""
    and refusal.stderr.contains(message)
}

// Sets the machine's date to an RFC 3339 time.
pub fn set_clock(to: Str) {
  move_clock((time.parse(to) else panic("it's a time")) - Moment.from_ms(checkpoint().at))
}
