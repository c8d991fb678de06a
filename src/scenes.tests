// Helpers for the tests that run the whole program.
import time
import server/scenarios {
  HostProcess, Peers, checkpoint, move_clock, run_command, start_command, write_file,
}
import ./descriptions { Description }
import ./field { FakeLink }
import ./main
import ./samples

with scenarios, Peers = field.valley()

// Makes a tree of any shape from generated numbers, in which each link has a channel of its own.
pub fn tree_of_links(parents: [u8]) -> Map<Text, FakeLink> {
  var links = Map<Text, FakeLink>()
  for i, given in samples.tree(parents) {
    near_mast = if given.near_mast == "m0" { "town" } else { given.near_mast }
    links[given.far_mast] = field.link_on(near_mast, 5180 + 20 * i)
  }

  links
}

pub fn with_description(description: Description, scene: fn()) {
  text = description.to_json()
  scenarios.run(main.main, autostart: false, files: [("network.json", text)], scene)
}

pub fn with_keeper(
  links: Map<Text, FakeLink> = field.valley_links(),
  policy: Str = `{"poor_polls":2}`,
  scene: fn(),
) {
  with_description(field.describe(links, policy), scene)
}

// Describes the links as they are, closes one range and starts a keeper.
pub fn keeper_closing(low: Int, high: Int, policy: Str = `{}`) -> HostProcess {
  var description = field.describe(Peers.links, policy)
  description.closed_mhz = "[\"{low}-{high}\"]"
  write_file("network.json", description.to_json())
  Peers.closed = [(low, high)]
  start_command("run")
}

// Returns the lines that `history` prints, without their times.
pub fn history() -> List<Text> {
  printed = run_command("history")
  expect printed.exit_code == 0
  printed.stdout.lines().map(line => copy (line.cut(' ').1 else panic("a line has a time")))
}

pub fn expect_refusal(command: Str, exit_code: Int, message: Str) {
  refusal = run_command(command)
  expect refusal.exit_code == exit_code
    and refusal.stdout == ""
    and refusal.stderr.contains(message)
}

// Sets the machine's date to an RFC 3339 time.
pub fn set_clock(to: Str) {
  move_clock((time.parse(to) else panic("it's a time")) - Moment.from_ms(checkpoint().at))
}
