// A Friday on a network with a clinic, for the scenes about busy hours.
import time
import server/scenarios { HostProcess, Peers, checkpoint, start_command, wait }
import ./field { FakeLink, Field, link_on }
import ./scenes { set_clock }

with scenarios, Peers = Field { links: links() }

//     town ─┬─ trunk ── market ── clinic
//           └─ school
pub fn links() -> Map<Text, FakeLink> {
  Map.of_pairs([
    ("trunk", link_on("town", 5180)),
    ("market", link_on("trunk", 5200)),
    ("clinic", FakeLink { ..link_on("market", 5180), busy_hours: ["mon-fri 08:00-17:00"] }),
    ("school", link_on("town", 5260)),
  ])
}

// Sets the date, and lets no time pass.
pub fn skip_to(time_of_day: Str) { set_clock("2027-01-08T{time_of_day}Z") }

// Lets time pass, in waits that are short enough for every poll to be made.
pub fn wait_until(time_of_day: Str) {
  end = time.parse("2027-01-08T{time_of_day}Z") else panic("it's a time")
  while checkpoint().at < end.ms() { wait(min(10m, end - Moment.from_ms(checkpoint().at))) }
}

// Starts a keeper early enough to scan every link, and then skips to that time.
pub fn keeper_at(time_of_day: Str) -> HostProcess {
  skip_to("07:00:00")
  keeper = start_command("run")
  wait(3m)
  Peers.scans = []
  skip_to(time_of_day)
  keeper
}

pub fn holds_logged(keeper: HostProcess) -> List<Text> {
  keeper.stderr().lines().filter(line => line.contains("waiting, since")).map(line => copy line)
}

pub fn hold_of(name: Str) -> Text { "link {name}: waiting, since it's busy until fri 17:00" }
