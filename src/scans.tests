// Scans beside a technician's change, on the simulated radios.
import server/scenarios { HostProcess, Peers, becomes_true, start_command, wait }
import ./field { FakeLink, Field, link_on }
import ./open_moves { deliver_confirmations, hold_move_open }
import ./scenes { history, tree_of_links, with_keeper }
import ./timing { move_limit, poll_interval, reversal_waited_out, silent_questions }

//     town ─┬─ trunk ── market ── clinic
//           └─ school
fn two_branches() -> Map<Text, FakeLink> {
  Map.of_pairs([
    ("trunk", link_on("town", 5180)),
    ("market", link_on("trunk", 5200)),
    ("clinic", link_on("market", 5180)),
    ("school", link_on("town", 5220)),
  ])
}

with scenarios, Peers = Field { links: two_branches() }

// The links that have had an end scanned.
fn scanned() -> List<Text> { Set.of(Peers.scans).keys().sorted() }

fn waits_logged(keeper: HostProcess) -> List<Text> {
  keeper.stderr().lines().filter(line => line.contains("not scanning yet")).map(line => copy line)
}

const trunk_waits = "link trunk: not scanning yet, since link clinic is in the middle of a change"
const market_waits = "link market: not scanning yet, since link clinic is in the middle of a change"

test "a routine scan doesn't cut off a technician's confirmation" {
  with_keeper(two_branches(), `{"scan_seconds":290}`, () => {
    keeper = start_command("run")
    wait(280s)
    Peers.drop_in_scans("trunk", 40s)
    for is_far in [true, false] {
      Peers.arm_by_hand("clinic", 2m, is_far)
      Peers.links["clinic"].end(is_far).mhz = 5240
    }

    wait(40s)
    expect keeper.stderr().contains("link clinic: changing")
    Peers.confirm_by_hand("clinic", is_far: true)
    wait(20s)  // The trunk's scan falls due.
    Peers.confirm_by_hand("clinic", is_far: false)
    wait(3m)
    expect Peers.channel_of("clinic") == 5240
  })
}

test "scans wait for a change beyond them, say so once, and are made soon after it" {
  with_keeper(two_branches(), `{"retry_seconds":900}`, () => {
    Peers.arm_by_hand("clinic", 1h, is_far: false)
    keeper = start_command("run")
    wait(10m)
    expect scanned() == ["school"]

    Peers.confirm_by_hand("clinic", is_far: false)
    wait(90s)
    expect scanned() == ["clinic", "market", "school", "trunk"] and Peers.scans.size == 8
    expect waits_logged(keeper) == [trunk_waits, market_waits]
    expect not keeper.stderr().contains("didn't finish")
  })
}

test "a change that no poll has seen yet holds up a scan" {
  with_keeper(two_branches(), () => {
    keeper = start_command("run")
    wait(25s)  // The clinic was polled at 15 s, and the trunk's scan is due at 30 s.
    Peers.arm_by_hand("clinic", 1h, is_far: each(true, false))
    wait(10s)
    expect not keeper.stderr().contains("link clinic: changing")
    expect Peers.scans.is_empty() and waits_logged(keeper) == [trunk_waits]
  })
}

test "a dark mast holds up a scan only for as long as asking takes" {
  with_keeper(two_branches(), () => {
    Peers.links["clinic"].far.is_powered = false
    keeper = start_command("run")
    wait(poll_interval + silent_questions * 2 + 1s)  // The trunk asks, and then the market.
    expect scanned() == ["market", "school", "trunk"] and Peers.scans.size == 6
    expect waits_logged(keeper).is_empty()
  })
}

test "a change nearer home holds up no scan, and neither of its own ends is scanned" {
  with_keeper(two_branches(), () => {
    Peers.arm_by_hand("trunk", 1h, is_far: each(true, false))
    _ = start_command("run")
    wait(5m)
    expect Peers.scans == ["market", "market", "clinic", "clinic", "school", "school"]
  })
}

test "a change that is heard of during the far end's scan holds up the near end's" {
  with_keeper(two_branches(), () => {
    Peers.links["trunk"].far.scan_takes = 40s
    keeper = start_command("run")
    expect becomes_true(1m, () => Peers.scans == ["trunk"])
    Peers.arm_by_hand("clinic", 1h)
    wait(3m)
    expect Peers.scans == ["trunk", "school", "school"] and waits_logged(keeper).has(trunk_waits)

    Peers.confirm_by_hand("clinic")
    wait(2m)
    expect Peers.scans.count(name => name == "trunk") == 3
  })
}

test "each spell of waiting is logged, and a failed scan ends one" {
  with_keeper(two_branches(), `{"scan_seconds":60,"retry_seconds":60}`, () => {
    if each(false, true) { Peers.links["trunk"].near.ignores = ["scan"] }
    keeper = start_command("run")
    for spells in 1..=2 {
      Peers.arm_by_hand("clinic", 4m)
      wait(6m)
      expect keeper.stderr().count(trunk_waits) == spells
    }
  })
}

test "a move waits for its scan, which is made even if the link recovers meanwhile" {
  with_keeper(two_branches(), () => {
    keeper = start_command("run")
    wait(70s)
    Peers.scans = []
    Peers.jam("trunk")
    Peers.arm_by_hand("clinic", 1h)
    wait(5m)
    expect Peers.scans.is_empty() and Peers.events.is_empty()
    expect waits_logged(keeper) == [trunk_waits]

    recovers = each(false, true)
    if recovers { Peers.links["trunk"].noise = Map() }
    wait(1m)
    Peers.confirm_by_hand("clinic")
    wait(90s)
    expect Peers.scans == ["trunk", "trunk"]
    expect Peers.channel_of("trunk") == if recovers { 5180 } else { 5240 }
  })
}

test "a move that needs a neighbor's first scan is made soon after the change that held that up" {
  with_keeper(two_branches(), `{"poor_polls":2,"retry_seconds":900}`, () => {
    // The poor link's only quiet channel is its neighbor's.
    (poor, neighbor) = each(("school", "trunk"), ("trunk", "market"), ("market", "clinic"))
    wanted = Peers.links[neighbor].near.mhz
    for mhz in [5180, 5200, 5220, 5240, 5260] {
      if mhz != wanted { Peers.links[poor].noise[mhz] = -65 }
    }

    Peers.arm_by_hand("clinic", 1h, is_far: false)
    _ = start_command("run")
    wait(5m)
    expect Peers.events.is_empty()

    // It may take a poll each to hear that the change is over, to learn the clinic's channel, to
    // scan the neighbor and to try again. Then come the shift and the move.
    Peers.confirm_by_hand("clinic", is_far: false)
    wait(poll_interval * 4 + move_limit * 2)
    expect Peers.channel_of(poor) == wanted
  })
}

test "a link that has nowhere to go tries once more for a neighbor's scan, and then pauses" {
  with_keeper(two_branches(), () => {
    for mhz in [5180, 5200, 5220, 5240, 5260] { Peers.links["school"].noise[mhz] = -65 }
    Peers.arm_by_hand("clinic", 5m)
    keeper = start_command("run")
    wait(15m)
    expect keeper.stderr().count("link school: stays poor") == 2
  })
}

test "a waiting scan holds up no poll, and no move or rescue on its chain" {
  Peers.links["school"].near_mast = "trunk"
  with_keeper(copy Peers.links, `{"poor_polls":2,"poll_seconds":5,"scan_seconds":60}`, () => {
    keeper = start_command("run")
    wait(30s)

    // The radio goes dark in its change, so each round of questions would take 15 s.
    Peers.arm_by_hand("clinic", 1h)
    wait(6s)
    Peers.links["clinic"].far.is_powered = false
    wait(1m + each(0s, 10s, 20s))
    expect waits_logged(keeper) == [trunk_waits, market_waits]

    Peers.jam("school")
    hold_move_open("school", 16s, "far arm")
    wait(reversal_waited_out - 1s)
    deliver_confirmations("school")
    expect becomes_true(25s, () => Peers.channel_of("school") == 5240)
    expect keeper.stderr().contains("link school: looking for the far end")

    Peers.jam("trunk")
    expect becomes_true(6s, () => keeper.stderr().contains("link trunk: poor"))
  })
}

test "dark masts on other branches don't delay a scan" {
  Peers.links = Map()
  for i in 0..8 {
    Peers.links["hill-{i}"] = link_on("town", 5180 + 20 * i)
    Peers.links["village-{i}"] = link_on("hill-{i}", 5500)
    Peers.links["village-{i}"].far.is_powered = false
  }

  with_keeper(copy Peers.links, `{"poll_seconds":2}`, () => {
    _ = start_command("run")
    wait(2s * 2 + silent_questions + 1s)
    expect Peers.scans.size == 16
  })
}

test "a stop doesn't wait for a scan's questions, and nothing is scanned after it" {
  with_keeper(two_branches(), () => {
    Peers.links["clinic"].far.is_powered = false
    keeper = start_command("run")
    wait(35s)
    keeper.signal(:term)
    expect keeper.wait_for_exit(1s) == 0
    expect Peers.scans.is_empty()
  })
}

type LinkNumber = Int where 0 <= it < 5

// A technician's change on a network of any shape. The radio may fall silent once it has been
// heard.
data Visit { parents: [u8; 5], link: LinkNumber, is_far: Bool, delay: u8, falls_silent: Bool }

test "a change holds up just the scans that could cut it off, until it's over" (visit: Visit) {
  Peers.links = tree_of_links(visit.parents)
  names = Peers.links.keys()
  changing = names[visit.link]
  with_keeper(copy Peers.links, `{"scan_seconds":100}`, () => {
    _ = start_command("run")
    wait(500ms * Int(visit.delay) + 250ms)
    Peers.arm_by_hand(changing, 1h, visit.is_far)
    Peers.scans = []
    wait(31s)
    if visit.falls_silent { Peers.links[changing].end(visit.is_far).ignores = ["status"] }
    wait(2m)
    expect scanned()
      == names.filter(name => name != changing and not Peers.leads_to(name, changing))

    Peers.links[changing].end(visit.is_far).ignores = []
    Peers.confirm_by_hand(changing, visit.is_far)
    wait(70s)
    expect scanned() == names
  })
}

type PutOff = by_technician | by_recovering

test "whatever put off a link's move, its next poor spell is planned from a new scan" {
  with_keeper(two_branches(), `{}`, () => {
    cause = each(PutOff.all)
    if cause is :by_technician {
      Peers.arm_by_hand("trunk", 10m)
    } else {
      Peers.links["clinic"].far.is_powered = false
    }

    keeper = start_command("run")
    Peers.set_signals("market", [9, 9, 30, 25, 25])
    wait(if cause is :by_technician { 8m } else { 7m })
    expect Peers.scans.count(name => name == "market") == 4
    Peers.set_signals("market", [30, 30, 30, 25, 25])
    wait(2h, jumps: 300)
    expect history().is_empty()

    Peers.links["clinic"].far.is_powered = true
    Peers.set_signals("market", [5, 5, 0, 25, 25])
    wait(7m)
    expect history() == ["market 5200/20 > 5240/20 at 5 dB: kept"]
    expect not keeper.stderr().contains("no quieter channel")
  })
}
