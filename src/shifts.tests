// When a neighbor is scanned and shifted, on the simulated radios.
import server/scenarios { HostProcess, Peers, becomes_true, start_command, wait }
import ./field { FakeLink, Field, link_on }
import ./scenes { history, set_clock, with_keeper }

// The trunk's only other channel is the market's.
fn tight_chain() -> Map<Text, FakeLink> {
  var links = field.chain()
  links["trunk"].frequencies = [5180, 5200]
  links
}

with scenarios, Peers = Field { links: tight_chain() }

const trunk_moved = "trunk 5180/20 > 5200/20 at 5 dB: kept"

fn market_shifted(to: Int, from: Int = 5200) -> Text {
  "market {from}/20 > {to}/20 to make room for trunk: kept"
}

test "a neighbor is shifted at the first try, though its channels were noisy at its last scan" {
  with_keeper(tight_chain(), `{}`, () => {
    Peers.set_signals("market", [30, 30, 9, 9, 9])
    _ = start_command("run")
    wait(5m)
    Peers.set_signals("market", [30, 30, 30, 30, 30])
    wait(5m)
    Peers.jam("trunk")
    wait(7m)
    expect history() == [market_shifted(5220), trunk_moved]
  })
}

test "a neighbor isn't shifted to channels that have died since its last scan" {
  with_keeper(tight_chain(), `{}`, () => {
    _ = start_command("run")
    wait(1h, jumps: 200)
    Peers.set_signals("market", [30, 30, 0, 0, 30])
    wait(1h, jumps: 200)
    Peers.jam("trunk")
    wait(7m)
    expect history() == [market_shifted(5260), trunk_moved]
  })
}

test "a neighbor is shifted from a channel that it was given by hand since its last scan" {
  with_keeper(tight_chain(), `{}`, () => {
    Peers.links["market"] = link_on("trunk", 5220)
    _ = start_command("run")
    wait(5m)
    Peers.links["market"] = link_on("trunk", 5205)
    wait(5m)
    Peers.jam("trunk")
    wait(7m)
    expect history() == [market_shifted(5220, from: 5205), trunk_moved]
  })
}

table Quality | snr: Int {
  dead        | 0
  weak        | 12
  fair        | 20
  clear       | 30
}

// What 5220, 5240 and 5260 give the market at its routine scan and later, and what a free channel
// gives the trunk.
data Weather { then: [Quality; 3], now: [Quality; 3], trunk_has: Quality, scan_fails: Bool }

fn set_market(qualities: [Quality; 3]) {
  Peers.set_signals("market", [30, 30, qualities[0].snr, qualities[1].snr, qualities[2].snr])
}

test "a shift goes by the noise as it is now, and a neighbor is scanned only at need" (w: Weather) {
  Peers.links["trunk"].frequencies.push(5500)
  Peers.links["trunk"].noise[5500] = -60 - w.trunk_has.snr
  with_keeper(copy Peers.links, () => {
    set_market(w.then)
    _ = start_command("run")
    wait(2m)
    set_market(w.now)
    if w.scan_fails { Peers.links["market"].near.scan_result = [] }
    Peers.scans = []
    Peers.jam("trunk")
    wait(3m)

    best = w.now.find_max_by(quality => quality.snr) else panic("there are three")
    needs_room = w.trunk_has is :dead | :weak
    expect Peers.scans
      == if needs_room { ["trunk", "trunk", "market", "market"] } else { ["trunk", "trunk"] }
    if needs_room and not w.scan_fails and w.now[best] is :fair | :clear {
      expect history() == [market_shifted(5220 + 20 * best), trunk_moved]
    } else if w.trunk_has is :dead {
      expect history().is_empty()
    } else {
      expect history() == ["trunk 5180/20 > 5500/20 at 5 dB: kept"]
    }
  })
}

fn scans_of(name: Str) -> Int { Peers.scans.count(scanned => scanned == name).ceil_div(2) }

// Returns a keeper that has made its routine scans, and forgets those.
fn settled_keeper() -> HostProcess {
  keeper = start_command("run")
  wait(2m)
  Peers.scans = []
  keeper
}

// The school leaves from the trunk's far mast, and can use only the channels that are listed.
fn add_school(frequencies: List<Int>) {
  Peers.links["school"] = FakeLink { ..link_on("trunk", 5220), frequencies }
}

const school_moved = "school 5220/20 > 5200/20 at 5 dB: kept"

test "a neighbor that has nowhere to go, or is busy, isn't scanned" {
  add_school([5220, 5200])
  if each(true, false) {
    Peers.links["market"].frequencies = [5180, 5200, 5220]
  } else {
    Peers.links["market"].busy_hours = ["mon-fri 08:00-17:00"]
  }

  with_keeper(copy Peers.links, () => {
    set_clock("2027-01-08T10:00:00Z")
    _ = settled_keeper()
    Peers.jam("school")
    wait(20m, jumps: 200)
    expect Peers.scans == ["school", "school", "school", "school"] and history().is_empty()
  })
}

test "a neighbor's scan that has to wait is made later, and the link then tries again" {
  add_school([5220, 5200])
  with_keeper(copy Peers.links, `{"poor_polls":2,"retry_seconds":86400}`, () => {
    keeper = settled_keeper()
    changing = each("clinic", "market")
    Peers.arm_by_hand(changing, 1h)
    wait(each(0s, 2m))
    Peers.jam("school")
    wait(10m)
    expect Peers.scans == ["school", "school"] and history().is_empty()
    if changing == "clinic" {
      expect keeper.stderr().count("link market: not scanning yet") == 1
    }

    Peers.confirm_by_hand(changing)
    wait(3m)
    expect history() == ["market 5200/20 > 5240/20 to make room for school: kept", school_moved]
  })
}

test "a link whose neighbor's scan failed tries again once that neighbor has been scanned" {
  with_keeper(tight_chain(), `{"poor_polls":2,"retry_seconds":86400,"scan_seconds":600}`, () => {
    _ = settled_keeper()
    Peers.links["market"].far.misses_once = "scan"
    Peers.jam("trunk")
    wait(8m)
    expect history().is_empty()
    wait(4m)
    expect history() == [market_shifted(5220), trunk_moved]
  })
}

test "if one neighbor's scan has to wait, another is shifted" {
  add_school([5220, 5200, 5240])
  Peers.links["farm"] = link_on("trunk", 5240)
  with_keeper(copy Peers.links, () => {
    _ = settled_keeper()
    Peers.arm_by_hand("clinic", 1h)
    wait(1m)
    Peers.links["clinic"].far.is_powered = false
    Peers.jam("school")
    wait(3m)
    expect history() == [
      "farm 5240/20 > 5260/20 to make room for school: kept",
      "school 5220/20 > 5240/20 at 5 dB: kept",
    ]
  })
}

test "a shift that's held up isn't scanned for over and over, but is once more before it's made" {
  add_school([5220, 5200])
  with_keeper(copy Peers.links, () => {
    keeper = settled_keeper()
    Peers.links["market"].far.scan_takes = 10s
    Peers.jam("school")
    expect becomes_true(2m, () => Peers.scans.has("market"))
    Peers.arm_by_hand("trunk", 1h)
    wait(10m)
    expect scans_of("market") == 1 and history().is_empty()
    expect keeper.stderr()
      .contains("link school: not moving yet, since link trunk is in the middle")

    Peers.set_signals("market", [30, 30, 30, 0, 30])
    Peers.confirm_by_hand("trunk")
    wait(3m)
    expect scans_of("market") == 2
    expect history() == ["market 5200/20 > 5260/20 to make room for school: kept", school_moved]
  })
}

test "two poor links that scan one neighbor at once both get a channel" {
  add_school([5220, 5200])
  Peers.links["clinic"].frequencies = [5180, 5200]
  with_keeper(copy Peers.links, `{"poor_polls":2,"poll_seconds":10}`, () => {
    _ = settled_keeper()
    Peers.drop_in_scans("market", 20s)
    for name in ["school", "clinic"] { Peers.jam(name) }
    simulate(only: [], () => wait(5m))
    expect Peers.channel_of("school") == 5200 and Peers.channel_of("clinic") == 5200
    expect history().size == 3 and Peers.scans_amid_changes == 0
  })
}

test "no neighbor is shifted for a link that recovers while the shift waits for a dark mast" {
  with_keeper(tight_chain(), `{}`, () => {
    Peers.links["clinic"].far.is_powered = false
    _ = start_command("run")
    wait(5m)
    Peers.set_signals("trunk", [9, 30, 30, 30, 30])
    wait(6m)
    Peers.set_signals("trunk", [30, 30, 30, 30, 30])
    wait(10m)
    expect history().is_empty()
  })
}

// The trunk recovers some seconds after its try began, by itself or by a technician's hand.
data Recovery { after: u8, is_by_hand: Bool, has_dark_mast: Bool, has_slow_scans: Bool }

test "a shift begins only for a link that still needs it, and is then finished" (r: Recovery) {
  with_keeper(tight_chain(), () => {
    Peers.links["clinic"].far.is_powered = not r.has_dark_mast
    _ = settled_keeper()
    if r.has_slow_scans {
      for name in ["trunk", "market"] { Peers.drop_in_scans(name, 20s) }
    }

    Peers.jam("trunk")
    expect becomes_true(2m, () => Peers.scans.has("trunk"))
    has_begun = becomes_true(1s * Int(r.after) + 1ms, () => Peers.events.has("market far arm"))
    if r.is_by_hand {
      Peers.links["trunk"] = link_on("town", 5500)
    } else {
      Peers.links["trunk"].noise = Map()
    }

    // Beside a dark mast, the radios' answers are 15 s old by the time that all are in.
    wait(if r.has_dark_mast { 16s } else { 100ms })
    is_too_late = has_begun or Peers.events.has("market far arm")
    wait(5m)
    expect history() == if is_too_late { [market_shifted(5220)] } else { [] }
  })
}
