// When a neighbor is scanned and shifted, on the simulated radios.
import server/scenarios { HostProcess, Peers, becomes_true, start_command, wait }
import ./field { FakeLink, Field, link_on }
import ./scenes { history, with_keeper }
import ./workday { set_signals }

// The trunk's only other channel is the market's.
fn tight_chain() -> Map<Text, FakeLink> {
  var links = field.chain()
  links["trunk"].frequencies = [5180, 5200]
  links
}

with scenarios, Peers = Field { links: tight_chain() }

const trunk_moved = "trunk 5180/20 > 5200/20 at 5 dB: kept"

fn market_shifted(to: Int, from: Int = 5200) -> Text {
  "market {from}/20 > {to}/20 to make room for trunk: kept"
}

test "a neighbor is shifted at the first try, though its channels were noisy at its last scan" {
  with_keeper(tight_chain(), `{}`, () => {
    set_signals("market", [30, 30, 9, 9, 9])
    _ = start_command("run")
    wait(5m)
    set_signals("market", [30, 30, 30, 30, 30])
    wait(5m)
    Peers.jam("trunk")
    wait(7m)
    expect history() == [market_shifted(5220), trunk_moved]
  })
}

test "a neighbor isn't shifted to channels that have died since its last scan" {
  with_keeper(tight_chain(), `{}`, () => {
    _ = start_command("run")
    wait(1h, jumps: 200)
    set_signals("market", [30, 30, 0, 0, 30])
    wait(1h, jumps: 200)
    Peers.jam("trunk")
    wait(7m)
    expect history() == [market_shifted(5260), trunk_moved]
  })
}

test "a neighbor is shifted from a channel that it was given by hand since its last scan" {
  with_keeper(tight_chain(), `{}`, () => {
    Peers.links["market"] = link_on("trunk", 5220)
    _ = start_command("run")
    wait(5m)
    Peers.links["market"] = link_on("trunk", 5205)
    wait(5m)
    Peers.jam("trunk")
    wait(7m)
    expect history() == [market_shifted(5220, from: 5205), trunk_moved]
  })
}

table Quality | snr: Int {
  dead        | 0
  weak        | 12
  fair        | 20
  clear       | 30
}

// What 5220, 5240 and 5260 give the market at its routine scan and later, and what a free channel
// gives the trunk.
data Weather { then: [Quality; 3], now: [Quality; 3], trunk_has: Quality, scan_fails: Bool }

fn set_market(qualities: [Quality; 3]) {
  set_signals("market", [30, 30, qualities[0].snr, qualities[1].snr, qualities[2].snr])
}

test "a shift goes by the noise as it is now, and a neighbor is scanned only at need" (w: Weather) {
  Peers.links["trunk"].frequencies.push(5500)
  Peers.links["trunk"].noise[5500] = -60 - w.trunk_has.snr
  with_keeper(copy Peers.links, () => {
    set_market(w.then)
    _ = start_command("run")
    wait(2m)
    set_market(w.now)
    if w.scan_fails { Peers.links["market"].near.scan_result = [] }
    Peers.scans = []
    Peers.jam("trunk")
    wait(3m)

    best = w.now.find_max_by(quality => quality.snr) else panic("there are three")
    needs_room = w.trunk_has is :dead | :weak
    expect Peers.scans
      == if needs_room { ["trunk", "trunk", "market", "market"] } else { ["trunk", "trunk"] }
    if needs_room and not w.scan_fails and w.now[best] is :fair | :clear {
      expect history() == [market_shifted(5220 + 20 * best), trunk_moved]
    } else if w.trunk_has is :dead {
      expect history().is_empty()
    } else {
      expect history() == ["trunk 5180/20 > 5500/20 at 5 dB: kept"]
    }
  })
}
