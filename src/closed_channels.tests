// Keeping off closed channels, on the simulated radios.
import server/scenarios { Peers, becomes_true, start_command, wait }
import ./field { Dropouts, FakeLink, Field, chain, link_on }
import ./open_moves { interrupt_move_after }
import ./scenes { history, keeper_closing, with_keeper }
import ./timing { first_try_after, move_limit, poll_interval }
import ./workday { hold_of, holds_logged, skip_to, wait_until }

with scenarios, Peers = Field { links: chain() }

test "a poor link passes over a closed channel" {
  with_keeper(() => {
    _ = keeper_closing(5210, 5230)
    Peers.set_signals("trunk", [9, 30, 30, 30, 30])
    wait(30m, jumps: 200)
    expect history() == ["trunk 5180/20 > 5240/20 at 9 dB: kept"]
  })
}

test "a neighbor is shifted past the closed channels" {
  with_keeper(() => {
    _ = keeper_closing(5210, 5250)
    Peers.set_signals("trunk", [9, 30, 9, 9, 9])
    wait(30m, jumps: 200)
    expect history() == [
      "market 5200/20 > 5260/20 to make room for trunk: kept",
      "trunk 5180/20 > 5200/20 at 9 dB: kept",
    ]
  })
}

test "a poor link stays if every way out needs a closed channel" {
  with_keeper(() => {
    keeper = keeper_closing(5210, 5270)
    Peers.set_signals("trunk", [9, 30, 30, 30, 30])
    wait(10m)
    expect Peers.events.is_empty()
    expect keeper.stderr().contains("link trunk: stays poor, and no quieter channel can be had")
  })
}

fn give_clinic_hours() { Peers.links["clinic"].busy_hours = ["mon-fri 08:00-17:00"] }

test "an owed move passes over a closed channel" {
  with_keeper(() => {
    give_clinic_hours()
    skip_to("16:00:00")
    _ = keeper_closing(5210, 5230)
    Peers.set_signals("trunk", [9, 30, 30, 20, 25])
    wait(6m)
    Peers.set_signals("trunk", [30, 30, 30, 20, 25])
    wait(1m)
    skip_to("17:00:00")
    wait(3m)
    expect history() == ["trunk 5180/20 > 5260/20 after busy hours: kept"]
  })
}

test "a mast is rescued though its channel has been closed since the move began, and then leaves" {
  with_keeper(chain(), () => {
    interrupt_move_after("far confirm")
    _ = keeper_closing(5210, 5230)
    Peers.closed = []  // Rule 5 comes first.
    expect becomes_true(5m, () => Peers.channel_of("market") == 5220)
    wait(1s)
    expect history() == ["market 5200/20 > 5220/20 at 5 dB: kept"]

    Peers.closed = [(5210, 5230)]
    wait(first_try_after + move_limit)
    expect history()[1..] == ["market 5220/20 > 5240/20 off a closed channel: kept"]
  })
}

test "an interrupted move that needs no rescue doesn't go back to its closed channel" {
  with_keeper(chain(), () => {
    interrupt_move_after(each("far tune", "near tune"))
    _ = keeper_closing(5210, 5230)
    wait(10m)
    expect history()
      == ["market 5200/20 > 5220/20 at 5 dB: reversed", "market 5200/20 > 5240/20 at 5 dB: kept"]
  })
}

const way_off = "market 5200/20 > 5240/20 off a closed channel"
const no_way_off = "link market: is on a closed channel, and no other good channel can be had"

test "a link leaves a closed channel for the quietest free one, whatever its signal" {
  with_keeper(() => {
    Peers.set_signals("market", [30, each(30, 9, 2), 20, 25, 18])
    _ = keeper_closing(5190, 5210, each(`{}`, `{"poor_polls":1,"retry_seconds":0}`))
    wait(3m)
    expect history() == ["{way_off}: kept"]
    wait(30m, jumps: 200)
    expect history().size == 1
  })
}

test "a link with no good channel stays, says why, and tries again after each pause" {
  with_keeper(() => {
    Peers.set_signals("market", [30, 30, 14, 14, 14])
    keeper = keeper_closing(5190, 5210)
    for tries in 1..=2 {
      wait(if tries == 1 { 15m } else { 5m }, jumps: 200)
      expect keeper.stderr().count(no_way_off) == tries
    }

    Peers.set_signals("market", [30, 30, 14, 14, 20])
    wait(11m)
    expect Peers.events.is_empty()
    wait(3m)
    expect history() == ["market 5200/20 > 5260/20 off a closed channel: kept"]
  })
}

test "a move off a closed channel is kept only if it's good, and the next try goes elsewhere" {
  with_keeper(() => {
    Peers.set_signals("market", [30, each(30, 7), 20, 25, 18])
    Peers.links["market"].hidden_noise[5240] = -74
    _ = keeper_closing(5190, 5210)
    wait(18m, jumps: 200)
    expect history() == ["{way_off}: reversed"]
    wait(4m)
    expect history()[1..] == ["market 5200/20 > 5220/20 off a closed channel: kept"]
  })
}

test "with no good channel free, only a link that stays poor takes a gain or shifts a neighbor" {
  with_keeper(() => {
    (signals, moves): ([Int; 5], List<Text>) = each(
      ([5, 5, 5, 12, 5], ["trunk 5180/20 > 5240/20 at 5 dB: kept"]),
      (
        [9, 30, 9, 9, 9],
        [
          "market 5200/20 > 5220/20 to make room for trunk: kept",
          "trunk 5180/20 > 5200/20 at 9 dB: kept",
        ],
      ),
      ([20, 30, 9, 9, 9], []),
    )
    Peers.links.swap_remove("clinic")
    Peers.set_signals("trunk", signals)
    keeper = keeper_closing(5170, 5190, `{"poor_polls":2}`)
    wait(5m)
    expect keeper.stderr().count(no_way_off.replace("market", "trunk")) == 1
    expect history() == moves
  })
}

test "a link leaves a closed channel once its busy hours end, for that reason even if it's owed" {
  with_keeper(() => {
    give_clinic_hours()
    skip_to("16:00:00")
    Peers.set_signals("market", [30, each(30, 9), 20, 25, 18])
    keeper = keeper_closing(5190, 5210)
    wait(10m)
    if each(true, false) { Peers.set_signals("market", [30, 30, 20, 25, 18]) }

    wait_until("16:59:59")
    expect Peers.events.is_empty() and Peers.scans.is_empty()
    expect holds_logged(keeper).count(line => line == hold_of("market")) == 1
    wait(90s)
    expect history() == ["{way_off}: kept"]
    wait(30m, jumps: 200)
    expect history().size == 1
  })
}

test "an urgent link leaves a closed channel though it's busy" {
  with_keeper(() => {
    give_clinic_hours()
    skip_to("10:00:00")
    Peers.set_signals("market", [30, 5, 20, 25, 18])
    _ = keeper_closing(5190, 5210)
    wait(7m)
    expect history() == ["{way_off}: kept"]
  })
}

// One poll hears of the link's channel, and it begins to move within another.
const leaves_within = poll_interval * 2 + move_limit

test "a link that a technician sets to a closed channel leaves it once that change is over" {
  with_keeper(() => {
    _ = keeper_closing(5600, 5650)
    wait(3m)
    for is_far in [true, false] {
      Peers.arm_by_hand("clinic", 10m, is_far)
      Peers.links["clinic"].end(is_far).mhz = 5620
    }

    wait(5m)
    expect Peers.events.is_empty()
    for is_far in [true, false] { Peers.confirm_by_hand("clinic", is_far) }
    wait(leaves_within)
    expect history() == ["clinic 5620/20 > 5180/20 off a closed channel: kept"]
  })
}

test "a link that is shifted off a closed channel while it waits for its scan doesn't move again" {
  with_keeper(() => {
    // So the shift has its turn long before it begins.
    Peers.links["clinic"].far.is_powered = false
    Peers.links["market"] = FakeLink { ..link_on("trunk", 5205), frequencies: [5240, 5260] }
    Peers.set_signals("market", [30, 30, 14, 14, 14])
    Peers.links["market"].noise[5205] = -74
    Peers.links["trunk"].frequencies = [5180, 5200]
    _ = keeper_closing(5210, 5215, `{"retry_seconds":0}`)
    Peers.set_signals("trunk", [9, 30, 9, 9, 9])
    expect becomes_true(10m, () => Peers.events.has("market far tune"))
    Peers.set_signals("market", [30, 30, 14, 15, 30])
    wait(8m, jumps: 200)
    expect history() == [
      "market 5205/20 > 5240/20 to make room for trunk: kept",
      "trunk 5180/20 > 5200/20 at 9 dB: kept",
    ]
  })
}

test "when a whole network is on closed channels, every link gets off them" {
  with_keeper(() => {
    Peers.links = field.valley_links()
    for _, edit link in Peers.links { link.frequencies += [5280] }
    _ = keeper_closing(5170, 5230, `{"poll_seconds":4}`)

    // The hill, the market and the clinic move one after another, and the school alongside. The
    // rest is for the first try, and for planning again when a neighbor has taken a channel.
    simulate(only: [], () => wait(move_limit * 3 + 30s))
    expect history().size == 4
    expect history().all(line => line.ends_with("off a closed channel: kept"))
    expect Peers.most_changing_at_once == 2
  })
}

test "a link that's set to a closed channel doesn't wait out the pause after its last try" {
  with_keeper(() => {
    Peers.links["clinic"] = link_on("market", 5620)
    has_channel = each(true, false)
    if not has_channel { Peers.set_signals("clinic", [9, 9, 9, 9, 9]) }
    _ = keeper_closing(5600, 5650)
    wait(3m)
    expect history().size == if has_channel { 1 } else { 0 }

    mhz = if has_channel { 5620 } else { 5640 }
    Peers.links["clinic"] = link_on("market", mhz)
    wait(leaves_within)
    expect history().size == if has_channel { 2 } else { 1 }
    expect history().last() == "clinic {mhz}/20 > 5180/20 off a closed channel: kept"
  })
}

test "a link leaves a closed channel as soon as its neighbors' channels are known" {
  with_keeper(() => {
    Peers.set_signals("market", [30, 30, 20, 25, 18])
    Peers.links["clinic"].near.is_powered = false
    keeper = keeper_closing(5190, 5210)
    wait(5m)
    expect keeper.stderr().count("is on a closed channel, but the channel of its neighbor") == 1

    Peers.links["clinic"].near.is_powered = true
    wait(2m)
    expect history() == ["{way_off}: kept"]
  })
}

test "a try that found no way off a closed channel doesn't put off an ordinary move" {
  with_keeper(() => {
    Peers.set_signals("market", [5, 5, 5, 12, 5])
    _ = keeper_closing(5190, 5210)
    wait(6m)
    expect history() == ["market 5200/20 > 5240/20 at 5 dB: kept"]
  })
}

test "a poor link with nowhere to go still pauses between its tries" {
  with_keeper(() => {
    Peers.set_signals("market", [9, 9, 9, 9, 9])
    keeper = keeper_closing(5190, 5210)
    wait(19m, jumps: 200)
    expect keeper.stderr().count(no_way_off) == 2  // at the start, and once it has stayed poor
    wait(2m)
    expect keeper.stderr().count(no_way_off) == 3
  })
}

test "a channel that keeps dropping out is left, whether or not the old one is closed" {
  with_keeper(chain(), `{}`, () => {
    Peers.fails_at_once = each(true, false)
    is_closed = each(true, false)
    Peers.set_signals("market", [30, if is_closed { 30 } else { 13 }, 30, 25, 25])
    Peers.links["market"].dropouts[5220] = Dropouts { down: 50s, up: 15s }
    _ = if is_closed { keeper_closing(5190, 5210) } else { start_command("run") }
    wait(30m, jumps: 200)
    reason = if is_closed { "off a closed channel" } else { "at 13 dB" }
    expect history()
      == ["market 5200/20 > 5220/20 {reason}: reversed", "market 5200/20 > 5240/20 {reason}: kept"]
  })
}

test "a link leaves a closed channel though the others are noisier at its stronger end" {
  with_keeper(() => {
    Peers.links["trunk"].near.hears_dbm = -55
    Peers.links["trunk"].far.hears_dbm = -63
    for mhz in [5200, 5220, 5240, 5260] { Peers.links["trunk"].near.noise[mhz] = -75 }
    _ = keeper_closing(5170, 5190)
    wait(5m)
    expect history().has("trunk 5180/20 > 5220/20 off a closed channel: kept")
  })
}
