// Keeping off closed channels, on the simulated radios.
import server/scenarios { HostProcess, Peers, becomes_true, start_command, wait, write_file }
import ./field { FakeLink, Field, link_on }
import ./scenes { history, with_keeper }
import ./workday { set_signals, skip_to }

//     town ── trunk ── market ── clinic
fn chain() -> Map<Text, FakeLink> {
  Map.of_pairs([
    ("trunk", link_on("town", 5180)),
    ("market", link_on("trunk", 5200)),
    ("clinic", link_on("market", 5180)),
  ])
}

with scenarios, Peers = Field { links: chain() }

// Describes the links as they are, closes one range and starts a keeper.
fn keeper_closing(low: Int, high: Int, policy: Str = `{}`) -> HostProcess {
  rest = field.describe(Peers.links, policy)[1..]
  write_file("network.json", "\{\"closed_mhz\":[\"{low}-{high}\"],{rest}")
  Peers.closed = [(low, high)]
  start_command("run")
}

test "a poor link passes over a closed channel" {
  with_keeper(() => {
    _ = keeper_closing(5210, 5230)
    set_signals("trunk", [9, 30, 30, 30, 30])
    wait(30m, jumps: 200)
    expect history() == ["trunk 5180/20 > 5240/20 at 9 dB: kept"]
  })
}

test "a neighbor is shifted past the closed channels" {
  with_keeper(() => {
    _ = keeper_closing(5210, 5250)
    set_signals("trunk", [9, 30, 9, 9, 9])
    wait(30m, jumps: 200)
    expect history() == [
      "market 5200/20 > 5260/20 to make room for trunk: kept",
      "trunk 5180/20 > 5200/20 at 9 dB: kept",
    ]
  })
}

test "a poor link stays if every way out needs a closed channel" {
  with_keeper(() => {
    keeper = keeper_closing(5210, 5270)
    set_signals("trunk", [9, 30, 30, 30, 30])
    wait(10m)
    expect Peers.events.is_empty()
    expect keeper.stderr().contains("link trunk: stays poor, and no quieter channel can be had")
  })
}

fn give_clinic_hours() { Peers.links["clinic"].busy_hours = ["mon-fri 08:00-17:00"] }

test "an owed move passes over a closed channel" {
  with_keeper(() => {
    give_clinic_hours()
    skip_to("16:00:00")
    _ = keeper_closing(5210, 5230)
    set_signals("trunk", [9, 30, 30, 20, 25])
    wait(6m)
    set_signals("trunk", [30, 30, 30, 20, 25])
    wait(1m)
    skip_to("17:00:00")
    wait(3m)
    expect history() == ["trunk 5180/20 > 5260/20 after busy hours: kept"]
  })
}

// Kills a keeper in its move of the market to 5220, once that order has got through.
fn interrupt_move_after(order: Str) {
  Peers.jam("market")
  Peers.links["market"].near.ignores = ["confirm"]
  first = start_command("run")
  expect becomes_true(3m, () => Peers.events.has("market {order}"))
  first.signal(:kill)
  wait(1s)
  Peers.links["market"].near.ignores = []
}

test "a mast is rescued though its channel has been closed since the move began" {
  with_keeper(chain(), () => {
    interrupt_move_after("far confirm")
    _ = keeper_closing(5210, 5230)
    Peers.closed = []  // Rule 5 comes first.
    expect becomes_true(5m, () => Peers.channel_of("market") == 5220)
    wait(1s)
    expect history() == ["market 5200/20 > 5220/20 at 5 dB: kept"]
  })
}

test "an interrupted move that needs no rescue doesn't go back to its closed channel" {
  with_keeper(chain(), () => {
    interrupt_move_after(each("far tune", "near tune"))
    _ = keeper_closing(5210, 5230)
    wait(10m)
    expect history()
      == ["market 5200/20 > 5220/20 at 5 dB: reversed", "market 5200/20 > 5240/20 at 5 dB: kept"]
  })
}
