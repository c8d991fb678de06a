// Whole moves, on the simulated radios, which check the rules at every call.
import server/scenarios { Peers, becomes_true, start_command, wait }
import ./field
import ./scenes { history, with_keeper }
import ./timing { move_limit }

with scenarios, Peers = field.valley()

test "a link that stays poor moves, far end first" {
  with_keeper(() => {
    Peers.jam("market")
    _ = start_command("run")
    wait(3m)
    expect Peers.events == [
      "market far arm",
      "market near arm",
      "market far tune",
      "market near tune",
      "market far confirm",
      "market near confirm",
    ]
    expect Peers.channel_of("market") == 5240
    expect history() == ["market 5200/20 > 5240/20 at 5 dB: kept"]
  })
}

test "any one order may be lost, and the move is still kept" {
  with_keeper(() => {
    (is_far, call) = (each(true, false), each("arm", "tune", "confirm"))
    Peers.jam("market")
    Peers.links["market"].end(is_far).misses_once = call
    _ = start_command("run")
    wait(3m)
    expect Peers.links["market"].end(is_far).misses_once == ""
    expect history() == ["market 5200/20 > 5240/20 at 5 dB: kept"]
  })
}

test "a move whose signal falls during its test is kept only if it still gains enough" {
  with_keeper(() => {
    (snr, outcome) = each((11, "kept"), (10, "reversed"))
    Peers.jam("market")
    _ = start_command("run")
    expect becomes_true(3m, () => Peers.events.has("market near tune"))
    wait(8500ms)  // The readings are 2 s apart, so four have been good.
    Peers.links["market"].noise[5240] = -60 - snr
    wait(3m)
    expect history() == ["market 5200/20 > 5240/20 at 5 dB: {outcome}"]
  })
}

test "a channel that is noisy at either end isn't chosen" {
  with_keeper(() => {
    is_far = each(true, false)
    Peers.jam("market")
    Peers.links["market"].end(is_far).scan_result = [-90, -65, -90, -65, -90]
    _ = start_command("run")
    wait(3m)
    expect history() == ["market 5200/20 > 5260/20 at 5 dB: kept"]
  })
}

test "a link that drops while it's scanned still moves" {
  with_keeper(() => {
    Peers.jam("market")
    Peers.drop_in_scans("market", 40s)
    _ = start_command("run")
    expect becomes_true(10m, () => Peers.channel_of("market") == 5240)
  })
}

test "a link can leave a channel that isn't one of its own" {
  with_keeper(() => {
    Peers.links["market"] = field.link_on("hill", 5500)
    Peers.jam("market")
    _ = start_command("run")
    wait(3m)
    expect history() == ["market 5500/20 > 5200/20 at 5 dB: kept"]
  })
}

test "a channel that failed is tried again once its time is up" {
  with_keeper(policy: `{"poor_polls":2,"retry_seconds":60,"avoid_seconds":50}`, () => {
    Peers.jam("market")
    Peers.links["market"].hidden_noise[5240] = -70
    _ = start_command("run")
    wait(3m)
    Peers.links["market"].hidden_noise = Map()
    wait(5m)
    the_move = "market 5200/20 > 5240/20 at 5 dB"
    expect history() == ["{the_move}: reversed", "{the_move}: kept"]
  })
}

test "a short spell of interference moves nothing" {
  with_keeper(policy: `{}`, () => {
    Peers.jam("market")
    _ = start_command("run")
    wait(4m)
    Peers.links["market"].noise[5200] = -90
    wait(4m)
    expect Peers.events.is_empty()
  })
}

test "a neighbor is shifted first" {
  with_keeper(() => {
    for mhz in [5180, 5220, 5240, 5260] { Peers.links["hill"].noise[mhz] = -65 }
    _ = start_command("run")
    wait(5m)
    expect history() == [
      "market 5200/20 > 5240/20 to make room for hill: kept",
      "hill 5180/20 > 5200/20 at 5 dB: kept",
    ]
  })
}

test "a plan is the same however long a scan cuts off the link, or the neighbor that it shifts" {
  (poor_polls, poll_seconds) = each((1, 30), (10, 5))
  with_keeper(policy: "\{\"poor_polls\":{poor_polls},\"poll_seconds\":{poll_seconds}}", () => {
    _ = start_command("run")
    wait(90s)
    Peers.drop_in_scans("hill", each(0s, 20s, 55s))
    for mhz in [5180, 5220, 5240, 5260] { Peers.links["hill"].noise[mhz] = -65 }
    wait(5m)
    expect history() == [
      "market 5200/20 > 5240/20 to make room for hill: kept",
      "hill 5180/20 > 5200/20 at 5 dB: kept",
    ]
  })
}

test "when every link is poor, branches move together and each chain takes turns" {
  with_keeper(() => {
    names = ["hill", "market", "school", "clinic"]
    for name in names { Peers.jam(name) }
    _ = start_command("run")
    simulate(only: [], () => wait(9m))
    expect scenarios.run_command("status").exit_code == 0
    expect Peers.most_changing_at_once == 2
  })
}

test "of two neighbors that go for the last free channel at once, just one gets it" {
  Peers.links.swap_remove("clinic")
  with_keeper(copy Peers.links, `{"poor_polls":2,"poll_seconds":4}`, () => {
    for name in ["market", "school"] {
      for mhz in [5180, 5200, 5220, 5260] { Peers.links[name].noise[mhz] = -65 }
    }

    // Both wait for their trunk's scan, and so start together.
    Peers.links["hill"].near.scan_takes = 12s
    _ = start_command("run")
    wait(15s)
    expect Peers.events.is_empty()
    expect simulate(only: [], () => becomes_true(1m, () => not Peers.events.is_empty()))
    wait(move_limit)
    expect history().size == 1 and history()[0].ends_with("> 5240/20 at 5 dB: kept")
  })
}

test "a signal to stop lets the move under way finish" {
  with_keeper(() => {
    Peers.jam("market")
    keeper = start_command("run")
    expect becomes_true(3m, () => Peers.events.has("market far tune"))
    keeper.signal(:term)
    expect keeper.wait_for_exit(1m) == 0
    expect history() == ["market 5200/20 > 5240/20 at 5 dB: kept"]
  })
}
