// The keeper under lost and late calls, kills, power cuts and a failing disk. The simulated radios
// check the rules at every call, and these tests check how it all ends.
import random
import server/scenarios { HostProcess, Peers, becomes_true, set_peer, start_command, wait }
import ./field { FakeLink, Field, link_on }
import ./open_moves { deliver_confirmations, hold_move_open }
import ./scenes { history, with_keeper }
import ./timing { first_try_after, move_takes, poll_interval }

// The hill link's only quiet channel is the market's, so it takes two moves on one chain.
fn crowded_chain() -> Map<Text, FakeLink> {
  hill = FakeLink {
    ..link_on("town", 5180),
    frequencies: [5180, 5200],
    noise: Map.of_pairs([(5180, -65)]),
  }

  Map.of_pairs([("hill", hill), ("market", link_on("hill", 5200))])
}

with scenarios, Peers = Field { links: crowded_chain() }

const impatient = `{"poor_polls":1,"retry_seconds":0,"avoid_seconds":0,"scan_seconds":300}`

fn kept_moves(name: Str) -> Int {
  history().count(line => line.starts_with(name) and line.ends_with(": kept"))
}

// Once the faults are over, both links get where they should, and the record agrees.
fn expect_recovery(earlier: HostProcess) {
  if earlier.exit_code() is none and earlier.stderr().contains("before the keeper stops") {
    expect earlier.wait_for_exit(20m) == 0
  }

  keeper = if earlier.exit_code() is none { earlier } else { start_command("run") }
  for _ in 0..20 {
    if Peers.channel_of("hill") == 5200
        and history().all(line => not line.ends_with("not settled")) {
      break
    }

    wait(1m)
  }

  expect keeper.exit_code() is none
  expect Peers.channel_of("hill") == 5200 and Peers.channel_of("market") == 5220
  expect kept_moves("hill") == 1 and kept_moves("market") == 1
  expect history().all(line => line.ends_with(": kept") or line.ends_with(": reversed"))
}

test "whatever fails, no mast stays stranded and the record is true" {
  set_time_limit(120s)
  with_keeper(crowded_chain(), impatient, () => {
    keeper = start_command("run")

    // The faults cover the shift, the move and the poll after them, with 5 s more at each end.
    wait(first_try_after - 5s)
    simulate(() => wait(5s + move_takes * 2 + poll_interval + 5s))
    expect_recovery(keeper)
  })
}

test "a stop may outlast the outage that holds it up" {
  with_keeper(crowded_chain(), impatient, () => {
    keeper = start_command("run")
    expect becomes_true(3m, () => Peers.events.has("hill far tune"))
    keeper.signal(:term)
    Peers.links["hill"].loss_percent = 100
    wait(100s)
    expect keeper.exit_code() is none
    Peers.links["hill"].loss_percent = 0
    expect_recovery(keeper)
  })
}

test "the keeper may be killed at any point of two moves" {
  set_time_limit(120s)
  with_keeper(crowded_chain(), impatient, () => {
    keeper = start_command("run")

    // Steps of 2 s go from just before the first move to just after the second.
    steps = (move_takes * 2 + 10s).seconds() / 2
    wait(first_try_after - 2s + 2s * each(0..steps))
    keeper.signal(:kill)
    wait(1s)
    expect_recovery(keeper)
  })
}

test "many calls may go wrong, across several kills" {
  set_time_limit(120s)
  with_keeper(crowded_chain(), impatient, () => {
    var rng = random.new(each(0..8))
    set_peer("air", :flaky(each(20, 40, 60)))
    for _ in 0..3 {
      keeper = start_command("run")
      wait(1s * (90 + rng.below(300)))
      keeper.signal(:kill)
      wait(1s)
    }

    set_peer("air", :ok)
    expect_recovery(start_command("run"))
  })
}

test "a stop amid faults reports success just if it leaves every link whole and recorded" {
  set_time_limit(120s)
  with_keeper(crowded_chain(), impatient, () => {
    keeper = start_command("run")
    (name, order) = (each("market", "hill"), each("far tune", "near tune", "far confirm"))
    hold_move_open(name, 5m, order)  // It mustn't end before the signal.
    deliver_confirmations(name)
    set_peer("air", :flaky(each(30, 60, 80, 100)))
    keeper.signal(:term)

    exit_code = keeper.wait_for_exit(20m)
    is_settled = history().all(line => not line.ends_with("not settled"))
    expect exit_code == if is_settled { 0 } else { 1 }
    if is_settled {
      expect Peers.channel_of("hill") == if kept_moves("hill") == 1 { 5200 } else { 5180 }
      expect Peers.channel_of("market") == if kept_moves("market") == 1 { 5220 } else { 5200 }
    }

    set_peer("air", :ok)
    expect_recovery(keeper)
  })
}
