// Moves that go wrong, on the simulated radios.
import server/scenarios {
  Peers, becomes_true, run_command, set_disk_fault, start_command, wait, write_file,
}
import ./field
import ./open_moves {
  deliver_confirmations, half_confirmed_move, interrupt, interrupt_move_after, lose_confirmations,
}
import ./scenes { history, with_keeper }
import ./timing {
  first_try_after, move_limit, reversal_time, reversal_waited_out, silent_questions,
}

with scenarios, Peers = field.valley()

const the_move = "market 5200/20 > 5240/20 at 5 dB"

test "a channel that is dead or weak in its test is left, and isn't the next one tried" {
  with_keeper(policy: `{"poor_polls":2,"retry_seconds":60}`, () => {
    Peers.jam("market")
    noise = each(-50, -70)
    Peers.links["market"].hidden_noise[5240] = noise
    _ = start_command("run")
    wait(8m)
    expect history() == ["{the_move}: reversed", "market 5200/20 > 5260/20 at 5 dB: kept"]
    expect Peers.channel_of("market") == 5260
  })
}

test "if a neighbor's shift would make it poor, both links stay" {
  with_keeper(() => {
    for mhz in [5180, 5220, 5240, 5260] { Peers.links["hill"].noise[mhz] = -65 }
    Peers.links["market"].hidden_noise[5240] = -74
    _ = start_command("run")
    wait(6m)
    expect history() == ["market 5200/20 > 5240/20 to make room for hill: reversed"]
  })
}

test "whichever order never arrives, both ends finish on one channel" {
  with_keeper(() => {
    (is_far, call) = (each(true, false), each("arm", "tune", "confirm"))
    Peers.jam("market")
    Peers.links["market"].end(is_far).ignores = [call]
    _ = start_command("run")
    wait(5m)
    Peers.links["market"].end(is_far).ignores = []
    wait(1m)

    // Once the far end has confirmed there's no way back, so the near end has to follow.
    (mhz, outcome) = if call == "confirm" and not is_far {
      (5240, "kept")
    } else {
      (5200, "reversed")
    }

    expect Peers.channel_of("market") == mhz
    expect history() == ["{the_move}: {outcome}"]
    if call == "arm" or (call == "tune" and is_far) {
      expect not Peers.events.any(event => event.ends_with("tune"))
    }
  })
}

test "a mast that goes dark in a move holds both channels until it's back" {
  with_keeper(() => {
    Peers.jam("market")
    _ = start_command("run")
    expect becomes_true(3m, () => Peers.events.has("market far tune"))
    Peers.links["market"].far.is_powered = false
    Peers.jam("school")
    wait(6m)
    expect history() == ["{the_move}: not settled", "school 5220/20 > 5260/20 at 5 dB: kept"]

    Peers.links["market"].far.is_powered = true
    wait(4m)
    expect history()[0] == "{the_move}: reversed"
  })
}

test "a keeper that is killed between the two confirmations rescues the mast when it restarts" {
  with_keeper(() => {
    interrupt_move_after("far confirm", dead_for: each(1s, 5m))
    Peers.jam("hill")
    _ = start_command("run")

    // The link is given time to come back, and then its own radios and those around it are asked.
    rescue_begins = reversal_waited_out + reversal_time + silent_questions * 2
    wait(rescue_begins + first_try_after + move_limit)
    expect history() == ["{the_move}: kept", "hill 5180/20 > 5200/20 at 5 dB: kept"]
    expect run_command("status").exit_code == 0
  })
}

test "a restart finds the interrupted move behind the link's earlier ones" {
  with_keeper(policy: `{"poor_polls":2,"retry_seconds":0}`, () => {
    Peers.jam("market")
    first = start_command("run")
    expect becomes_true(3m, () => Peers.channel_of("market") == 5240)

    Peers.jam("market")
    lose_confirmations("market")
    expect becomes_true(3m, () => Peers.links["market"].far.saved == 5260)
    interrupt(first, "market")

    _ = start_command("run")
    wait(5m)
    expect Peers.channel_of("market") == 5260
    expect history() == ["{the_move}: kept", "market 5240/20 > 5260/20 at 5 dB: kept"]
  })
}

test "a rescue takes any signal, however weak" {
  with_keeper(() => {
    _ = half_confirmed_move()
    Peers.links["market"].noise[5240] = -61
    wait(2m)
    deliver_confirmations("market")
    wait(2m)
    expect Peers.channel_of("market") == 5240
  })
}

test "a rescue works over a link that loses most calls" {
  with_keeper(() => {
    _ = half_confirmed_move()
    Peers.links["market"].loss_percent = 85
    wait(2m)
    deliver_confirmations("market")
    expect becomes_true(10m, () => Peers.channel_of("market") == 5240)
  })
}

test "a rescue holds on to a far end that it hears, however briefly and however late" {
  with_keeper(() => {
    _ = half_confirmed_move()
    Peers.links["market"].loss_percent = 100
    expect becomes_true(5m, () => Peers.events.count(event => event == "market near tune") == 2)

    deliver_confirmations("market")
    wait(20s * each(0..5))
    Peers.links["market"].loss_percent = 0
    wait(8s)  // That's a lost call's time limit, and the pause before the next.
    Peers.links["market"].loss_percent = 100
    wait(1s)
    expect Peers.channel_of("market") == 5240
  })
}

test "a rescue doesn't keep a channel that the far end is only trying" {
  with_keeper(() => {
    Peers.jam("market")
    _ = start_command("run")
    expect becomes_true(3m, () => Peers.events.has("market far tune"))
    Peers.links["market"].far.is_powered = false
    wait(140s)

    // A technician restores the power, and looks for the near end on the new channel.
    Peers.links["market"].far.is_powered = true
    Peers.arm_by_hand("market", 2m)
    Peers.links["market"].far.mhz = 5240
    wait(8m)
    expect Peers.channel_of("market") == 5200
    expect history() == ["{the_move}: reversed"]
  })
}

test "a chain isn't scanned until a failed move or rescue has been reversed, nor changed in a scan" {
  with_keeper(policy: `{"poor_polls":2,"scan_seconds":1,"poll_seconds":10}`, () => {
    Peers.jam("market")
    Peers.links["hill"].near.scan_takes = 40s
    Peers.links["market"].hidden_noise[5240] = -70
    _ = start_command("run")
    expect becomes_true(10m, () => Peers.events.has("market near tune"))
    is_dark = each(false, true)
    Peers.links["market"].far.is_powered = not is_dark
    wait(8m)
    expect (Peers.events.count(event => event == "market near tune") > 1) == is_dark
    expect Peers.scans_amid_changes == 0
  })
}

test "a move that a technician ends on a third channel is recorded as that" {
  with_keeper(() => {
    Peers.jam("market")
    _ = start_command("run")
    expect becomes_true(3m, () => Peers.events.has("market far tune"))
    Peers.links["market"] = field.link_on("hill", 5260)
    wait(4m)
    expect history() == ["{the_move}: overridden"]
  })
}

test "no radio is touched while the disk is full" {
  with_keeper(() => {
    Peers.jam("market")
    keeper = start_command("run")
    wait(1s)
    set_disk_fault(:full)
    wait(4m)
    expect Peers.events.is_empty() and keeper.stderr().contains("can't be recorded")

    set_disk_fault(:ok)
    wait(2m)
    expect Peers.channel_of("market") == 5240
  })
}

test "a move that couldn't be recorded gets no rescue, but the link's next move does" {
  with_keeper(() => {
    Peers.jam("market")
    keeper = start_command("run")
    wait(1s)
    set_disk_fault(:full)
    expect becomes_true(4m, () => keeper.stderr().contains("can't be recorded"))
    Peers.links["market"].far.is_powered = false
    wait(3m)
    expect Peers.events.is_empty()

    set_disk_fault(:ok)
    Peers.links["market"].far.is_powered = true
    lose_confirmations("market")
    expect becomes_true(8m, () => Peers.events.count(event => event == "market near tune") == 2)
  })
}

test "a full disk holds up no rescue, and the outcome is recorded once there's room" {
  with_keeper(() => {
    _ = half_confirmed_move()
    set_disk_fault(:full)
    wait(2m)
    deliver_confirmations("market")
    wait(3m)
    expect Peers.channel_of("market") == 5240
    expect history() == ["{the_move}: not settled"]

    set_disk_fault(:ok)
    wait(1m)
    expect history() == ["{the_move}: kept"]
  })
}

test "the keeper doesn't start on a damaged record, which may hide a move" {
  with_keeper(() => {
    write_file("data/market.moves.json", "\{")
    expect run_command("run").exit_code == 1
  })
}

test "renaming a link doesn't lose its interrupted move" {
  with_keeper(() => {
    Peers.jam("market")
    keeper = start_command("run")
    expect becomes_true(3m, () => Peers.events.has("market far tune"))
    keeper.signal(:kill)
    wait(1s)

    var description = field.describe(field.valley_links(), `{}`)
    for edit link in description.links {
      if link.name == "market" { link.name = "soko" }
    }

    write_file("network.json", description.to_json())
    refusal = run_command("run")
    expect refusal.exit_code == 1 and refusal.stderr.contains("market has a move to settle")
  })
}
