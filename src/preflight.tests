// The keeper beside technicians and power cuts, on the simulated radios.
import server/scenarios { Peers, becomes_true, start_command, wait }
import ./field
import ./open_moves { deliver_confirmations, half_confirmed_move }
import ./scenes { history, with_keeper }

with scenarios, Peers = field.valley()

test "a link waits for a technician's change on its chain" {
  with_keeper(() => {
    changing = each("hill", "market", "clinic")
    keeper = start_command("run")
    wait(1m)
    Peers.jam("market")
    wait(20s)
    Peers.arm_by_hand(changing, 3m)
    wait(170s)
    expect Peers.events.is_empty()
    expect keeper.stderr().contains("link {changing}: changing")

    wait(2m)
    expect Peers.channel_of("market") == 5240
  })
}

test "a channel that a technician is trying on a neighbor isn't taken" {
  with_keeper(policy: `{"poor_polls":2,"retry_seconds":0}`, () => {
    Peers.jam("market")
    Peers.links["market"].noise[5260] = -65
    keeper = start_command("run")
    wait(80s)  // No poll of the school comes between this and the plan.
    Peers.arm_by_hand("school", 1h)
    Peers.links["school"].near.mhz = 5240
    Peers.links["school"].far.mhz = 5240
    wait(20s)
    expect keeper.stderr().contains("link school is on an overlapping channel")

    Peers.links["school"] = field.link_on("hill", 5240)
    wait(2m)
    expect history() == ["market 5200/20 > 5220/20 at 5 dB: kept"]
  })
}

test "a dark mast beyond a link only delays its move" {
  with_keeper(() => {
    Peers.jam("hill")
    Peers.links["clinic"].far.is_powered = false
    _ = start_command("run")
    wait(4m)
    expect Peers.events.is_empty()
    wait(2m)
    expect Peers.channel_of("hill") == 5240
  })
}

test "a move is called off if the link recovers, or another mast goes dark, while it waits" {
  with_keeper(() => {
    Peers.jam("hill")
    Peers.links["clinic"].far.is_powered = false
    _ = start_command("run")
    wait(3m)
    if each(true, false) {
      Peers.links["hill"].noise = Map()
    } else {
      Peers.links["school"].far.is_powered = false
    }

    wait(3m)
    expect Peers.events.is_empty()
  })
}

test "a change beyond the link that has cut off its own radio is waited out" {
  with_keeper(() => {
    Peers.jam("hill")
    Peers.arm_by_hand("clinic", 1h)
    Peers.links["clinic"].far.mhz = 5260
    _ = start_command("run")

    // The second scan comes just before the radios are asked, which takes 15 s if one is silent.
    expect becomes_true(3m, () => Peers.scans.count(name => name == "hill") == 4)
    Peers.arm_by_hand("clinic", 15s + 150s)
    wait(4m)
    expect Peers.channel_of("hill") == 5240
  })
}

test "a radio that fell silent in the middle of a technician's change isn't taken to be dark" {
  with_keeper(() => {
    Peers.jam("hill")
    Peers.arm_by_hand("clinic", 10m)
    keeper = start_command("run")
    expect becomes_true(3m, () => keeper.stderr().contains("clinic is in the middle of a change"))
    Peers.links["clinic"].far.mhz = 5260
    wait(7m)
    expect Peers.events.is_empty()
    wait(6m)
    expect Peers.channel_of("hill") == 5240
  })
}

test "a neighbor that fell silent still has the channel that it was last heard on" {
  with_keeper(() => {
    Peers.jam("market")
    keeper = start_command("run")
    expect becomes_true(3m, () => Peers.events.has("market far tune"))
    Peers.links["market"] = field.link_on("hill", 5260)
    expect becomes_true(4m, () => keeper.stderr().contains("overridden"))
    Peers.links["market"].near.is_powered = false
    Peers.jam("school")
    Peers.links["school"].noise[5260] = -95
    wait(6m)
    expect Peers.channel_of("school") == 5240
  })
}

test "a plan avoids a channel that a neighbor was put on while its move was open" {
  with_keeper(() => {
    Peers.jam("market")
    _ = start_command("run")
    expect becomes_true(3m, () => Peers.events.has("market far tune"))
    Peers.links["market"] = field.link_on("hill", 5260)
    Peers.links["market"].far.is_powered = false
    Peers.links["hill"] = field.link_on("town", 5500)
    Peers.jam("school")
    Peers.links["school"].noise[5260] = -95
    expect becomes_true(10m, () => Peers.channel_of("school") == 5180)
  })
}

test "a channel that a technician is trying on other masts is still free" {
  with_keeper(() => {
    Peers.arm_by_hand("clinic", 1h)
    for is_far in [true, false] { Peers.links["clinic"].end(is_far).mhz = 5240 }
    Peers.jam("school")
    _ = start_command("run")
    expect becomes_true(3m, () => Peers.channel_of("school") == 5240)
  })
}

type Handiwork = arms_beyond | tries_again_beyond | tries_a_channel_beside | saves_a_channel_beside

test "whatever a technician is seen to do, and whenever, silence afterward doesn't undo it" {
  with_keeper(policy: `{"poor_polls":2,"poll_seconds":10}`, () => {
    // The dark mast makes the move wait, for about three minutes.
    Peers.jam("market")
    Peers.links["market"].noise[5220] = -65
    Peers.links["clinic"].far.is_powered = false
    _ = start_command("run")

    // The school's channel is known by 26 s. If the mast is back and at rest by then, the move
    // rightly starts before the technician does.
    handiwork = each(Handiwork.all)
    wait(each(if handiwork is :tries_again_beyond { 50s } else { 26s }, 100s, 180s))
    match handiwork {
      :arms_beyond | :tries_again_beyond => Peers.links["clinic"].far.is_powered = true
      :tries_a_channel_beside => Peers.links["school"].near.mhz = 5240
      :saves_a_channel_beside => Peers.links["school"] = field.link_on("hill", 5240)
    }

    if handiwork is :arms_beyond { Peers.arm_by_hand("clinic", 8m) }
    wait(16s)  // A poll sees it.
    if handiwork is :tries_again_beyond { Peers.arm_by_hand("clinic", 2m) }
    if handiwork is :arms_beyond | :tries_again_beyond {
      Peers.links["clinic"].far.mhz = 5220
    } else {
      for is_far in [true, false] { Peers.links["school"].end(is_far).ignores = ["status"] }
    }

    // The link still gets a free channel, and the simulated radios check the rules on its way.
    free = if handiwork is :arms_beyond | :tries_again_beyond { 5240 } else { 5260 }
    expect becomes_true(15m, () => Peers.channel_of("market") == free)
  })
}

type Surprise = near_end_beyond_goes_dark | link_is_armed | link_is_retuned

test "a move is called off if a technician may have got to work while it waited" {
  with_keeper(() => {
    Peers.jam("hill")
    Peers.links["clinic"].far.is_powered = false
    _ = start_command("run")
    wait(3m)
    match each(Surprise.all) {
      :near_end_beyond_goes_dark => Peers.links["clinic"].near.is_powered = false
      :link_is_armed => Peers.arm_by_hand("hill", 1h)
      :link_is_retuned => {
        Peers.links["hill"] = field.link_on("town", 5260)
        Peers.jam("hill")
      }
    }

    wait(3m)
    expect Peers.events.is_empty() and history().is_empty()
  })
}

test "a neighbor whose channel has never been seen stops a move, and the log says so" {
  with_keeper(() => {
    Peers.jam("market")
    Peers.links["school"].near.is_powered = false
    keeper = start_command("run")
    wait(5m)
    expect Peers.events.is_empty()
    expect keeper.stderr().contains("the channel of its neighbor school isn't known")
  })
}

test "a mast that goes dark in the keeper's own change only delays its trunk, even after a restart" {
  with_keeper(() => {
    Peers.jam("market")
    keeper = start_command("run")
    expect becomes_true(3m, () => Peers.events.has("market near tune"))
    if each(false, true) {
      keeper.signal(:kill)
      wait(1s)
      _ = start_command("run")
      wait(10s)
    }

    wait(3s)
    Peers.links["market"].far.is_powered = false
    Peers.jam("hill")
    expect becomes_true(20m, () => Peers.channel_of("hill") == 5260)
  })
}

test "a rescue doesn't wait for a radio that only the rescue can bring back" {
  with_keeper(() => {
    keeper = half_confirmed_move()
    Peers.arm_by_hand("clinic", 2m)
    wait(2m)
    expect keeper.stderr().contains("link clinic: changing")

    deliver_confirmations("market")
    expect becomes_true(2m, () => Peers.channel_of("market") == 5240)
  })
}

test "a rescue waits for a technician's change too" {
  with_keeper(() => {
    _ = half_confirmed_move()
    Peers.arm_by_hand("hill", 4m)
    wait(230s)
    expect Peers.events.last() == "market far confirm"

    deliver_confirmations("market")
    wait(2m)
    expect Peers.channel_of("market") == 5240
  })
}
