// Work that busy hours put off, on the simulated radios.
import server/scenarios { Peers, becomes_true, start_command, wait }
import ./field { Field }
import ./open_moves { deliver_confirmations, hold_move_open, interrupt }
import ./scenes { history, set_clock, tree_of_links, with_keeper }
import ./timing { reversal_waited_out, silent_questions }
import ./workday { hold_of, holds_logged, keeper_at, skip_to, wait_until }

with scenarios, Peers = Field { links: workday.links() }

test "scans wait for closing time, and say so once" {
  with_keeper(workday.links(), `{}`, () => {
    skip_to("16:00:00")
    keeper = start_command("run")
    wait(1m)
    expect Peers.scans == ["school", "school"]

    wait_until("16:59:59")
    expect Peers.scans.size == 2
    wait(1m)
    expect Peers.scans[2..].sorted() == ["clinic", "clinic", "market", "market", "trunk", "trunk"]
    expect holds_logged(keeper) == [hold_of("trunk"), hold_of("market"), hold_of("clinic")]
  })
}

test "each busy spell that holds work is logged, even one that ends at the same time a week on" {
  with_keeper(workday.links(), `{"scan_seconds":300}`, () => {
    keeper = keeper_at("10:00:00")
    wait(1m)
    expect holds_logged(keeper).is_empty()  // No scan is due yet.
    wait(5m)
    set_clock("2027-01-15T10:00:00Z")
    wait(5m)
    expect keeper.stderr().count(hold_of("trunk")) == 2
  })
}

test "a usable trunk is left alone all day, and moves just after closing time" {
  with_keeper(workday.links(), `{}`, () => {
    keeper = keeper_at("10:00:00")
    Peers.set_signals("trunk", [6, 30, 30, 30, 30])
    wait_until("16:59:59")
    expect Peers.scans == ["school", "school"] and Peers.events.is_empty()
    expect keeper.stderr().count(hold_of("trunk")) == 1

    wait(90s)
    expect history() == ["trunk 5180/20 > 5220/20 at 6 dB: kept"]
  })
}

test "a move that waited for a dark mast doesn't begin, and is planned afresh in the evening" {
  with_keeper(workday.links(), `{"retry_seconds":86400}`, () => {
    Peers.links["clinic"].far.is_powered = false
    keeper = keeper_at("07:30:00")
    Peers.set_signals("trunk", [9, 30, 30, 30, 30])
    expect becomes_true(6m, () => Peers.scans == ["trunk", "trunk"])
    skip_to("07:59:00")
    wait(10m)
    expect Peers.events.is_empty() and holds_logged(keeper) == [hold_of("trunk")]

    Peers.set_signals("trunk", [9, 30, 9, 30, 30])
    skip_to("17:00:00")
    wait(5m)
    expect history() == ["trunk 5180/20 > 5240/20 at 9 dB: kept"]
  })
}

test "a scan that waited for a technician doesn't begin, and is made in the evening" {
  with_keeper(workday.links(), `{}`, () => {
    Peers.arm_by_hand("clinic", 10m)
    keeper = keeper_at("07:59:00")
    wait(10m)
    expect Peers.scans.is_empty() and keeper.stderr().contains("link trunk: not scanning yet")

    skip_to("17:00:00")
    wait(1m)
    expect Peers.scans.size == 6
  })
}

test "a scan that has begun is finished, and those that waited for their turns don't begin" {
  with_keeper(workday.links(), `{}`, () => {
    Peers.links["trunk"].far.scan_takes = 50s
    skip_to("07:59:00")
    _ = start_command("run")
    wait(5m)
    expect Peers.scans == ["trunk", "school", "school", "trunk"]
  })
}

test "a move that has begun is finished, and its rescue comes as soon as with no busy hours" {
  if each(false, true) { Peers.links["clinic"].busy_hours = [] }
  with_keeper(copy Peers.links, `{}`, () => {
    _ = keeper_at("07:30:00")
    Peers.set_signals("trunk", [9, 30, 30, 30, 30])
    hold_move_open("trunk", 6m, "far arm")
    skip_to(each("07:59:00", "07:59:59"))
    wait(reversal_waited_out - 1s)
    deliver_confirmations("trunk")

    // Once the reversal has been waited out, the link's radios are asked, and then those around it.
    wait(silent_questions * 2)
    expect Peers.events.count(event => event == "trunk near arm") == 1
    wait(5s)
    expect history() == ["trunk 5180/20 > 5220/20 at 9 dB: kept"]
  })
}

test "a keeper that starts in busy hours polls, and rescues a mast" {
  with_keeper(workday.links(), `{}`, () => {
    first = keeper_at("07:30:00")
    Peers.set_signals("trunk", [9, 30, 30, 30, 30])
    hold_move_open("trunk", 6m)
    interrupt(first, "trunk")

    skip_to("10:00:00")
    second = start_command("run")
    wait(4m)
    expect history() == ["trunk 5180/20 > 5220/20 at 9 dB: kept"]
    expect second.stderr().contains("link clinic: good")
  })
}

test "an urgent link moves after ten polls, and not again in the evening" {
  (snr, policy) = each((5, `{}`), (9, `{"urgent_below_db":10}`))
  with_keeper(workday.links(), policy, () => {
    _ = keeper_at("10:00:00")
    Peers.set_signals("trunk", [snr, 30, 30, 30, 30])
    wait(4m + 25s)
    expect Peers.scans.is_empty()
    wait(90s)
    expect Peers.scans == ["trunk", "trunk"]
    expect history() == ["trunk 5180/20 > 5220/20 at {snr} dB: kept"]

    skip_to("16:59:00")
    wait_until("17:30:00")
    expect history().size == 1
  })
}

test "an urgent link still waits for a technician" {
  with_keeper(workday.links(), `{}`, () => {
    _ = keeper_at("10:00:00")
    Peers.set_signals("trunk", [5, 30, 30, 30, 30])
    Peers.arm_by_hand("clinic", 9m)
    wait(8m)
    expect Peers.scans.is_empty() and Peers.events.is_empty()
    wait(3m)
    expect Peers.channel_of("trunk") == 5220
  })
}

test "a link that stops being urgent while it waits for a dark mast isn't moved" {
  with_keeper(workday.links(), `{}`, () => {
    Peers.links["clinic"].far.is_powered = false
    keeper = keeper_at("10:00:00")
    Peers.set_signals("trunk", [5, 30, 30, 30, 30])
    expect becomes_true(6m, () => Peers.scans == ["trunk", "trunk"])
    wait(1m)
    Peers.set_signals("trunk", [6, 30, 30, 30, 30])
    wait(10m)
    expect Peers.events.is_empty() and holds_logged(keeper) == [hold_of("trunk")]
  })
}

test "a neighbor that becomes busy while its shift waits is shifted in the evening" {
  with_keeper(workday.links(), `{"retry_seconds":86400}`, () => {
    Peers.links["clinic"].far.is_powered = false
    keeper = keeper_at("07:30:00")
    Peers.set_signals("school", [30, 5, 5, 5, 5])
    expect becomes_true(6m, () => Peers.scans == ["school", "school"])
    skip_to("07:59:00")
    wait(10m)
    expect Peers.events.is_empty() and holds_logged(keeper) == [hold_of("trunk")]

    skip_to("17:00:00")
    wait(5m)
    expect Peers.channel_of("trunk") == 5220 and Peers.channel_of("school") == 5180
  })
}

test "an urgent link waits for the busy neighbor in its way, and no longer" {
  with_keeper(workday.links(), each(`{}`, `{"retry_seconds":86400}`), () => {
    // A keeper that starts in busy hours has yet to scan the neighbor.
    if each(false, true) {
      skip_to("10:00:00")
      _ = start_command("run")
    } else {
      _ = keeper_at("10:00:00")
    }

    Peers.set_signals("trunk", [5, 30, 5, 5, 5])
    wait(10m)
    skip_to("16:55:00")
    wait_until("16:59:59")
    expect Peers.events.is_empty() and Peers.scans.has("trunk") and not Peers.scans.has("market")

    wait(150s)
    expect history() == [
      "market 5200/20 > 5220/20 to make room for trunk: kept",
      "trunk 5180/20 > 5200/20 at 5 dB: kept",
    ]
  })
}

test "the plan is the best that leaves busy neighbors alone" {
  with_keeper(workday.links(), `{}`, () => {
    _ = keeper_at("10:00:00")
    school_has_a_cure = each(false, true)
    Peers.set_signals("trunk", [5, 30, 5, 12, if school_has_a_cure { 20 } else { 5 }])
    wait(10m)
    if school_has_a_cure {
      expect history() == [
        "school 5260/20 > 5200/20 to make room for trunk: kept",
        "trunk 5180/20 > 5260/20 at 5 dB: kept",
      ]
    } else {
      expect history() == ["trunk 5180/20 > 5240/20 at 5 dB: kept"]
    }
  })
}

test "a link that has nowhere to go tries once more when its neighbor is free, and then pauses" {
  with_keeper(workday.links(), `{"retry_seconds":86400}`, () => {
    keeper = keeper_at("16:30:00")
    Peers.set_signals("school", [5, 5, 5, 5, 5])
    wait_until("17:30:00")
    expect keeper.stderr().count("link school: stays poor") == 2
  })
}

test "a busy neighbor isn't shifted even if it's urgent itself" {
  with_keeper(workday.links(), `{}`, () => {
    _ = keeper_at("10:00:00")
    Peers.set_signals("trunk", [5, 5, 5, 5, 5])
    Peers.set_signals("school", [30, 5, 5, 5, 5])
    wait(30m)
    expect Peers.scans.has("trunk") and Peers.events.is_empty()
  })
}

type LinkNumber = Int where 0 <= it < 4

// Poor links of any tree, whose work queues up just as one link's busy hours begin.
data Morning {
  parents: [u8; 4],
  busy: LinkNumber,
  is_poor: [Bool; 4],
  head_start: u8,
  has_slow_scans: Bool,
  technician: LinkNumber?,
}

// How many scans and moves have begun on each of these links. Both begin at the far end.
fn work_begun(names: [Text]) -> List<(Int, Int)> {
  names.map(
    name => (
      Peers.scans.count(scanned => scanned == name).ceil_div(2),
      Peers.events.count(event => event == "{name} far arm"),
    )
  )
}

test "nothing begins on a busy link, and every poor link is cured in the end" (morning: Morning) {
  Peers.links = tree_of_links(morning.parents)
  names = Peers.links.keys()
  for i, name in names {
    edit link = Peers.links[name]
    link.frequencies = [5180 + 20 * i, 5500 + 20 * i]
    if i == morning.busy { link.busy_hours = ["fri 08:00-17:00"] }
    if morning.is_poor[i] { link.noise[link.near.mhz] = -69 }
    if morning.has_slow_scans { link.far.scan_takes = 20s }
  }

  busy =
    names.filter(name => name == names[morning.busy] or Peers.leads_to(name, names[morning.busy]))
  with_keeper(copy Peers.links, `{"poor_polls":2,"retry_seconds":86400}`, () => {
    skip_to("07:00:00")
    _ = start_command("run")
    wait(10s)
    if morning.technician is some(i) { Peers.arm_by_hand(names[i], 2m) }
    wait(1s * Int(morning.head_start))
    skip_to("08:00:00")
    wait(200ms)  // A call may be on its way.
    begun = work_begun(busy)
    wait(8m)
    expect work_begun(busy) == begun

    skip_to("17:00:00")
    wait(6m)
    for i, name in names {
      mhz = Peers.channel_of(name)
      expect Peers.scans.has(name) and mhz == 20 * i + if morning.is_poor[i] { 5500 } else { 5180 }
    }
  })
}
