// The move that a link is owed after it stayed poor in its busy hours, on the simulated radios.
import server/scenarios { HostProcess, Peers, becomes_true, start_command, wait }
import ./field { Field, link_on }
import ./scenes { history, set_clock, with_keeper }
import ./workday { keeper_at, skip_to, wait_until }

with scenarios, Peers = Field { links: workday.links() }

const owed_move = "trunk 5180/20 > 5240/20 after busy hours"

// The trunk has stayed poor since 10:00, and it's now 15:00.
fn poor_day() -> HostProcess {
  keeper = keeper_at("10:00:00")
  Peers.set_signals("trunk", [9, 30, 20, 25, 30])
  wait(6m)
  skip_to("15:00:00")
  keeper
}

fn recover() {
  Peers.links["trunk"].noise[5180] = -90
  wait(1m)
}

test "a link that has recovered moves to the quietest free channel in the evening, once" {
  with_keeper(workday.links(), each(`{}`, `{"retry_seconds":0}`), () => {
    _ = poor_day()
    recover()
    wait_until("16:59:59")
    expect Peers.events.is_empty()
    wait(90s)
    expect history() == ["{owed_move}: kept"]
    wait(1h, jumps: 200)
    expect history().size == 1
  })
}

test "interference that ends at closing time, or during the scan, doesn't cost the move" {
  with_keeper(workday.links(), `{}`, () => {
    _ = poor_day()
    scan_takes = each(0s, 45s)
    Peers.links["trunk"].far.scan_takes = scan_takes
    wait(each(0s, 10s, 20s))
    skip_to("17:00:00")
    if scan_takes > 0s { expect becomes_true(1m, () => Peers.scans == ["trunk"]) }

    recover()
    wait(3m)
    expect history() == ["{owed_move}: kept"]
  })
}

test "an owed move needs a good signal, takes the first of equals, and otherwise ends the debt" {
  with_keeper(workday.links(), `{}`, () => {
    snr = each(14, 15)
    keeper = poor_day()
    Peers.set_signals("trunk", [30, 30, snr, snr, 30])
    skip_to("17:00:00")
    wait(2m)
    Peers.set_signals("trunk", [30, 30, 30, 30, 30])
    wait(1h, jumps: 200)
    if snr == 15 {
      expect history() == ["trunk 5180/20 > 5220/20 after busy hours: kept"]
    } else {
      expect Peers.events.is_empty() and Peers.scans == ["trunk", "trunk"]
      expect keeper.stderr().contains("link trunk: is owed a move, and no other good channel")
    }
  })
}

test "an owed move is kept only if it's good, even if the link has just dipped, and is tried once" {
  with_keeper(workday.links(), `{}`, () => {
    _ = poor_day()
    recover()
    skip_to("17:00:00")
    Peers.set_signals("trunk", [each(30, 7), 30, 20, 25, 30])
    Peers.links["trunk"].hidden_noise[5240] = -74
    wait(2m)
    recover()
    wait(1h, jumps: 200)
    expect history() == ["{owed_move}: reversed"]
  })
}

test "an ordinary move in the evening ends the debt, even if it fails or finds no channel" {
  with_keeper(workday.links(), `{}`, () => {
    _ = poor_day()
    has_channel = each(true, false)
    Peers.set_signals("trunk", [9, 9, 9, if has_channel { 25 } else { 9 }, 9])
    Peers.links["trunk"].hidden_noise[5240] = -69
    skip_to("17:00:00")
    wait(5m)
    Peers.set_signals("trunk", [30, 30, 30, 30, 30])
    wait(1h, jumps: 200)
    expect history().size == if has_channel { 1 } else { 0 }
    expect history().all(line => line == "trunk 5180/20 > 5240/20 at 9 dB: reversed")
  })
}

test "an urgent move that fails leaves the debt, and its channel is avoided" {
  with_keeper(workday.links(), `{}`, () => {
    _ = keeper_at("15:00:00")
    Peers.set_signals("trunk", [5, 30, 25, 20, 30])
    Peers.links["trunk"].hidden_noise[5220] = -65
    wait(10m)
    recover()
    wait_until("17:02:00")
    expect history() == ["trunk 5180/20 > 5220/20 at 5 dB: reversed", "{owed_move}: kept"]
  })
}

type NoDebt = short_dip | moved_by_hand | moved_by_hand_and_back | restart

test "a short dip owes nothing, and a technician's move or a restart ends the debt" {
  with_keeper(workday.links(), `{}`, () => {
    match each(NoDebt.all) {
      :short_dip => {
        _ = keeper_at("10:00:00")
        Peers.set_signals("trunk", [9, 30, 20, 25, 30])
        wait(4m)
      }
      :moved_by_hand => {
        _ = poor_day()
        Peers.links["trunk"] = link_on("town", 5220)
      }
      :moved_by_hand_and_back => {
        _ = poor_day()
        Peers.links["trunk"] = link_on("town", 5220)
        wait(1m)
        Peers.links["trunk"] = link_on("town", 5180)
      }
      :restart => {
        poor_day().signal(:kill)
        wait(1s)
        _ = start_command("run")
      }
    }

    recover()
    skip_to("17:00:00")
    wait(10m)
    expect Peers.events.is_empty()
  })
}

test "a shift for a neighbor ends the debt" {
  with_keeper(workday.links(), `{}`, () => {
    _ = poor_day()
    recover()
    Peers.links["trunk"].far.ignores = ["scan"]  // This keeps the owed move from coming first.
    skip_to("17:00:00")
    wait(2m)
    Peers.links["trunk"].far.ignores = []
    Peers.set_signals("school", [30, 5, 5, 5, 5])
    wait(1h, jumps: 200)
    expect history().filter(line => line.starts_with("trunk"))
      == ["trunk 5180/20 > 5240/20 to make room for school: kept"]
  })
}

test "a debt outlasts a failed scan, a technician's change and the next busy spell" {
  with_keeper(workday.links(), `{}`, () => {
    _ = poor_day()
    recover()
    if each(true, false) {
      Peers.links["trunk"].far.ignores = ["scan"]
    } else {
      Peers.arm_by_hand("clinic", 10m)
    }

    skip_to("17:00:00")
    wait(5m)
    set_clock("2027-01-11T08:00:00Z")
    Peers.links["trunk"].far.ignores = []
    wait(30m)
    expect Peers.events.is_empty()

    set_clock("2027-01-11T17:00:00Z")
    wait(1m)
    expect history() == ["{owed_move}: kept"]
  })
}

test "a link that recovers while its evening move waits is scanned again for the owed one" {
  with_keeper(workday.links(), `{}`, () => {
    Peers.links["clinic"].far.is_powered = false
    _ = poor_day()
    skip_to("17:00:00")
    expect becomes_true(2m, () => Peers.scans == ["trunk", "trunk"])
    wait(1m)
    Peers.set_signals("trunk", [30, 30, 20, 14, 30])
    wait(9m)
    expect history() == ["trunk 5180/20 > 5220/20 after busy hours: kept"]
  })
}
