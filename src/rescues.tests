// When a rescue may begin, on the simulated radios.
import server/scenarios { HostProcess, Peers, becomes_true, start_command, wait }
import ./field { Field, chain }
import ./open_moves { deliver_confirmations, hold_move_open, interrupt, lose_confirmations }
import ./scenes { history, with_keeper }

with scenarios, Peers = Field { links: chain() }

const the_move = "trunk 5180/20 > 5220/20 at 13 dB"

fn rescues(keeper: HostProcess) -> Int { keeper.stderr().count("looking for the far end") }

// Returns a keeper that has just sent the trunk's far end to 5220.
fn keeper_moving_trunk(comes_back_after: Duration = 0s) -> HostProcess {
  Peers.set_signals("trunk", [13, 30, 30, 30, 30])
  Peers.links["trunk"].comes_back_after = comes_back_after
  keeper = start_command("run")
  expect becomes_true(7m, () => Peers.events.has("trunk far tune"))
  keeper
}

test "a slow link that fails its test is left to come back" {
  with_keeper(chain(), `{}`, () => {
    Peers.fails_at_once = each(true, false)
    Peers.links["trunk"].hidden_noise[5220] = -65
    keeper = keeper_moving_trunk(comes_back_after: 65s)
    wait(10m)
    expect rescues(keeper) == 0
    expect history() == ["{the_move}: reversed"]
  })
}

test "a slow link keeps a good channel, after one rescue if its near end wasn't confirmed" {
  with_keeper(chain(), `{}`, () => {
    Peers.fails_at_once = true
    keeper = keeper_moving_trunk(comes_back_after: 65s)
    is_lost = each(false, true)
    if is_lost { lose_confirmations("trunk") }
    wait(2m)
    deliver_confirmations("trunk")

    // The far end is known to have saved the channel, so its rescue doesn't wait.
    wait(100s)
    expect history() == ["{the_move}: kept"]
    expect rescues(keeper) == if is_lost { 1 } else { 0 }
  })
}

// Ways for a move to fail with no mast stranded.
type Mishap = weak_channel | dead_channel | far_confirmation_lost | far_end_dark_for(u8)

type Interruption = killed_after(u8) | stopped_after(u8)

type Slowness = Int where 0 <= it <= 120

data BadMove { slowness: Slowness, fails_at_once: Bool, mishap: Mishap, then: Interruption? }

test "a link that's back within a reversal time always gets that time" (bad: BadMove) {
  with_keeper(chain(), `{"poor_polls":2}`, () => {
    Peers.fails_at_once = bad.fails_at_once
    first = keeper_moving_trunk(1s * bad.slowness)
    var keeper = first
    Peers.links["trunk"].far.ignores = ["confirm"]
    match bad.mishap {
      :weak_channel => Peers.links["trunk"].hidden_noise[5220] = -65
      :dead_channel => Peers.links["trunk"].hidden_noise[5220] = -50
      :far_confirmation_lost => {}
      :far_end_dark_for(time) => {
        Peers.links["trunk"].far.is_powered = false
        wait(2s * Int(time))
        Peers.links["trunk"].far.is_powered = true
      }
    }

    if bad.then is some(:killed_after(time)) {
      wait(1s * Int(time))
      keeper.signal(:kill)
      wait(1s)
      keeper = start_command("run")
    }

    if bad.then is some(:stopped_after(time)) {
      wait(1s * Int(time))
      keeper.signal(:term)
      expect keeper.wait_for_exit(10m) == 0
    } else {
      expect becomes_true(10m, () => not history()[0].ends_with("not settled"))
    }

    expect history()[0] == "{the_move}: reversed"
    if bad.mishap is not :far_end_dark_for(_) { expect rescues(first) + rescues(keeper) == 0 }
  })
}

test "a far end that a technician puts back isn't taken to have the new channel for ever" {
  with_keeper(chain(), `{}`, () => {
    Peers.fails_at_once = true
    keeper = keeper_moving_trunk(comes_back_after: 65s)
    hold_move_open("trunk", 2m)
    Peers.links["trunk"].far.mhz = 5180
    Peers.links["trunk"].far.saved = 5180
    wait(10m)
    expect rescues(keeper) == 1 and history() == ["{the_move}: reversed"]
  })
}

test "a stranded mast is rescued though nobody heard it save the channel, even in a stop" {
  with_keeper(chain(), `{}`, () => {
    Peers.fails_at_once = each(true, false)
    first = keeper_moving_trunk(comes_back_after: each(0s, 65s))
    hold_move_open("trunk", 2m)
    interrupt(first, "trunk", dead_for: 2m)

    keeper = start_command("run")
    wait(each(1s, 200s))
    is_stopped = each(false, true)
    if is_stopped { keeper.signal(:term) }
    wait(7m)
    expect rescues(keeper) == 1 and history() == ["{the_move}: kept"]
    expect (keeper.exit_code() == 0) == is_stopped
  })
}

const every_call: List<Text> = ["status", "scan", "arm", "tune", "confirm"]

fn retunings() -> Int { Peers.events.count(event => event.ends_with("tune")) }

test "a link whose far radio only stops answering is left working, and its move stays open" {
  with_keeper(chain(), `{}`, () => {
    is_retuned = each(false, true)
    if not is_retuned { Peers.links["trunk"].far.ignores = ["arm"] }
    Peers.set_signals("trunk", [13, 30, 30, 30, 30])
    keeper = start_command("run")
    expect becomes_true(7m, () => keeper.stderr().contains("link trunk: moving"))
    if is_retuned {
      expect becomes_true(1m, () => Peers.events.has("trunk far tune"))
    }

    Peers.links["trunk"].far.ignores = every_call
    wait(2h, jumps: 300)
    expect retunings() == if is_retuned { 2 } else { 0 }
    expect history() == ["{the_move}: not settled"]

    Peers.links["trunk"].far.ignores = []
    wait(1m)
    expect history()[0] == "{the_move}: reversed"
  })
}

type Call = status | arm | tune

// A far end is dark from its retuning on. It comes back at about the time of its first rescue, to
// carry traffic but answer nobody.
data Comeback { after: Seconds, fails_at_once: Bool, near_end_misses: Call?, is_stopped: Bool }

type Seconds = Int where 265 <= it <= 345

test "no rescue takes down a link once it has been heard to work" (comeback: Comeback) {
  with_keeper(chain(), `{"poor_polls":2,"poll_seconds":4}`, () => {
    Peers.fails_at_once = comeback.fails_at_once
    keeper = keeper_moving_trunk()
    Peers.links["trunk"].far.is_powered = false
    Peers.links["trunk"].far.ignores = every_call
    if comeback.is_stopped { keeper.signal(:term) }
    wait(265s)
    if comeback.near_end_misses is some(call) { Peers.links["trunk"].near.misses_once = call.name }
    wait(1s * (comeback.after - 265))
    Peers.links["trunk"].far.is_powered = true

    // A rescue may have begun just before.
    wait(10s)
    begun = retunings()
    wait(7m)
    expect retunings() == begun and Peers.channel_of("trunk") == 5180
    expect history() == ["{the_move}: not settled"]
  })
}
