// When a rescue may begin, on the simulated radios.
import server/scenarios { HostProcess, Peers, becomes_true, start_command, wait }
import ./field { Field, chain }
import ./scenes { history, with_keeper }
import ./workday { set_signals }

with scenarios, Peers = Field { links: chain() }

const the_move = "trunk 5180/20 > 5220/20 at 13 dB"

fn rescues(keeper: HostProcess) -> Int { keeper.stderr().count("looking for the far end") }

// Returns a keeper that has just sent the trunk's far end to 5220.
fn keeper_moving_trunk(comes_back_after: Duration = 0s) -> HostProcess {
  set_signals("trunk", [13, 30, 30, 30, 30])
  Peers.links["trunk"].comes_back_after = comes_back_after
  keeper = start_command("run")
  expect becomes_true(7m, () => Peers.events.has("trunk far tune"))
  keeper
}

test "a slow link that fails its test is left to come back" {
  with_keeper(chain(), `{}`, () => {
    Peers.fails_at_once = each(true, false)
    Peers.links["trunk"].hidden_noise[5220] = -65
    keeper = keeper_moving_trunk(comes_back_after: 65s)
    wait(10m)
    expect rescues(keeper) == 0
    expect history() == ["{the_move}: reversed"]
  })
}

test "a slow link keeps a good channel, after one rescue if its near end wasn't confirmed" {
  with_keeper(chain(), `{}`, () => {
    Peers.fails_at_once = true
    keeper = keeper_moving_trunk(comes_back_after: 65s)
    is_lost = each(false, true)
    if is_lost { Peers.links["trunk"].near.ignores = ["confirm"] }
    wait(2m)
    Peers.links["trunk"].near.ignores = []

    // The far end is known to have saved the channel, so its rescue doesn't wait.
    wait(100s)
    expect history() == ["{the_move}: kept"]
    expect rescues(keeper) == if is_lost { 1 } else { 0 }
  })
}
