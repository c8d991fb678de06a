// Helpers for the scenes in which a move stays open, since its near end hears no confirmation.
import server/scenarios { HostProcess, Peers, becomes_true, start_command, wait }
import ./field

with scenarios, Peers = field.valley()

pub fn lose_confirmations(name: Str) { Peers.links[name].near.ignores = ["confirm"] }

pub fn deliver_confirmations(name: Str) { Peers.links[name].near.ignores = [] }

// Keeps the link's move from ending, and waits until that order of it has got through.
pub fn hold_move_open(name: Str, time_limit: Duration, order: Str = "far confirm") {
  lose_confirmations(name)
  expect becomes_true(time_limit, () => Peers.events.has("{name} {order}"))
}

// Returns a keeper that has got that far with moving the market, and can't confirm its near end.
pub fn half_confirmed_move(order: Str = "far confirm") -> HostProcess {
  Peers.jam("market")
  keeper = start_command("run")
  hold_move_open("market", 3m, order)
  keeper
}

// Kills a keeper whose move of this link is held open, and leaves it to the next one to settle.
pub fn interrupt(keeper: HostProcess, name: Str, dead_for: Duration = 1s) {
  keeper.signal(:kill)
  wait(dead_for)
  deliver_confirmations(name)
}

pub fn interrupt_move_after(order: Str, dead_for: Duration = 1s) {
  interrupt(half_confirmed_move(order), "market", dead_for)
}
