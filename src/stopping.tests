// Rule 5 at a stop: the keeper is told to stop while a move is open.
import server/scenarios { HostProcess, Peers, becomes_true, start_command, wait }
import ./field
import ./open_moves { deliver_confirmations, half_confirmed_move, interrupt_move_after }
import ./scenes { history, with_keeper }
import ./timing { reversal_time, reversal_waited_out }

with scenarios, Peers = field.valley()

const the_move = "market 5200/20 > 5240/20 at 5 dB"

test "a stop waits for a second rescue, if the first one fails" {
  with_keeper(() => {
    keeper = half_confirmed_move()
    keeper.signal(each(:term, :int, :hup))
    expect becomes_true(8m, () => Peers.events.count(event => event == "market near arm") == 3)

    deliver_confirmations("market")
    expect keeper.wait_for_exit(1m) == 0
    expect Peers.channel_of("market") == 5240
    expect history() == ["{the_move}: kept"]
  })
}

test "a stop that can't settle a move says so, starts no other, and leaves it to the next run" {
  with_keeper(() => {
    keeper = half_confirmed_move()
    Peers.jam("school")
    keeper.signal(:term)
    wait(1s)
    expect keeper.stderr().contains("link market: settling its move before the keeper stops")

    expect keeper.wait_for_exit(20m) == 1
    expect keeper.stderr().lines().last()
      == "link market: its move isn't settled, so it may be stranded until the next run"
    expect history() == ["{the_move}: not settled"]
    expect Peers.links["market"].near.armed is none

    deliver_confirmations("market")
    _ = start_command("run")
    expect becomes_true(7m, () => Peers.channel_of("market") == 5240)
  })
}

test "a stop just after a restart still waits out the interrupted move, and settles it" {
  with_keeper(() => {
    interrupt_move_after("far confirm", dead_for: 3m)
    keeper = start_command("run")
    wait(1s)
    keeper.signal(:term)
    wait(reversal_waited_out + reversal_time - 5s)  // The link is given time to come back.
    expect Peers.events.last() == "market far confirm"

    expect keeper.wait_for_exit(2m) == 0
    expect Peers.channel_of("market") == 5240
    expect history() == ["{the_move}: kept"]
  })
}

test "a stop calls off the moves that are still waiting, for a dark mast or for their turn" {
  with_keeper(() => {
    for name in ["hill", "market"] { Peers.jam(name) }
    Peers.links["clinic"].far.is_powered = false
    keeper = start_command("run")
    wait(3m)
    keeper.signal(:term)
    expect keeper.wait_for_exit(1s) == 0
    expect keeper.stderr().contains("not moving yet, since the keeper is stopping")
    expect Peers.events.is_empty() and history().is_empty()
  })
}
