// A poor trunk that loses calls, all of which have to cross it, with a long chain beyond.
import random
import server/scenarios { Peers, becomes_true, start_command, wait }
import ./field { FakeLink, Field, link_on }
import ./scenes { with_keeper }

fn long_chain() -> Map<Text, FakeLink> {
  var links = Map<Text, FakeLink>(), last: Text = "hill"
  links["hill"] = link_on("town", 5180)
  for i in 0..20 {
    links["village-{i}"] = link_on(last, 5200 + 20 * (i % 2))
    last = "village-{i}"
  }

  links
}

with scenarios, Peers = Field { links: long_chain() }

fn expect_move_to_start(loss_percent: Int) {
  with_keeper(long_chain(), `{"poor_polls":2,"retry_seconds":0}`, () => {
    keeper = start_command("run")
    wait(2m)
    Peers.jam("hill")
    Peers.links["hill"].loss_percent = loss_percent
    expect becomes_true(25m, () => keeper.stderr().contains("link hill: moving"))
    expect not keeper.stderr().contains("stopped answering")
  })
}

test "a trunk that loses half of its calls gets its move" { expect_move_to_start(50) }

test "whichever calls are lost, a working radio isn't taken to have stopped answering" {
  set_time_limit(120s)
  Peers.luck = random.new(each(2..5))
  expect_move_to_start(each(10, 25, 40))
}
