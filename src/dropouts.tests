// How long a new channel is tested, and what fails it, on the simulated radios.
import server/scenarios { Peers, becomes_true, start_command, wait }
import ./field { Dropouts, Field, chain }
import ./scenes { history, with_keeper }

with scenarios, Peers = Field { links: chain() }

// Starts a keeper, which takes the market to 5220 for its own sake or the trunk's.
fn begin_test(is_shift: Bool = false) {
  if is_shift { Peers.set_signals("trunk", [9, 30, 9, 9, 9]) } else { Peers.jam("market") }
  _ = start_command("run")
  expect becomes_true(3m, () => Peers.events.has("market near tune"))
}

fn was_kept() -> Bool {
  expect becomes_true(5m, () => not history()[0].ends_with("not settled"))
  history()[0].ends_with(": kept")
}

// Readings are 2 s apart, or 7 s if a call times out. So these are all long enough to be heard, and
// plainly inside or outside the 30 s of a test.
type DownTime = Int where 8 <= it <= 50
type UpTime = brief(Brief) | lasting(Lasting)
type Brief = Int where 1 <= it <= 22
type Lasting = Int where 40 <= it <= 100

data Flapping { down: DownTime, up: UpTime, fails_at_once: Bool, is_shift: Bool }

test "a channel is kept just if the link stays up there throughout its test" (flapping: Flapping) {
  with_keeper(chain(), () => {
    up = match flapping.up {
      :brief(seconds) => 1s * seconds
      :lasting(seconds) => 1s * seconds
    }

    Peers.fails_at_once = flapping.fails_at_once
    Peers.links["market"].dropouts[5220] = Dropouts { down: 1s * flapping.down, up }
    begin_test(flapping.is_shift)
    expect was_kept() == (flapping.up is :lasting(_))
  })
}

test "a test lasts 30 s from when the link comes up, or until 90 s into the move" {
  (down, up, is_kept) = each(
    (1s, 29s, false),
    (1s, 35s, true),
    (41s, 29s, false),
    (41s, 35s, true),
    (71s, 17s, false),
    (71s, 21s, true),
    (83s, 1h, false),  // That leaves time for only four readings.
  )
  with_keeper(chain(), () => {
    Peers.fails_at_once = true
    Peers.links["market"].dropouts[5220] = Dropouts { down, up }
    begin_test()
    expect was_kept() == is_kept
  })
}

test "a reading that's too weak fails a test, even after five good ones" {
  with_keeper(chain(), () => {
    begin_test()
    wait(25s)
    Peers.links["market"].noise[5220] = -65
    expect not was_kept()
  })
}

test "lost calls don't fail a test, and don't hide a dropout that the other end hears" {
  with_keeper(chain(), () => {
    (is_far, drops_out) = (each(true, false), each(true, false))
    begin_test()
    Peers.links["market"].end(is_far).ignores = ["status"]
    wait(15s)
    if drops_out { Peers.links["market"].noise[5220] = -50 }
    wait(10s)
    Peers.links["market"].noise[5220] = -90
    wait(25s)
    Peers.links["market"].end(is_far).ignores = []

    // A far end can't be reached to tell of a dropout.
    expect was_kept() == not (drops_out and is_far)
  })
}
