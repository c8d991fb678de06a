import ./policy { Decibels }
import ./samples { at }
import ./status { Status }

const three_polls = Policy { poor_polls: 3 }

// The near end always hears well.
fn after_polls(far_snrs: [Decibels?], policy: Policy = three_polls) -> Health {
  near = Status { channel: at(5180), saved: at(5180), snr_db: 30 }
  var health = Health()
  health.scan = Scan { made_at: Clock.monotonic(), near: Map(), far: Map() }
  for snr_db in far_snrs {
    health.add_poll(
      Reading { near, far: Status { ..near, snr_db } },
      policy,
      is_amid_work: false,
      is_busy: false,
    )
  }

  health
}

test "a link stays poor after enough poor polls with no good one between" {
  expect after_polls([14, 14, 14]).stays_poor(three_polls)
  expect not after_polls([]).stays_poor(three_polls)
  expect not after_polls([14, 14, 15, 14, 14]).stays_poor(three_polls)
}

test "a link is as good as its worse end, whichever that is" {
  strong = Status { channel: at(5180), saved: at(5180), snr_db: 30 }
  weak = Status { ..strong, snr_db: 5 }
  expect Reading { near: weak, far: strong }.snr() == 5
  expect Reading { near: strong, far: weak }.snr() == 5
}

test "a missed poll doesn't count either way, and a link that's down isn't moved" {
  expect after_polls([5, none, 5, none, 5]).stays_poor(three_polls)
  expect not after_polls([5, none, none, 5]).stays_poor(three_polls)
  expect not after_polls([5, 5, 5, none]).stays_poor(three_polls)
}

test "a link that has been gone for a while is left out of plans" {
  expect after_polls([20, none, none]).outlook(three_polls, Clock.monotonic())?.snr() == 20
  expect after_polls([20, none, none, none]).outlook(three_polls, Clock.monotonic()) is none
}

test "a channel that failed is avoided only for a time" {
  now = Clock.monotonic()
  var health = after_polls([5])
  health.avoid(at(5200), until: now + 1h)
  expect health.outlook(three_polls, now + 59m)?.avoided == [at(5200)]
  expect health.outlook(three_polls, now + 1h)?.avoided == []
}

test "a link is urgent while it stays poor and its latest measured polls were all very low" {
  expect after_polls([14, 5, none, 5, 5]).is_urgent(three_polls)
  expect not after_polls([5, 5, 6, 5, 5]).is_urgent(three_polls)
  expect not after_polls([5, 5, 5, 6]).is_urgent(three_polls)
  expect not after_polls([5, 5, 5, none]).is_urgent(three_polls)

  lenient = Policy { ..three_polls, poor_below: 4 }
  expect not after_polls([5, 5, 5], lenient).is_urgent(lenient)
}
