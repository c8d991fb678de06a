// The operator's choices about when to move a link, and how long to wait.
import json { Json }
import time

pub type Decibels = Int where -200 <= it <= 200

pub data Policy {
  poll_every: time.Seconds = 30s,
  scan_every: time.Seconds = 6h,
  poor_below: Decibels = 15,
  urgent_below: Decibels = 6,
  poor_polls: Int = 10,
  min_gain: Decibels = 6,
  reverse_after: time.Seconds = 2m,
  retry_after: time.Seconds = 15m,
  avoid_for: time.Seconds = 6h,
}
  where poll_every > 0s, "poll_seconds has to be above 0",
    scan_every > 0s, "scan_seconds has to be above 0",
    poor_polls > 0, "poor_polls has to be above 0",
    min_gain > 0, "min_gain_db has to be above 0",
    1s <= reverse_after <= 24h, "reversal_seconds has to be from 1 to 86400",
    retry_after >= 0s, "retry_seconds can't be negative",
    avoid_for >= 0s, "avoid_seconds can't be negative"

pub Policy is Json {
  poll_every as "poll_seconds"
  scan_every as "scan_seconds"
  reverse_after as "reversal_seconds"
  retry_after as "retry_seconds"
  avoid_for as "avoid_seconds"
  poor_below as "poor_below_db"
  urgent_below as "urgent_below_db"
  min_gain as "min_gain_db"
}

// All of a change's calls have to fit in the time before its reversal, so their limits follow it.
pub fn Policy.call_timeout(self) -> Duration { @reverse_after / 24 }

pub fn Policy.scan_timeout(self) -> Duration { @reverse_after / 2 }

// How long a link has to stay up on a new channel, if `test_within` leaves time for that.
pub fn Policy.test_for(self) -> Duration { @reverse_after / 4 }

// A test that takes longer would leave too little time to confirm.
pub fn Policy.test_within(self) -> Duration { @reverse_after / 4 * 3 }

// The extra quarter is for a request to arm that arrives late, and for a radio's slow clock.
pub fn Policy.surely_reversed_after(self) -> Duration { @reverse_after / 4 * 5 }

pub fn Policy.pause_between_calls(self) -> Duration { @reverse_after / 60 }

// After a stop, this leaves time for several rescues, each of which may wait out its reversal.
pub fn Policy.settle_at_stop_within(self) -> Duration { @reverse_after * 5 }

pub fn Policy.pause_between_rescues_at_stop(self) -> Duration { @reverse_after / 4 }
