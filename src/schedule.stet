// When a link's next routine scan is due, and when it may next try to move.
import ./policy { Policy }
import ./purposes { Reason }
import ./tries { Chance }

type NextTry =
  | paused(until: MonotonicTime, awaited: List<Chance>)  // any of these ends the pause early
  | allowed
  | postponed(List<Reason>)  // allowed too, and these reasons need no new scan

// What came of a link's upkeep at one poll.
pub type Progress =
  | scan_waiting  // for a technician's change
  | scan_failed
  | no_try                        // none is wanted, or busy hours hold the work
  | postponed(List<Reason>)       // the try for these reasons has to be made again soon
  | tried(awaited: List<Chance>)  // it awaits nothing unless it found no plan

pub type Schedule {
  policy: Policy,
  scan_due: MonotonicTime,
  first_try_at: MonotonicTime,
  next_try: NextTry,
}

// The first try waits until the neighbors have had time to be heard and scanned.
pub fn Schedule.new(policy: Policy, now: MonotonicTime) -> Schedule {
  first_try_at = now + policy.poll_every * 3
  Schedule { policy, scan_due: now, first_try_at, next_try: :paused(first_try_at, []) }
}

pub fn Schedule.forget_tries(edit self) { @next_try = :paused(@first_try_at, []) }

pub fn Schedule.end_pause_if(edit self, has_come: fn(Chance) -> Bool) {
  if @next_try is :paused(_, awaited) and awaited.any(chance => has_come(chance)) {
    @next_try = :allowed
  }
}

pub fn Schedule.allows_try(self, now: MonotonicTime) -> Bool {
  @next_try is not :paused(until, _) or now >= until
}

// A try begins with a scan, unless it was only postponed and its reasons are the same.
pub fn Schedule.wants_scan(self, reasons: [Reason], now: MonotonicTime) -> Bool {
  keeps_scan = @next_try is :postponed(earlier) and earlier == reasons
  now >= @scan_due or (not reasons.is_empty() and not keeps_scan)
}

pub fn Schedule.note_scan(edit self, now: MonotonicTime) { @scan_due = now + @policy.scan_every }

pub fn Schedule.note(edit self, take progress: Progress, now: MonotonicTime) {
  retry_at = now + @policy.retry_after
  match take progress {
    :scan_waiting => {}
    :scan_failed => {
      @scan_due = retry_at
      @next_try = :paused(retry_at, [])
    }
    :no_try => if @next_try is :postponed(_) { @next_try = :allowed }
    :postponed(reasons) => @next_try = :postponed(reasons)
    :tried(awaited) => @next_try = :paused(retry_at, awaited)
  }
}
