const defaults = Policy {}

// Returns a schedule whose link has had its first scan, and the time of its first try.
fn scanned_schedule() -> (Schedule, MonotonicTime) {
  start = Clock.monotonic()
  var schedule = Schedule(defaults, start)
  schedule.note_scan(start)
  (schedule, start + 90s)
}

test "the first scan is due at once, and the first try after three polls" {
  start = Clock.monotonic()
  schedule = Schedule(defaults, start)
  expect schedule.wants_scan([], start)
  expect not schedule.allows_try(start + 89s) and schedule.allows_try(start + 90s)
}

test "a try is followed by a pause, which a chance or a newly closed channel ends" {
  var (schedule, now) = scanned_schedule()
  schedule.note(:tried([Chance.free_time(1)]), now)
  schedule.note(:no_try, now)
  schedule.end_pause_if(_ => false)
  expect not schedule.allows_try(now + 899s) and schedule.allows_try(now + 900s)

  if each(true, false) { schedule.end_pause_if(_ => true) } else { schedule.forget_tries() }
  expect schedule.allows_try(now) and schedule.wants_scan([:poor], now)
}

test "a failed scan puts off the next scan and the next try, whatever was awaited" {
  var (schedule, now) = scanned_schedule()
  schedule.note(:tried([Chance.free_time(1)]), now)
  schedule.note(:scan_failed, now + 60s)
  schedule.end_pause_if(_ => true)
  expect not schedule.wants_scan([], now + 959s) and not schedule.allows_try(now + 959s)
  expect schedule.wants_scan([], now + 960s) and schedule.allows_try(now + 960s)
}

test "a postponed try keeps its scan for the same reasons, until it's dropped" {
  var (schedule, now) = scanned_schedule()
  schedule.note(:postponed([:poor]), now)
  schedule.note(:scan_waiting, now)
  expect schedule.allows_try(now) and not schedule.wants_scan([:poor], now)
  expect schedule.wants_scan([:closed_channel, :poor], now)
  expect schedule.wants_scan([:poor], now + 6h)

  schedule.note(:no_try, now)
  expect schedule.allows_try(now) and schedule.wants_scan([:poor], now)
}
