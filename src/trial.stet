// Tries a link on a new channel, under its radios' timed reversals. Nothing here undoes a change:
// whatever isn't confirmed, the radios undo by themselves.
import tasks
import uuid
import ./channel { Channel }
import ./config { Config }
import ./policy { Policy }
import ./radio { End, Ends, Radio, attempts, own_change_prefix }
import ./status { Reading, Status }
import ./turns { Turn }

const samples_needed = 5

// A trial borrows its link's turn, so the turn can't end before the trial does.
pub type Trial {
  pub readonly turn: read Turn,
  pub readonly ends: read Ends,
  id: Text,
  pub readonly to: Channel,
  policy: Policy,
  start: MonotonicTime,
}

pub fn Trial.new(config: Config, turn: Turn, to: Channel) -> Trial {
  Trial {
    turn,
    ends: config.radios[turn.link.id],
    id: "{own_change_prefix}{uuid.v4(Random.bytes(16))}",
    to,
    policy: config.policy,
    start: Clock.monotonic(),
  }
}

pub table Setback  | message: LogLine {
  not_armed        | "a reversal couldn't be armed"
  far_end_stayed   | "the far end didn't leave the old channel"
  no_answer        | "the ends didn't both answer on the new channel"
  too_weak         | "the new channel wasn't good enough"
  dropped_out      | "the link dropped out on the new channel"
  link_is_back     | "the link came back by itself"
  far_end_not_kept | "the far end didn't say that it has kept the new channel"
  far_end_missing  | "the far end wasn't heard on the new channel"
  far_unconfirmed  | "a confirmation wasn't answered"
  near_unconfirmed | "a confirmation wasn't answered"
}

// Whether an order goes to this trial's radios, and is part of its change.
spec fn Trial.owns(self, ends: Ends, change: Str) -> Bool {
  identical(ends, @ends) and change == @id
}

spec fn Trial.has_armed(self, end: End) -> Bool {
  any Ends.arm(ends, armed, change, time) returned true {
    @owns(ends, change) and armed == end and time == @policy.reverse_after
  }
}

spec fn Trial.both_ends_answered(self) -> Bool {
  any Ends.read(ends) returned reading {
    identical(ends, @ends) and reading.near?.channel == @to and reading.far?.channel == @to
  }
}

spec fn hears_nothing(answer: Status?) -> Bool { answer is some(status) and status.snr_db is none }

spec fn hears_on(answer: Status?, channel: Channel) -> Bool {
  answer is some(status) and status.channel == channel and status.snr_db is not none
}

spec fn Trial.shows_link_up(self, reading: Reading) -> Bool {
  (hears_on(reading.near, @to) or hears_on(reading.far, @to))
    and not hears_nothing(reading.near)
    and not hears_nothing(reading.far)
}

// Once a reading has shown the link to be up, no radio has said that it hears nothing.
spec fn Trial.heard_no_dropout(self) -> Bool {
  after Ends.read(_) returned first {
    not @shows_link_up(first)
      or every Ends.read(_) returned later {
        not hears_nothing(later.near) and not hears_nothing(later.far)
      }
  }
}

spec fn Trial.far_end_has_saved(self) -> Bool {
  any Ends.read(ends) returned reading { identical(ends, @ends) and reading.far?.saved == @to }
}

spec fn Trial.found_no_signal(self) -> Bool {
  any Radio.has_signal_off(asked, channel) returned false {
    identical(asked, @ends.near) and channel == @to
  }
}

spec fn Trial.has_confirmed(self, end: End) -> Bool {
  any Ends.confirm(ends, confirmed, change) returned true {
    @owns(ends, change) and confirmed == end
  }
}

// Moves both ends, and returns none if both have kept the change. Otherwise it returns only once
// their timers have run out, so that the caller's turn covers the reversal too.
pub fn Trial.move_link(self, needed_snr: Int) -> Setback? {
  claim before Ends.arm(ends, _, change, _) { @owns(ends, change) }
  claim before Ends.tune(ends, _, change, channel) {
    @owns(ends, change) and channel == @to and @has_armed(:far) and @has_armed(:near)
  }

  claim before Ends.tune(_, end, _, _) { end is :far or Ends.tune(end: :far) returned _ }
  claim before Ends.confirm(ends, _, change) { @owns(ends, change) and @both_ends_answered() }
  claim before Ends.confirm(_, _, _) { @heard_no_dropout() }

  // If only one confirmation gets through, it has to be the far end's. The near end can then still
  // be reached, and told to follow.
  claim before Ends.confirm(_, end, _) { end is :far or @has_confirmed(:far) }
  claim if result is none { @has_confirmed(:far) and @has_confirmed(:near) }

  is_armed = @arm(:far) and @arm(:near)
  reversed_by = Clock.monotonic() + @policy.surely_reversed_after()
  {
    if not is_armed { fail Setback.not_armed }
    @tune_far()
    @tune_near()
    @test(needed_snr)
    @confirm(:far)
    @confirm(:near)
  } catch setback {
    _ = tasks.sleep(reversed_by - Clock.monotonic())
    return setback
  }

  none
}

// Takes the near end alone to the new channel, and keeps it there if the far end has saved it. Like
// `move_link`, it waits for the timer before it returns a setback.
pub fn Trial.rescue(self) -> Setback? {
  claim before Ends.arm(ends, end, change, _) { @owns(ends, change) and end is :near }
  claim before Ends.tune(ends, end, change, channel) {
    @owns(ends, change) and end is :near and channel == @to and @has_armed(:near)
  }

  claim before Ends.confirm(ends, _, change) { @owns(ends, change) and @both_ends_answered() }

  // Just before each order to retune it, the near end is asked whether the link works.
  claim before Ends.tune(_, _, _, _) {
    @found_no_signal()
      and (after Ends.arm returned _ { @found_no_signal() })
      and after Ends.tune returned _ { @found_no_signal() }
  }

  // The near end is never left on a channel that the far end's timer would take it away from.
  claim before Ends.confirm(_, _, _) { @far_end_has_saved() }

  is_armed = @arm(:near)
  reversed_by = Clock.monotonic() + @policy.surely_reversed_after()
  {
    if not is_armed { fail Setback.not_armed }
    @tune_near_unless_link_works()
    @find_far_end()
    @confirm(:near)
  } catch setback {
    _ = tasks.sleep(reversed_by - Clock.monotonic())
    return setback
  }

  none
}

fn Trial.arm(self, end: End) -> Bool {
  for _ in 0..attempts {
    if @ends.arm(end, @id, @policy.reverse_after) { return true }
  }

  false
}

// A far end that obeys takes the link down with its reply still on the way. So silence is what
// success looks like, and only an answer from the old channel shows that the order was lost.
fn Trial.tune_far(self) {
  for _ in 0..attempts {
    if @ends.tune(:far, @id, @to) { return }
    status = @ends.far.status() else return
    if status.channel == @to { return }
  }

  fail Setback.far_end_stayed
}

// The test shows whether this worked, even if every reply is lost.
fn Trial.tune_near(self) {
  for _ in 0..attempts {
    if @ends.tune(:near, @id, @to) { return }
  }
}

// Calls that are lost take time, in which the link may come back.
fn Trial.tune_near_unless_link_works(self) {
  for _ in 0..attempts {
    if @ends.near.has_signal_off(@to) { fail Setback.link_is_back }
    if @ends.tune(:near, @id, @to) { return }
  }
}

fn Trial.test(self, needed_snr: Int) {
  claim if succeeds { @both_ends_answered() and @heard_no_dropout() }

  var samples = 0, up_since: MonotonicTime? = none
  while @pause_within(@policy.test_within()) {
    invariant samples >= 0 and (samples == 0 or @both_ends_answered())
    invariant up_since is not none
      or every Ends.read(_) returned earlier { not @shows_link_up(earlier) }

    asked_at = Clock.monotonic()
    reading = @ends.read()
    if reading.lacks_signal() {
      if up_since is not none { fail Setback.dropped_out }
      continue
    }

    // One end's word shows that the link is up, but a sample takes both.
    if up_since is none and reading.has_answer_on(@to) { up_since = Clock.monotonic() }
    if reading.snr_on(@to) is some(snr) {
      if snr < needed_snr { fail Setback.too_weak }
      samples += 1
    }

    is_long_enough = up_since is some(since) and asked_at - since >= @policy.test_for()
    if is_long_enough and samples >= samples_needed { return }
  }

  if samples < samples_needed { fail Setback.no_answer }
}

// One reading will do, since any signal is better than a stranded mast. But a far end that hasn't
// saved the channel is only trying it, and its timer may take it away again.
fn Trial.find_far_end(self) {
  claim if succeeds { @both_ends_answered() and @far_end_has_saved() }

  var is_missing = false
  while @pause_within(@policy.test_within()) {
    reading = @ends.read()
    if reading.snr_on(@to) is not none and reading.far?.saved == @to { return }
    if reading.near is some(near) { is_missing = near.channel == @to and near.snr_db is none }
  }

  fail if is_missing { Setback.far_end_missing } else { Setback.far_end_not_kept }
}

// It's worth trying for as long as the timer may be running.
fn Trial.confirm(self, end: End) {
  while not @ends.confirm(end, @id) {
    if not @pause_within(@policy.reverse_after) {
      fail if end is :far { Setback.far_unconfirmed } else { Setback.near_unconfirmed }
    }
  }
}

// Waits a moment, and returns whether the trial is still younger than `limit`.
fn Trial.pause_within(self, limit: Duration) -> Bool {
  tasks.sleep(@policy.pause_between_calls()) is :woke and Clock.monotonic() - @start < limit
}
