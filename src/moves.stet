// Carries out one step of a plan, from waiting for its turn to recording how it ended.
import tasks
import uuid
import ./board { Board }
import ./closures { is_closed }
import ./config { Config }
import ./holds
import ./hours { Hours }
import ./network { Link, LinkId }
import ./planner { Step }
import ./policy { Decibels }
import ./preflight
import ./purposes { Purpose }
import ./radio { Ends, Radio }
import ./records { Move, Outcome, Records }
import ./settlement
import ./trial { Setback, Trial }
import ./turns { Turn }

// A step that's postponed has touched no radio, so it can be planned again soon.
pub type StepResult = kept | not_kept | postponed

// This task has got the link's turn, has since begun this move or found it open, and hasn't ended
// it. So the link holds both of the move's channels.
spec fn is_working_on(link: Link, move: Move) -> Bool {
  turns.wait_for(link) returned some(_)
    and Board.finish never called
    and after turns.wait_for(_) returned _ {
      Board.begin(link.id, move) returned true or Board.open_move(link.id) returned some(move)
    }
}

// The trial has the link's own turn and radios, and its move's channel.
spec fn may_try(config: Config, link: Link, attempt: Trial) -> Bool {
  attempt.turn.link == link
    and identical(attempt.ends, config.radios[link.id])
    and any move: Move { is_working_on(link, move) and attempt.to == move.to }
}

spec fn may_rescue(config: Config, link: Link, attempt: Trial) -> Bool {
  may_try(config, link, attempt)
    and Board.is_called_off(link.id) returned false
    and after turns.wait_for(_) returned _ {
      preflight.before_rescue(link: link, to: attempt.to) returned none
    }
}

spec fn radios_show(config: Config, link: Link, move: Move, outcome: Outcome) -> Bool {
  any Ends.read_patiently(ends) returned reading {
    identical(ends, config.radios[link.id]) and settlement.judge(move, reading) == :ended(outcome)
  }
}

// The record is of the move in hand. If it has an outcome, then either both ends confirmed the
// move, or they showed that outcome after the last order to them.
spec fn is_true_record(config: Config, link: Link, move: Move) -> Bool {
  (any open: Move {
    is_working_on(link, open) and move.differs_only_in_outcome(open)
  })
    and if move.outcome is some(outcome) {
      (outcome is :kept and Trial.move_link returned none)
        or (radios_show(config, link, move, outcome)
          and after Ends.order returned _ { radios_show(config, link, move, outcome) })
    }
}

spec fn is_recorded(link: LinkId, outcome: Outcome) -> Bool {
  any Records.save(_, turn, move) returned _ { turn.link.id == link and move.outcome == outcome }
}

spec fn was_still_poor(config: Config, link: Link) -> Bool {
  any Board.health(id) returned health { id == link.id and not health.is_good(config.policy) }
}

// A scan may have cut off the link's polls, so what its radios have said since counts too.
pub fn has_recovered(config: Config, link: Link) -> Bool {
  claim result or was_still_poor(config, link)

  Board.health(link.id).is_good(config.policy)
    or config.radios[link.id].last_words().condition(config.policy.poor_below) is :good
}

// Whether the move would no longer serve its purpose, given its link's signal now.
fn is_needless(config: Config, purpose: Purpose<Link>, snr: Decibels) -> Bool {
  match purpose {
    :own(:poor) => snr >= config.policy.poor_below
    :own(:after_busy_hours | :closed_channel) => false
    :shift(poor) => has_recovered(config, poor)
  }
}

pub fn take_step(
  config: Config,
  records: Records,
  step: Step,
  purpose: Purpose<Link>,
) -> StepResult {
  proved require not is_closed(step.to, config.closed)

  // No radio is tuned to a closed channel, whether the move goes well or needs a rescue.
  claim before Ends.tune(_, _, _, channel) { not is_closed(channel, config.closed) }

  // A channel is tried only in a turn, and once it has been cleared, reserved and recorded.
  claim before Trial.move_link(attempt, _) {
    link = config.links[step.link]
    attempt.to == step.to
      and may_try(config, link, attempt)
      and (after turns.wait_for(_) returned _ {
        preflight.before_move(link: link, to: step.to) returned none
      })
      and any Records.save(_, turn, move) returned _ {
        turn.link == link
          and move.to == step.to
          and move.outcome is none
          and Board.begin(step.link, move) returned true
      }
  }

  // The record tells a shift from a link's own move, as the hours do below.
  claim before Board.begin(_, move) { (move.purpose() is :shift(_)) == (purpose is :shift(_)) }

  // The hours allowed the move after the waits for its turn, a dark mast and the radios' answers.
  claim before Board.begin(id, _) {
    link = config.links[id]
    (after turns.wait_for(_) returned _ { holds.allows_work(config, link, purpose) })
      and (after preflight.before_move returned _ { holds.allows_work(config, link, purpose) })
      and after Radio.status returned _ { holds.allows_work(config, link, purpose) }
  }

  // After those same waits, the latest measured poll of the link that a shift is for wasn't good.
  claim before Board.begin(_, _) {
    if purpose is :shift(poor) {
      (after turns.wait_for(_) returned _ { was_still_poor(config, poor) })
        and (after preflight.before_move returned _ { was_still_poor(config, poor) })
        and after Radio.status returned _ { was_still_poor(config, poor) }
    }
  }

  claim before Trial.rescue(attempt) { may_rescue(config, config.links[step.link], attempt) }

  claim before Records.save(_, turn, move) { is_true_record(config, turn.link, move) }
  claim before Board.finish(id, outcome) { is_recorded(id, outcome) }

  // A move that has touched a radio is never denied its rescue.
  claim Board.call_off never called or Ends.order never called
  claim before Board.call_off(id) { id == step.link }

  turn = turns.wait_for(config.links[step.link]) else return :postponed
  if not Board.can_take(step) { return :postponed }  // A neighbor got there first.
  if holds.holds_work(config, turn.link, purpose) { return :postponed }
  if preflight.before_move(config, turn.link, step.to) is some(objection) {
    Log.line("link {turn.link.name}: not moving yet, since {objection}")
    return :postponed
  }

  // The link may have gone down, been changed, recovered or become busy since the plan was made.
  reading = config.radios[step.link].read_patiently()
  snr_before = reading.snr_on(step.from) else return :postponed
  if reading.is_changing() or is_needless(config, purpose, snr_before) { return :postponed }
  if holds.holds_work(config, turn.link, purpose) { return :postponed }

  id = "{uuid.v4(Random.bytes(16))}"
  move = Move(id, Clock.now(), step, purpose, snr_before)
  if not Board.begin(step.link, move) { return :postponed }

  // A signal to stop waits for the move, all of whose waits have limits of their own.
  tasks.uncanceled(forever, () => carry_out(config, records, turn, move))
}

fn carry_out(config: Config, records: Records, turn: Turn, move: Move) -> StepResult {
  claim never uses Hours.local_minute  // A move that has begun is finished, whatever the hour.

  link = turn.link
  records.save(turn, move) catch e {
    // The move stays open, since a save that fails may still have reached the disk.
    Board.call_off(link.id)
    Log.line("link {link.name}: not moving, since the move can't be recorded: {e}")
    return :postponed
  }

  Log.line("link {link.name}: moving from {move.from} to {move.to}")
  attempt = Trial(config, turn, move.to)
  if attempt.move_link(move.needed_snr(config.policy)) is some(setback) {
    note_setback(link, setback)
    if setback is :no_answer | :too_weak | :dropped_out {
      Board.avoid(link.id, move.to, Clock.monotonic())
    }

    settle(config, records, turn, move)
    return :not_kept
  }

  close(records, turn, move, :kept)
  :kept
}

// A trial's reversals have just run out when it returns a setback.
fn note_setback(link: Link, setback: Setback) {
  Log.line("link {link.name}: {setback.message}")
  Board.note_reversal(link.id, Clock.monotonic())

  // Only a far end that has saved the channel lets a trial get as far as the near end's
  // confirmation. But if it's missing there later, a technician may have put it back.
  if setback is :near_unconfirmed { Board.note_far_end(link.id, has_saved: true) }
  if setback is :far_end_missing { Board.note_far_end(link.id, has_saved: false) }
}

// Tries to end the link's move, if one was left open.
pub fn settle_open_move(config: Config, records: Records, link: Link) {
  claim before Trial.rescue(attempt) { may_rescue(config, link, attempt) }
  claim before Records.save(_, turn, move) { is_true_record(config, turn.link, move) }
  claim before Board.finish(id, outcome) { is_recorded(id, outcome) }
  claim never uses Hours.local_minute  // Every question about the hours goes through this.

  if Board.open_move(link.id) is none { return }
  turn = turns.wait_for(link) else return
  move = Board.open_move(link.id) else return  // It ended during the wait.
  tasks.uncanceled(forever, () => settle(config, records, turn, move))
}

fn settle(config: Config, records: Records, turn: Turn, move: Move) {
  ends = config.radios[turn.link.id]
  var verdict = settlement.judge(move, ends.read_patiently())
  if verdict is :needs_rescue and not Board.is_called_off(turn.link.id) {
    if not Board.is_rescue_due(turn.link.id, Clock.monotonic()) { return }
    if preflight.before_rescue(config, turn.link, move.to) is some(objection) {
      return Log.line("link {turn.link.name}: can't look for the far end yet, since {objection}")
    }

    if ends.near.has_signal_off(move.to) { return }  // It came back during those questions.
    Log.line("link {turn.link.name}: looking for the far end on {move.to}")
    if Trial(config, turn, move.to).rescue() is some(setback) { note_setback(turn.link, setback) }

    verdict = settlement.judge(move, ends.read_patiently())
  }

  if verdict is :ended(outcome) { close(records, turn, move, outcome) }
}

// Until the outcome is saved, a restart would take the link to hold both channels, so it does.
fn close(records: Records, turn: Turn, move: Move, outcome: Outcome) {
  records.save(turn, move.with_outcome(outcome)) catch e {
    return Log.line("link {turn.link.name}: the outcome of its move can't be recorded yet: {e}")
  }

  Board.finish(turn.link.id, outcome)
  Log.line("link {turn.link.name}: the move to {move.to} was {outcome.name}")
}
