// Looks after one link: at each poll it settles an open move, and then scans the link and tries to
// move it if its schedule says so.
import tasks
import ./board { Board }
import ./closures { is_closed }
import ./config { Config }
import ./health { Debt, Health }
import ./holds
import ./moves
import ./network { Link }
import ./polls
import ./purposes { Reason }
import ./records { Records }
import ./scans
import ./schedule { Progress, Schedule }
import ./tries

pub fn look_after(config: Config, records: Records, link: Link) {
  var schedule = Schedule(config.policy, Clock.monotonic())
  while tasks.sleep(config.policy.poll_every) is :woke {
    moves.settle_open_move(config, records, link)

    // A link that's newly found on a closed channel starts afresh, whatever it tried before.
    has_new_channel = polls.learn_channel(config, link)
    if has_new_channel and is_on_closed_channel(config, link) { schedule.forget_tries() }

    health = Board.health(link.id)
    if is_ready(config, link, health) {
      schedule.end_pause_if(chance => chance.has_come(config))
      progress = scan_and_try(config, records, link, health, edit schedule)
      schedule.note(progress, Clock.monotonic())
    }
  }
}

fn is_ready(config: Config, link: Link, health: Health) -> Bool {
  // Interference often ends with the busy hours, so a poll has to say how the link is now.
  awaits_free_poll = health.debt == :incurred and not holds.is_busy(config, link.id)
  health.is_up() and Board.assignment(link.id) is :on(_) and not awaits_free_poll
}

// What a try is for. It's fixed before the scan, though polls go on until the try is over.
data Need { reasons: List<Reason>, debt: Debt? }

fn scan_and_try(
  config: Config,
  records: Records,
  link: Link,
  health: Health,
  edit schedule: Schedule,
) -> Progress {
  now = Clock.monotonic()
  reasons = if schedule.allows_try(now) { reasons_to_move(config, link, health) } else { [] }
  need = Need { reasons, debt: health.debt }
  if health.is_scan_waiting or schedule.wants_scan(need.reasons, now) {
    match scans.scan_or_wait(config, link, purpose: none) {
      :made => schedule.note_scan(Clock.monotonic())
      :held => return :no_try
      :waiting(_) => return :scan_waiting
      :failed => return :scan_failed
    }
  }

  if not need.still_stands(config, link) or holds.holds_own_work(config, link) { return :no_try }
  :over(awaited) =
    tries.try_to_move(config, records, link, need.reasons) else return :postponed(need.reasons)

  // A debt that fell due only during the try is left, since the try wasn't made for it.
  if need.debt == :due { Board.end_debt(link.id) }
  :tried(awaited)
}

// The link's reasons, in the order that they're tried. A move off a closed channel goes where an
// owed one would, so it stands for that too.
fn reasons_to_move(config: Config, link: Link, health: Health) -> List<Reason> {
  reason = health.reason_to_move(config.policy)
  if is_on_closed_channel(config, link) {
    return if reason == :poor { [:closed_channel, :poor] } else { [:closed_channel] }
  }

  if reason is some(only) { [only] } else { [] }
}

// A link may recover or be shifted while it's scanned. If it was only poor, the try itself notices
// that in time. But a try would still end a debt, or leave a channel that is no longer closed.
fn Need.still_stands(self, config: Config, link: Link) -> Bool {
  if @reasons.is_empty() { return false }
  if @debt is none and not @reasons.has(:closed_channel) { return true }
  reasons_now = reasons_to_move(config, link, Board.health(link.id))
  @reasons.all(reason => reasons_now.has(reason))
}

fn is_on_closed_channel(config: Config, link: Link) -> Bool {
  Board.assignment(link.id) is :on(channel) and is_closed(channel, config.closed)
}
