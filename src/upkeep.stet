// Decides when a link is scanned, and when it tries to move.
import tasks
import ./board { Board }
import ./closures { is_closed }
import ./config { Config }
import ./holds { is_busy }
import ./moves
import ./network { Link }
import ./planner { Try }
import ./polls { learn_channel }
import ./purposes { Reason }
import ./records { Records }
import ./scans { scan_or_wait }
import ./tries { Chance, chances, first_plan, neighbors, take_steps }

pub fn look_after(config: Config, records: Records, link: Link) {
  policy = config.policy
  var scan_due = Clock.monotonic()

  // A move that's postponed keeps the link's own scan, unless it's held or its reasons change.
  var postponed = List<Reason>()

  // The first plan waits until the neighbors have had time to be heard and scanned. A link that
  // finds no plan tries again as soon as one of the chances that it awaits has come.
  first_plan_at = Clock.monotonic() + policy.poll_every * 3
  var move_allowed = first_plan_at, awaited = List<Chance>()
  while tasks.sleep(policy.poll_every) is :woke {
    moves.settle_open_move(config, records, link)

    // A link that's newly found on a closed channel starts afresh, whatever it tried before.
    if learn_channel(config, link) and is_on_closed_channel(config, link) {
      move_allowed = first_plan_at
      postponed = []
    }

    health = Board.health(link.id)
    if not health.is_up() or Board.assignment(link.id) is not :on(_) { continue }

    // Interference often ends with the busy hours, so a poll has to say how the link is now.
    if health.debt == :incurred and not is_busy(config, link.id) { continue }

    if awaited.any(chance => chance.has_come(config)) { move_allowed = Clock.monotonic() }
    wanted = if Clock.monotonic() >= move_allowed { reasons_to_move(config, link) } else { [] }
    if health.is_scan_waiting
        or Clock.monotonic() >= scan_due
        or (not wanted.is_empty() and wanted != postponed) {
      ending = scan_or_wait(config, link, purpose: none)
      if ending is :held {
        postponed = []
        continue
      }

      if ending is :waiting(_) { continue }
      if ending is :failed {
        scan_due = Clock.monotonic() + policy.retry_after
        move_allowed = scan_due
        awaited = []
        continue
      }

      scan_due = Clock.monotonic() + policy.scan_every
    }

    if wanted.is_empty() {
      postponed = []
      continue
    }

    // The scan took time, in which a link that's owed a move, or was on a closed channel, may have
    // recovered or been shifted.
    is_outdated = (health.debt is not none or wanted.has(:closed_channel))
      and not wanted.all(reason => reasons_to_move(config, link).has(reason))
    if is_outdated or holds.holds_own_work(config, link) {
      postponed = []
      continue
    }

    busy = neighbors(config, link).filter(other => is_busy(config, other))
    var this_try = Try { link: link.id, began: Clock.monotonic(), busy }
    planning = first_plan(config, link, wanted, edit this_try)
    awaited = if planning is :no_plan { chances(config, link, wanted, this_try) } else { [] }
    is_postponed = match planning {
      :planned(reason, steps) => take_steps(config, records, link, reason, steps) is :postponed
      :no_plan => false
      :postponed => true
    }

    if is_postponed {
      postponed = wanted
      continue
    }

    postponed = []
    move_allowed = Clock.monotonic() + policy.retry_after
    if health.debt == :due { Board.end_debt(link.id) }
  }
}

// The link's reasons, in the order that they're tried. A move off a closed channel goes where an
// owed one would, so it stands for that too.
fn reasons_to_move(config: Config, link: Link) -> List<Reason> {
  reason = Board.health(link.id).reason_to_move(config.policy)
  if is_on_closed_channel(config, link) {
    return if reason == :poor { [:closed_channel, :poor] } else { [:closed_channel] }
  }

  if reason is some(only) { [only] } else { [] }
}

fn is_on_closed_channel(config: Config, link: Link) -> Bool {
  Board.assignment(link.id) is :on(channel) and is_closed(channel, config.closed)
}
