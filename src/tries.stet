// A link's try at moving: it makes a plan, scans the neighbors that this needs and takes the steps.
import tasks
import ./board { Board }
import ./config { Config }
import ./holds { is_busy }
import ./moves { StepResult }
import ./network { Link, LinkId }
import ./planner { Step, Try }
import ./preflight
import ./purposes { Purpose, Reason }
import ./records { Records }
import ./scans { scan_or_wait }

pub type TryEnding =
  | over(awaited: List<Chance>)  // it awaits nothing unless it found no plan
  | postponed                    // it can be made again soon

// Carries out the plan for the first of the reasons that has one.
pub fn try_to_move(config: Config, records: Records, link: Link, reasons: [Reason]) -> TryEnding {
  busy = neighbors(config, link).filter(other => is_busy(config, other))
  var this_try = Try { link: link.id, began: Clock.monotonic(), busy }
  for reason in reasons {
    match plan_move(config, link, reason, edit this_try) {
      :no_plan => continue
      :postponed => return :postponed
      :planned(steps) => {
        ending = take_steps(config, records, link, reason, steps)
        return if ending is :postponed { :postponed } else { :over([]) }
      }
    }
  }

  :over(chances(config, link, reasons, this_try))
}

fn neighbors(config: Config, link: Link) -> List<LinkId> {
  config.links.filter(other => other.is_neighbor_of(link)).map(other => other.id)
}

// What could give a plan to a link that found none.
pub type Chance =
  | scan(LinkId, since: MonotonicTime)  // a neighbor can then be shifted
  | free_time(LinkId)                   // and so can one that was busy
  | first_answer(LinkId)                // a neighbor's channel is then known
  | poor_spell(LinkId)                  // the link itself may then make an ordinary move

fn chances(config: Config, link: Link, reasons: [Reason], this_try: Try) -> List<Chance> {
  var found = List<Chance>()
  if reasons.has(:closed_channel) {
    unknown = neighbors(config, link).filter(other => Board.assignment(other) is :unknown)
    found = unknown.map(other => Chance.first_answer(other))
    if not reasons.has(:poor) { return found + [Chance.poor_spell(link.id)] }
  }

  lacking_scan = neighbors(config, link)
    .filter(other => this_try.unscannable.has(other) or Board.health(other).scan is none)
  found
    + lacking_scan.map(other => Chance.scan(other, this_try.began))
    + this_try.busy.map(other => Chance.free_time(other))
}

pub fn Chance.has_come(self, config: Config) -> Bool {
  match self {
    :scan(neighbor, since) => Board.health(neighbor).is_scanned_since(since)
    :free_time(neighbor) => not is_busy(config, neighbor)
    :first_answer(neighbor) => Board.assignment(neighbor) is not :unknown
    :poor_spell(link) => Board.health(link).stays_poor(config.policy)
  }
}

type Planning = planned(List<Step>) | no_plan | postponed

// Plans a move, and scans the neighbors that it has to know about. It logs why if there's no plan.
fn plan_move(config: Config, link: Link, reason: Reason, edit this_try: Try) -> Planning {
  (need, lack): (LogLine, LogLine) = match reason {
    :poor => ("stays poor", "no quieter channel")
    :after_busy_hours => ("is owed a move", "no other good channel")
    :closed_channel => ("is on a closed channel", "no other good channel")
  }

  for other in config.links {
    if other.is_neighbor_of(link) and Board.assignment(other.id) is :unknown {
      Log.line("link {link.name}: {need}, but the channel of its neighbor {other.name} isn't known")
      return :no_plan
    }
  }

  loop {
    last_words = config.radios.map(ends => ends.last_words())
    plan = Board.plan(this_try, reason, last_words, config.closed, Clock.monotonic()) else {
      Log.line("link {link.name}: {need}, and {lack} can be had")
      return :no_plan
    }

    neighbor = match plan {
      :steps(steps) => return :planned(steps)
      :scan_first(id) => config.links[id]
    }

    if moves.has_recovered(config, link) { return :postponed }

    // A move that's held up is planned again at every poll, and mustn't cost a scan each time.
    if preflight.recalled_change_on_chain(config, link) is some(objection) {
      Log.line("link {link.name}: not moving yet, since {objection}")
      return :postponed
    }

    scan_neighbor(config, neighbor, edit this_try)
    if tasks.is_canceled()
        or moves.has_recovered(config, link)
        or holds.holds_own_work(config, link) {
      return :postponed
    }
  }
}

// Scans a neighbor, or else has this try leave it alone.
fn scan_neighbor(config: Config, neighbor: Link, edit this_try: Try) {
  if Board.health(neighbor.id).is_gone(config.policy) {
    Board.set_scan_waiting(neighbor.id, true)
    return this_try.unscannable.push(neighbor.id)
  }

  match scan_or_wait(config, neighbor, :shift(config.links[this_try.link])) {
    :made => {}
    :held => this_try.busy.push(neighbor.id)
    :failed | :waiting(_) => this_try.unscannable.push(neighbor.id)
  }
}

// Takes the steps of a link's plan until one isn't kept.
fn take_steps(
  config: Config,
  records: Records,
  link: Link,
  reason: Reason,
  steps: [Step],
) -> StepResult {
  proved require planner.keeps_off(steps, config.closed)

  // Another link's step is always taken as a shift for this one, which no urgency excuses.
  claim before moves.take_step(_, _, step, purpose) {
    step.link == link.id or purpose == :shift(link)
  }

  (own, shift): (Purpose<Link>, Purpose<Link>) = (:own(reason), :shift(link))
  for step in steps {
    ending = moves.take_step(config, records, step, if step.link == link.id { own } else { shift })
    if ending is not :kept { return ending }
  }

  :kept
}
