// The `run` command. Each link has one task that polls it and one that looks after it, so polls go
// on while the link waits for its turn.
import error
import io
import semaphore { Semaphore }
import tasks
import ./board { Board, Knowledge }
import ./closures { is_closed }
import ./config { Config }
import ./health { Scan }
import ./holds
import ./moves { StepResult }
import ./network { Link, LinkId }
import ./planner { Noise, Reason, Step }
import ./preflight { Objection, Sweeps }
import ./radio { End, Radio }
import ./records { Records }
import ./status { Condition }
import ./turns { Line, Turns }

// Runs until it's canceled. It then settles the open moves, and returns the links that still have
// one.
pub fn run(config: Config, records: Records) -> List<Link> {
  io.make_folders(records.folder)
  _lock = io.lock("{records.folder}/lock", 0s) catch io.Error { reason: :busy, .. } {
    fail error.other("another keeper is using {records.folder.display()}")
  }

  with Board = Knowledge(config.links, config.policy),
      Turns = Line(),
      Sweeps = Semaphore(preflight.max_sweeps) {
    resume_open_moves(config, records)
    _ = tasks.all(
      () => {
        recover(config, records)
        for_every_link(config, link => look_after(config, records, link))
      },
      () => {
        for_every_link(config, link => poll(config, link))

        // The polls end at once, so this is said even if whoever stops us loses patience.
        for link in unsettled(config) {
          Log.line("link {link.name}: settling its move before the keeper stops")
        }
      },
    )

    wind_down(config, records)
    unsettled(config)
  }
}

fn unsettled(config: Config) -> List<Link> {
  config.links.filter(link => Board.open_move(link.id) is not none)
}

fn resume_open_moves(config: Config, records: Records) {
  for (name, move) in records.open_moves() {
    link = config.links.first_where(candidate => candidate.name == name) else fail error.other(
      "link {name} has a move to settle: put it back in the network, or remove its record"
    )

    Log.line("link {name}: waiting out an interrupted move to {move.to}")
    Board.resume(link.id, move)
  }
}

// An earlier run may have died with reversals armed, so nothing starts until they've run out, not
// even a stop's rescues. The date may have jumped since then, so it counts the whole time again.
fn recover(config: Config, records: Records) {
  interrupted = unsettled(config)
  if interrupted.is_empty() { return }
  _ = tasks.uncanceled(forever, () => tasks.sleep(config.policy.surely_reversed_after()))
  reversed_at = Clock.monotonic()
  for link in interrupted { Board.note_reversal(link.id, reversed_at) }

  // Other work waits until a mast that may be stranded has had its first rescue.
  tasks.map(interrupted, link => {
    moves.settle_open_move(config, records, link)
    if Board.open_move(link.id) is none { return }
    if tasks.sleep(reversed_at + config.policy.reverse_after - Clock.monotonic()) is :woke {
      moves.settle_open_move(config, records, link)
    }
  })
}

// Only a running keeper can rescue a mast. But one that has lost its power looks stranded too, and
// mustn't keep the keeper from ever stopping.
fn wind_down(config: Config, records: Records) {
  tasks.uncanceled(config.policy.settle_at_stop_within(), () => {
    tasks.map(unsettled(config), link => keep_settling(config, records, link))
  })
}

fn keep_settling(config: Config, records: Records, link: Link) {
  loop {
    moves.settle_open_move(config, records, link)
    if Board.open_move(link.id) is none { return }
    if tasks.sleep(config.policy.pause_between_rescues()) is not :woke { return }
  }
}

// The tasks' starts are spread over one interval, so that their calls don't come in bursts.
fn for_every_link(config: Config, work: concurrent fn(Link)) {
  tasks.each_index(config.links.size, id => {
    delay = config.policy.poll_every / config.links.size * id
    if tasks.sleep(delay) is :woke { work(config.links[id]) }
  })
}

fn poll(config: Config, link: Link) {
  var logged: Condition? = none
  loop {
    reading = config.radios[link.id].read()
    if tasks.is_canceled() { return }
    Board.add_poll(
      link.id,
      reading,
      is_amid_work: Turns.may_interrupt(link),
      is_busy: is_busy(config, link.id),
    )
    condition = reading.condition(config.policy.poor_below)
    if logged != condition { Log.line("link {link.name}: {condition.name}") }
    logged = condition
    if tasks.sleep(config.policy.poll_every) is not :woke { return }
  }
}

fn look_after(config: Config, records: Records, link: Link) {
  policy = config.policy
  var scan_due = Clock.monotonic()

  // A move that's postponed keeps the link's own scan, unless it's held or its reasons change.
  var postponed = List<Reason>()

  // The first plan waits until the neighbors have had time to be heard and scanned. A link that
  // finds no plan tries again as soon as one of the chances that it awaits has come.
  first_plan_at = Clock.monotonic() + policy.poll_every * 3
  var move_allowed = first_plan_at, awaited = List<Chance>()
  while tasks.sleep(policy.poll_every) is :woke {
    moves.settle_open_move(config, records, link)

    // A link that's newly found on a closed channel starts afresh, whatever it tried before.
    if learn_channel(config, link) and is_on_closed_channel(config, link) {
      move_allowed = first_plan_at
      postponed = []
    }

    health = Board.health(link.id)
    if not health.is_up() or Board.assignment(link.id) is not :on(_) { continue }

    // Interference often ends with the busy hours, so a poll has to say how the link is now.
    if health.debt == :incurred and not is_busy(config, link.id) { continue }

    if awaited.any(chance => chance.has_come(config)) { move_allowed = Clock.monotonic() }
    wanted = if Clock.monotonic() >= move_allowed { reasons_to_move(config, link) } else { [] }
    if health.is_scan_waiting
        or Clock.monotonic() >= scan_due
        or (not wanted.is_empty() and wanted != postponed) {
      ending = scan_or_wait(config, link, is_for_shift: false)
      if ending is :held {
        postponed = []
        continue
      }

      if ending is :waiting(_) { continue }
      if ending is :failed {
        scan_due = Clock.monotonic() + policy.retry_after
        move_allowed = scan_due
        awaited = []
        continue
      }

      scan_due = Clock.monotonic() + policy.scan_every
    }

    if wanted.is_empty() {
      postponed = []
      continue
    }

    // The scan took time, in which a link that's owed a move, or was on a closed channel, may have
    // recovered or been shifted.
    is_outdated = (health.debt is not none or wanted.has(:closed_channel))
      and not wanted.all(reason => reasons_to_move(config, link).has(reason))
    if is_outdated or holds.holds_work(config, link) {
      postponed = []
      continue
    }

    busy = neighbors(config, link).filter(other => is_busy(config, other))
    var round = Round { began: Clock.monotonic(), busy }
    planning = first_plan(config, link, wanted, edit round)
    awaited = if planning is :no_plan { chances(config, link, wanted, round) } else { [] }
    is_postponed = match planning {
      :planned(reason, steps) => take_steps(config, records, link, reason, steps) is :postponed
      :no_plan => false
      :postponed => true
    }

    if is_postponed {
      postponed = wanted
      continue
    }

    postponed = []
    move_allowed = Clock.monotonic() + policy.retry_after
    if health.debt == :due { Board.end_debt(link.id) }
  }
}

// The link's reasons, in the order that they're tried. A move off a closed channel goes where an
// owed one would, so it stands for that too.
fn reasons_to_move(config: Config, link: Link) -> List<Reason> {
  reason = Board.health(link.id).reason_to_move(config.policy)
  if is_on_closed_channel(config, link) {
    return if reason == :poor { [:closed_channel, :poor] } else { [:closed_channel] }
  }

  if reason is some(only) { [only] } else { [] }
}

fn is_on_closed_channel(config: Config, link: Link) -> Bool {
  Board.assignment(link.id) is :on(channel) and is_closed(channel, config.closed)
}

// The radios are the authority on which channel a link is on, at the start and after someone has
// changed it by hand. Returns whether they had news.
fn learn_channel(config: Config, link: Link) -> Bool {
  claim before Board.observe(id, channel) {
    id == link.id and turns.wait_for(link) returned some(_) and after turns.wait_for(_) returned _ {
      any Radio.status(asked) returned some(status) {
        identical(asked, config.radios[id].near)
          and status.change is none
          and status.channel == channel
          and status.saved == channel
      }
    }
  }

  polled = Board.health(link.id).latest.near else return false
  if polled.is_changing() or Board.assignment(link.id) == :on(polled.saved) { return false }

  // The poll may be older than the link's last move, so ask again while nobody can move it.
  _turn = turns.wait_for(link) else return false
  if Board.assignment(link.id) is :moving(_, _) { return false }
  status = config.radios[link.id].near.status() else return false
  if status.is_changing() or Board.assignment(link.id) == :on(status.saved) { return false }
  Board.observe(link.id, status.saved)
  Log.line("link {link.name}: found on {status.saved}")
  true
}

type ScanEnding = made | failed | held | waiting(Objection)

// The log tells of each spell of waiting once.
fn scan_or_wait(config: Config, link: Link, is_for_shift: Bool) -> ScanEnding {
  ending = scan(config, link, is_for_shift)
  if ending is :waiting(objection) and not Board.health(link.id).is_scan_waiting {
    Log.line("link {link.name}: not scanning yet, since {objection}")
  }

  if ending is not :held { Board.set_scan_waiting(link.id, ending is :waiting(_)) }
  ending
}

// Finds the noise on each channel, at each end.
fn scan(config: Config, link: Link, is_for_shift: Bool) -> ScanEnding {
  claim before Radio.scan(scanned, _, _) {
    ends = config.radios[link.id]
    (identical(scanned, ends.far) or identical(scanned, ends.near))
      and turns.wait_for(link) returned some(_)
  }

  // The radios that a scan may cut off have been asked within its turn. Their last words have been
  // heeded since, and again since the other end's scan, during which a poll may hear of a change.
  claim before Radio.scan(_, _, _) {
    (after turns.wait_for(_) returned _ { preflight.answers_allow_scan(config, link) })
      and preflight.last_words_allow_scan(config, link)
      and (after Radio.status returned _ { preflight.last_words_allow_scan(config, link) })
      and (after Radio.scan returned _ { preflight.last_words_allow_scan(config, link) })
  }

  // The hours allowed the scan after the waits for its turn and for the radios' answers.
  claim before Radio.scan(_, _, _) {
    (after turns.wait_for(_) returned _ { holds.allows_step(config, link, is_for_shift) })
      and after Radio.status returned _ { holds.allows_step(config, link, is_for_shift) }
  }

  // A scan that has begun isn't held.
  claim if result is :held { Radio.scan never called }

  // A scan that knows it has to wait takes no turn, which would hold up the rest of its chain. The
  // polls will hear when the change is over.
  claim before turns.wait_for(_) { preflight.last_words_allow_scan(config, link) }

  // Neither silence nor a change elsewhere makes it wait.
  claim if result is :waiting(objection) { preflight.holds_up_scan(config, link, objection) }

  if holds.holds_step(config, link, is_for_shift) { return :held }
  if preflight.recalled_change(config, link) is some(objection) { return :waiting(objection) }

  _turn = turns.wait_for(link) else return :failed
  :on(current) = Board.assignment(link.id) else return :failed
  if preflight.before_scan(config, link) is some(objection) { return :waiting(objection) }
  if holds.holds_step(config, link, is_for_shift) { return :held }  // All that took time.

  var channels = copy link.channels, near = Noise(), far = Noise()
  channels.push_unique(current)

  // The ends scan one after the other, since a near end that is scanning can't pass on a call.
  for end in [End.far, End.near] {
    if preflight.recalled_change(config, link) is some(objection) { return :waiting(objection) }
    scanner = if end is :far { config.radios[link.id].far } else { config.radios[link.id].near }
    heard = scanner.scan(channels, config.policy.scan_timeout()) else {
      Log.line("link {link.name}: the scan didn't finish")
      return :failed
    }

    edit noise = if end is :far { far } else { near }
    for i, channel in channels { noise[channel] = heard[i] }
  }

  Board.add_scan(link.id, Scan { made_at: Clock.monotonic(), near, far })
  :made
}

fn is_busy(config: Config, link: LinkId) -> Bool { config.hours[link].is_busy(Clock.now()) }

fn neighbors(config: Config, link: Link) -> List<LinkId> {
  config.links.filter(other => other.is_neighbor_of(link)).map(other => other.id)
}

// One try at a plan. It leaves alone the neighbors that are busy, and those whose scan failed or
// has to wait.
data Round { began: MonotonicTime, busy: List<LinkId>, unscanned: List<LinkId> = [] }

fn Round.left_alone(self) -> List<LinkId> { @busy + @unscanned }

// What could give a plan to a link that found none.
type Chance =
  | scan(LinkId, since: MonotonicTime)  // a neighbor can then be shifted
  | free_time(LinkId)                   // and so can one that was busy
  | first_answer(LinkId)                // a neighbor's channel is then known
  | poor_spell(LinkId)                  // the link itself may then make an ordinary move

fn chances(config: Config, link: Link, reasons: [Reason], round: Round) -> List<Chance> {
  var found = List<Chance>()
  if reasons.has(:closed_channel) {
    unknown = neighbors(config, link).filter(other => Board.assignment(other) is :unknown)
    found = unknown.map(other => Chance.first_answer(other))
    if not reasons.has(:poor) { return found + [Chance.poor_spell(link.id)] }
  }

  unscanned = neighbors(config, link)
    .filter(other => round.unscanned.has(other) or Board.health(other).scan is none)
  found
    + unscanned.map(other => Chance.scan(other, round.began))
    + round.busy.map(other => Chance.free_time(other))
}

fn Chance.has_come(self, config: Config) -> Bool {
  match self {
    :scan(neighbor, since) => Board.health(neighbor).is_scanned_since(since)
    :free_time(neighbor) => not is_busy(config, neighbor)
    :first_answer(neighbor) => Board.assignment(neighbor) is not :unknown
    :poor_spell(link) => Board.health(link).stays_poor(config.policy)
  }
}

type Planning = planned(Reason, List<Step>) | no_plan | postponed

// Makes a plan for the first of the reasons that has one.
fn first_plan(config: Config, link: Link, reasons: [Reason], edit round: Round) -> Planning {
  for reason in reasons {
    planning = plan_move(config, link, reason, edit round)
    if planning is not :no_plan { return planning }
  }

  :no_plan
}

// Plans a move, and scans the neighbors that it has to know about. It logs why if there's no plan.
fn plan_move(config: Config, link: Link, reason: Reason, edit round: Round) -> Planning {
  (need, lack): (LogLine, LogLine) = match reason {
    :poor => ("stays poor", "no quieter channel")
    :after_busy_hours => ("is owed a move", "no other good channel")
    :closed_channel => ("is on a closed channel", "no other good channel")
  }

  for other in config.links {
    if other.is_neighbor_of(link) and Board.assignment(other.id) is :unknown {
      Log.line("link {link.name}: {need}, but the channel of its neighbor {other.name} isn't known")
      return :no_plan
    }
  }

  loop {
    left_alone = round.left_alone()
    last_words = config.radios.map(ends => ends.last_words())
    now = Clock.monotonic()
    plan = Board.plan(
      link.id, reason, left_alone, round.began, last_words, config.closed, now,
    ) else {
      Log.line("link {link.name}: {need}, and {lack} can be had")
      return :no_plan
    }

    neighbor = match plan {
      :steps(steps) => return :planned(reason, steps)
      :scan_first(id) => config.links[id]
    }

    if moves.has_recovered(config, link) { return :postponed }

    // A move that's held up is planned again at every poll, and mustn't cost a scan each time.
    if preflight.recalled_change_on_chain(config, link) is some(objection) {
      Log.line("link {link.name}: not moving yet, since {objection}")
      return :postponed
    }

    scan_neighbor(config, neighbor, edit round)
    if tasks.is_canceled() or moves.has_recovered(config, link) or holds.holds_work(config, link) {
      return :postponed
    }
  }
}

// Scans a neighbor, or else has this round leave it alone.
fn scan_neighbor(config: Config, neighbor: Link, edit round: Round) {
  if Board.health(neighbor.id).is_gone(config.policy) {
    Board.set_scan_waiting(neighbor.id, true)
    return round.unscanned.push(neighbor.id)
  }

  match scan_or_wait(config, neighbor, is_for_shift: true) {
    :made => {}
    :held => round.busy.push(neighbor.id)
    :failed | :waiting(_) => round.unscanned.push(neighbor.id)
  }
}

// Takes the steps of a link's plan until one isn't kept.
fn take_steps(
  config: Config,
  records: Records,
  link: Link,
  reason: Reason,
  steps: [Step],
) -> StepResult {
  proved require planner.keeps_off(steps, config.closed)

  // Another link's step is always taken as a shift for this one, which no urgency excuses.
  claim before moves.take_step(_, _, step, _, makes_room_for) {
    step.link == link.id or makes_room_for == link
  }

  for step in steps {
    makes_room_for: Link? = if step.link == link.id { none } else { link }
    ending = moves.take_step(config, records, step, reason, makes_room_for)
    if ending is not :kept { return ending }
  }

  :kept
}
