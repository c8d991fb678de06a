// What the keeper's tasks know between them.
import ./assignments { Assignment, Assignments }
import ./channel { Channel }
import ./closures { ClosedRange }
import ./health { Health, Scan }
import ./hours { LocalTime }
import ./network { Link, LinkId }
import ./planner { Outlook, Plan, Situation, Step, Try }
import ./policy { Policy }
import ./purposes { Reason }
import ./records { Move, Outcome }
import ./status { Reading }

pub shared port Board = Knowledge {
  assignment,
  observe,
  health,
  add_poll,
  add_scan,
  set_scan_waiting,
  avoid,
  end_debt,
  note_hold,
  plan,
  can_take,
  begin,
  resume,
  open_move,
  call_off,
  is_called_off,
  note_reversal,
  note_far_end,
  is_rescue_due,
  finish,
}

// A move that isn't settled, and what has been learned of it since it began or was resumed.
data OpenMove {
  move: Move,
  is_called_off: Bool = false,
  reversed_at: MonotonicTime? = none,  // its latest reversal, or that of a rescue
  is_saved_by_far_end: Bool = false,   // as far as is known
}

pub type Knowledge {
  policy: Policy,
  assignments: Assignments,
  healths: List<Health>,
  open_moves: Map<LinkId, OpenMove> = Map(),
  held_until: Map<LinkId, LocalTime> = Map(),
}
  // A link holds two channels just while it has an open move, and they're that move's.
  claim every link, open in @open_moves {
    @assignments.held.get(link) == :moving(open.move.from, open.move.to)
  }
  claim every link, held in @assignments.held { held is not :moving(_, _) or @open_moves.has(link) }
  // Only `finish` ends a move.
  claim every method except [finish] {
    every link, _ in (old self).open_moves { @open_moves.has(link) }
  }

pub fn Knowledge.new(links: List<Link>, policy: Policy) -> Knowledge {
  Knowledge { policy, assignments: Assignments(links), healths: links.map(_ => Health()) }
}

pub fn Knowledge.assignment(self, link: LinkId) -> Assignment { @assignments.held[link] }

pub fn Knowledge.observe(edit self, link: LinkId, channel: Channel) {
  if @assignment(link) is :on(known) and known != channel { @healths[link].end_debt() }
  @assignments.observe(link, channel)
}

pub fn Knowledge.health(self, link: LinkId) -> Health { @healths[link] }

pub fn Knowledge.add_poll(
  edit self,
  link: LinkId,
  reading: Reading,
  is_amid_work: Bool,
  is_busy: Bool,
) {
  @healths[link].add_poll(reading, @policy, is_amid_work, is_busy)
  if @open_move(link) is some(move) and reading.far is some(far) {
    @note_far_end(link, has_saved: far.saved == move.to)
  }
}

pub fn Knowledge.add_scan(edit self, link: LinkId, take scan: Scan) { @healths[link].scan = scan }

// A scan that's waiting is left to the link's own task, whoever first wanted it.
pub fn Knowledge.set_scan_waiting(edit self, link: LinkId, is_waiting: Bool) {
  @healths[link].is_scan_waiting = is_waiting
}

pub fn Knowledge.avoid(edit self, link: LinkId, channel: Channel, now: MonotonicTime) {
  @healths[link].avoid(channel, until: now + @policy.avoid_for)
}

pub fn Knowledge.end_debt(edit self, link: LinkId) { @healths[link].end_debt() }

// Returns whether this is the first work that the busy spell with this end has held.
pub fn Knowledge.note_hold(edit self, link: LinkId, end: LocalTime) -> Bool {
  is_first = @held_until.get(link) != end
  @held_until[link] = end
  is_first
}

spec fn Knowledge.may_shift(self, link: LinkId, this_try: Try) -> Bool {
  not this_try.busy.has(link)
    and not this_try.unscannable.has(link)
    and @healths.get(link) is some(health)
    and health.scan is some(scan)
    and scan.made_at >= this_try.began
}

// `last_words` is indexed by LinkId. A plan shifts only neighbors that have an outlook, so that
// goes just to those that the try doesn't leave alone, and that have been scanned since it began.
pub fn Knowledge.plan(
  self,
  this_try: Try,
  reason: Reason,
  last_words: [Reading],
  closed: [ClosedRange],
  now: MonotonicTime,
) -> Plan? {
  claim if result is some(:steps(steps)) { planner.keeps_off(steps, closed) }
  claim if result is some(:steps(steps)) {
    every step in steps {
      step.link == this_try.link or @may_shift(step.link, this_try)
    }
  }

  links = @assignments.links
  var outlooks = Map<LinkId, Outlook>(), scannable = Map<LinkId, List<Channel>>()
  for link in links {
    invariant every id, _ in outlooks { id == this_try.link or @may_shift(id, this_try) }

    is_neighbor = link.is_neighbor_of(links[this_try.link])
    if link.id == this_try.link or (is_neighbor and not this_try.leaves_alone(link.id)) {
      health = @healths[link.id]
      taken = link.channels.filter(channel => @is_taken_by_hand(link, channel, last_words))
      if is_neighbor and not health.is_scanned_since(this_try.began) {
        scannable[link.id] = health.avoided(now) + taken
      } else if health.outlook(@policy, now) is some(outlook) {
        outlooks[link.id] = Outlook { ..outlook, avoided: outlook.avoided + taken }
      }
    }
  }

  Situation { links, held: @assignments.held, outlooks, scannable, closed, policy: @policy }.plan(
    this_try.link, reason,
  )
}

// Whether a neighbor's radio is in the way, on a channel that the keeper doesn't have down for it.
fn Knowledge.is_taken_by_hand(self, link: Link, channel: Channel, last_words: [Reading]) -> Bool {
  @assignments.links.any(
    other => other.is_neighbor_of(link)
      and last_words[other.id].overlaps(channel)
      and not @assignment(other.id).blocks(channel)
  )
}

pub fn Knowledge.can_take(self, step: Step) -> Bool {
  @assignments.can_reserve(step.link, step.from, step.to)
}

// Returns false if the move's channel is no longer free.
pub fn Knowledge.begin(edit self, link: LinkId, move: Move) -> Bool {
  claim if result {
    Assignments.reserve(link: link, from: move.from, to: move.to) returned true
  }

  claim result == (old self).assignments.can_reserve(link, move.from, move.to)
  claim if result { @open_move(link) == move }

  if not @assignments.reserve(link, move.from, move.to) { return false }
  @open_moves[link] = OpenMove { move }
  true
}

pub fn Knowledge.resume(edit self, link: LinkId, move: Move) {
  claim @open_move(link) == move

  @assignments.resume(link, move.from, move.to)
  @open_moves[link] = OpenMove { move }
}

pub fn Knowledge.open_move(self, link: LinkId) -> Move? {
  claim if result is some(move) { @assignment(link) == :moving(move.from, move.to) }

  @open_moves.get(link)?.move
}

// Notes that the link's open move has touched no radio, and never will.
pub fn Knowledge.call_off(edit self, link: LinkId) { @open_moves[link].is_called_off = true }

pub fn Knowledge.is_called_off(self, link: LinkId) -> Bool { @open_moves[link].is_called_off }

// Notes that the reversals of the link's open move, or of a rescue, had all run out by this time.
pub fn Knowledge.note_reversal(edit self, link: LinkId, at: MonotonicTime) {
  @open_moves[link].reversed_at = at
}

// Notes whether the far end is known to have saved the channel of the link's open move.
pub fn Knowledge.note_far_end(edit self, link: LinkId, has_saved: Bool) {
  @open_moves[link].is_saved_by_far_end = has_saved
}

// A link may be slow to come back on its old channel, and a rescue makes it start again.
pub fn Knowledge.is_rescue_due(self, link: LinkId, now: MonotonicTime) -> Bool {
  open = @open_moves[link]
  reversed_at = open.reversed_at else return true
  open.is_saved_by_far_end or now - reversed_at >= @policy.reverse_after
}

pub fn Knowledge.finish(edit self, link: LinkId, outcome: Outcome) {
  // A move that was kept frees its old channel, and any other frees the new one.
  claim (old self).open_move(link) is some(move)
    and @assignment(link) == :on(if outcome is :kept { move.to } else { move.from })
  claim every other: LinkId {
    @open_move(other) == if other == link { none } else { (old self).open_move(other) }
  }

  @assignments.finish(link, was_kept: outcome is :kept)
  @open_moves.swap_remove(link)
  if outcome is :kept { @healths[link].end_debt() }
}
