// Chooses where a poor link goes, and who makes room for it. A plan is only a proposal:
// `Assignments.reserve` decides on each step when its time comes.
import ./assignments { Assignment }
import ./channel { Channel }
import ./closures { ClosedRange, is_closed }
import ./network { Link, LinkId }
import ./policy { Decibels, Policy }
import ./purposes { Reason }

// What a scan found on each channel, in dBm.
pub type Noise = Map<Channel, Decibels>

// What one end of a link hears.
pub data Hearing { snr: Decibels, noise: Noise }

// An end is promised what it has now, plus how much quieter the other channel is there.
fn Hearing.promise(self, from: Channel, to: Channel) -> Int? {
  @snr + (try @noise.get(from)) - (try @noise.get(to))
}

// What's known of a link that is up and has been scanned.
pub data Outlook { near: Hearing, far: Hearing, avoided: List<Channel> = [] }

pub fn Outlook.snr(self) -> Decibels { min(@near.snr, @far.snr) }

pub data Step { link: LinkId, from: Channel, to: Channel }

pub spec fn keeps_off(steps: [Step], closed: [ClosedRange]) -> Bool {
  every step in steps { not is_closed(step.to, closed) }
}

pub type Plan =
  | steps(List<Step>)   // in order, with the poor link's own last
  | scan_first(LinkId)  // the best plan may be to shift this neighbor

// One try at moving a link.
pub data Try {
  link: LinkId,
  began: MonotonicTime,
  busy: List<LinkId>,              // the neighbors that were found busy
  unscannable: List<LinkId> = [],  // the neighbors whose scan failed or has to wait
}

pub fn Try.leaves_alone(self, neighbor: LinkId) -> Bool {
  @busy.has(neighbor) or @unscannable.has(neighbor)
}

// All that a plan goes by. `scannable` has the neighbors that would have an outlook after a scan,
// each with the channels that it avoids.
pub data Situation {
  links: [Link],
  held: List<Assignment>,
  outlooks: read Map<LinkId, Outlook>,
  scannable: read Map<LinkId, List<Channel>>,
  closed: [ClosedRange],
  policy: Policy,
}

pub fn Situation.plan(self, link: LinkId, reason: Reason) -> Plan? {
  claim if result is some(:steps(steps)) { keeps_off(steps, @closed) }
  claim if result is some(:steps(steps)) {
    every step in steps { @outlooks.has(step.link) }
  }

  match reason {
    :poor => @plan_for_gain(link)
    :after_busy_hours | :closed_channel => :steps([try @step_without_gain(link)])
  }
}

// A plan that should cure the link beats one that only helps it. After that the one with fewer
// steps wins, and then the best promise.
fn Situation.plan_for_gain(self, poor: LinkId) -> Plan? {
  claim if result is some(:steps(steps)) { keeps_off(steps, @closed) }
  claim if result is some(:steps(steps)) {
    every step in steps { @outlooks.has(step.link) }
  }

  outlook = try @outlooks.get(poor)
  :on(from) = @held[poor] else return none

  // A scan doesn't show our own radios, so it can't tell what leaving one of them would gain.
  is_crowded = not @blockers(poor, from).is_empty()
  goals = @prospects(poor)
    .filter(prospect => is_crowded or prospect.snr >= outlook.snr() + @policy.min_gain)
    .sorted_by(
      goal => (goal.snr < @policy.poor_below, @blockers(poor, goal.step.to).size, -goal.snr)
    )
  for Prospect { step, .. } in goals {
    if @worth_scanning(step) is some(neighbor) { return :scan_first(neighbor) }
    if (copy self).clear_the_way(step) is some(steps) { return :steps(steps) }
  }

  none
}

// Returns the step to the free channel with the best promise, if that's good. It needs no gain,
// since the link is leaving a closed channel, or noise that has gone for the night.
fn Situation.step_without_gain(self, link: LinkId) -> Step? {
  claim if result is some(step) {
    not is_closed(step.to, @closed) and step.link == link and @outlooks.has(link)
  }

  good = @prospects(link).filter(
    prospect => prospect.snr >= @policy.poor_below and @blockers(link, prospect.step.to).is_empty()
  )
  (try good.min_by(prospect => -prospect.snr)).step
}

// A step, and the signal-to-noise ratio that the link's worse end is promised after it.
data Prospect { step: Step, snr: Int }

fn Situation.prospects(self, link: LinkId) -> List<Prospect> {
  claim every prospect in result { not is_closed(prospect.step.to, @closed) }
  claim every prospect in result { prospect.step.link == link and @outlooks.has(link) }

  :on(from) = @held[link] else return []
  outlook = @outlooks.get(link) else return []
  @candidates(link, outlook.avoided).filter_map(to => {
    snr = min(try outlook.near.promise(from, to), try outlook.far.promise(from, to))
    Prospect { step: Step { link, from, to }, snr }
  })
}

fn Situation.candidates(self, link: LinkId, avoided: [Channel]) -> List<Channel> {
  :on(from) = @held[link] else return []
  @links[link].channels.filter(
    to => to != from and not avoided.has(to) and not is_closed(to, @closed)
  )
}

fn Situation.blockers(self, link: LinkId, channel: Channel) -> List<LinkId> {
  var found = List<LinkId>()
  for other in @links {
    if @held[other.id].blocks(channel) and other.is_neighbor_of(@links[link]) {
      found.push(other.id)
    }
  }

  found
}

// The free channels that a link could shift to, to stay clear of `wanted`. A favor mustn't make it
// poor, or poorer.
fn Situation.refuges(self, link: LinkId, wanted: Channel) -> List<Prospect> {
  outlook = @outlooks.get(link) else return []
  @prospects(link).filter(
    prospect => prospect.snr >= min(outlook.snr(), @policy.poor_below)
      and not prospect.step.to.overlaps(wanted)
      and @blockers(link, prospect.step.to).is_empty()
  )
}

// Returns a scannable neighbor that's in the way of `goal`. A scan cuts off villages, so that's
// only if each one in the way would have somewhere to go, noise aside.
fn Situation.worth_scanning(self, goal: Step) -> LinkId? {
  leaving = @blockers(goal.link, goal.to)
  for link in leaving {
    avoided: [Channel] = if @scannable.has(link) {
      @scannable[link]
    } else {
      (try @outlooks.get(link)).avoided
    }

    has_room = @candidates(link, avoided)
      .any(to => not to.overlaps(goal.to) and @blockers(link, to).all(other => leaving.has(other)))
    if not has_room { return none }
  }

  leaving.first_where(link => @scannable.has(link))
}

// Returns a shift for each neighbor that's in the way of `goal`, and then `goal` itself. The
// neighbor with the fewest places to go chooses first.
fn Situation.clear_the_way(take self, goal: Step) -> List<Step>? {
  claim if result is some(steps) {
    every step in steps {
      step == goal
        or (not is_closed(step.to, (old self).closed) and (old self).outlooks.has(step.link))
    }
  }

  blockers = @blockers(goal.link, goal.to).sorted_by(link => @refuges(link, goal.to).size)
  var steps = List<Step>()
  for blocker in blockers {
    refuges = @refuges(blocker, goal.to)
    shift = (try refuges.max_by(refuge => refuge.snr)).step
    @held[blocker] = :on(shift.to)
    steps.push(shift)
  }

  steps + [goal]
}
