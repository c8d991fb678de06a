// What the polls and scans of one link add up to. None of it is saved, since a restart can measure
// it again.
import ./channel { Channel }
import ./planner { Hearing, Noise, Outlook }
import ./policy { Policy }
import ./purposes { Reason }
import ./status { Reading, Signals }

// A link that stays poor while it's busy is owed a move. That falls due at its first measured poll
// in free time.
pub type Debt = incurred | due

pub data Scan { made_at: MonotonicTime, near: Noise, far: Noise }

pub type Health {
  pub readonly latest: Reading = Reading { near: none, far: none },
  pub scan: Scan? = none,
  pub is_scan_waiting: Bool = false,
  pub readonly debt: Debt? = none,
  signals: Signals? = none,
  poor_polls: Int = 0,
  urgent_polls: Int = 0,
  missed_polls: Int = 0,
  avoided_until: Map<Channel, MonotonicTime> = Map(),
}

pub fn Health.new() -> Health { Health {} }

// A poll that measures nothing neither adds to a run of poor ones nor ends it. A link that drops
// out now and then is just the kind that needs to move.
pub fn Health.add_poll(
  edit self,
  reading: Reading,
  policy: Policy,
  is_amid_work: Bool,
  is_busy: Bool,
) {
  @latest = reading
  if reading.signals() is some(signals) and not reading.is_changing() {
    @signals = signals
    snr = signals.worse()
    @poor_polls = if snr < policy.poor_below { @poor_polls + 1 } else { 0 }
    @urgent_polls = if snr < policy.urgent_below { @urgent_polls + 1 } else { 0 }
    @missed_polls = 0
    if is_busy and @stays_poor(policy) { @debt = :incurred }
    if not is_busy and @debt is not none { @debt = :due }
  } else if not is_amid_work {
    // If the polls that a scan cuts off were counted, its plan would take the links to be gone.
    @missed_polls += 1
  }
}

pub fn Health.is_up(self) -> Bool { @signals is not none and @missed_polls == 0 }

// Whether the latest measured poll was good.
pub fn Health.is_good(self, policy: Policy) -> Bool {
  @signals is some(signals) and signals.worse() >= policy.poor_below
}

pub fn Health.stays_poor(self, policy: Policy) -> Bool {
  @is_up() and @poor_polls >= policy.poor_polls
}

pub fn Health.is_urgent(self, policy: Policy) -> Bool {
  @stays_poor(policy) and @urgent_polls >= policy.poor_polls
}

pub fn Health.reason_to_move(self, policy: Policy) -> Reason? {
  if @stays_poor(policy) { return :poor }
  if @is_up() and @debt == :due { :after_busy_hours } else { none }
}

pub fn Health.end_debt(edit self) { @debt = none }

// A channel that failed its test may look just as quiet in the next scan.
pub fn Health.avoid(edit self, channel: Channel, until: MonotonicTime) {
  @avoided_until[channel] = until
}

pub fn Health.avoided(self, now: MonotonicTime) -> List<Channel> {
  @avoided_until.keys().filter(channel => now < @avoided_until[channel])
}

pub fn Health.is_scanned_since(self, time: MonotonicTime) -> Bool {
  @scan is some(scan) and scan.made_at >= time
}

// Whether no poll has measured the link for a while.
pub fn Health.is_gone(self, policy: Policy) -> Bool {
  @signals is none or @missed_polls >= policy.poor_polls
}

// Returns none for a link that is gone, so that no plan depends on it.
pub fn Health.outlook(self, policy: Policy, now: MonotonicTime) -> Outlook? {
  if @is_gone(policy) { return none }
  (signals, scan) = (try @signals, try @scan)
  Outlook {
    near: Hearing { snr: signals.near, noise: scan.near },
    far: Hearing { snr: signals.far, noise: scan.far },
    avoided: @avoided(now),
  }
}
