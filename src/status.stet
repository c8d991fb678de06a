// What radios say about themselves.
import json { Json }
import ./channel { Channel }
import ./policy { Decibels }

pub data Status is Json {
  channel: Channel,
  saved: Channel,            // where it goes back to
  change: Text? = none,      // the change whose reversal is armed
  snr_db: Decibels? = none,  // none unless it hears the other end
}

pub fn Status.is_changing(self) -> Bool { @change is not none or @channel != @saved }

fn Status.overlaps(self, channel: Channel) -> Bool {
  @channel.overlaps(channel) or @saved.overlaps(channel)
}

// The answers of a link's two ends. A radio that didn't answer has none.
pub data Reading { near: Status?, far: Status? }

// The signal-to-noise ratio at each end of a link that's up.
pub data Signals { near: Decibels, far: Decibels }

// A link is as good as its worse end.
pub fn Signals.worse(self) -> Decibels { min(@near, @far) }

// These two return none if the link is down.
pub fn Reading.signals(self) -> Signals? {
  Signals { near: try @near?.snr_db, far: try @far?.snr_db }
}

pub fn Reading.snr(self) -> Decibels? { @signals()?.worse() }

// Returns none unless both ends answered on this channel.
pub fn Reading.snr_on(self, channel: Channel) -> Decibels? {
  if @near?.channel == channel and @far?.channel == channel { @snr() } else { none }
}

pub fn Reading.has_answer_on(self, channel: Channel) -> Bool {
  @near?.channel == channel or @far?.channel == channel
}

// Whether an end answered that it hears no signal. Silence doesn't count.
pub fn Reading.lacks_signal(self) -> Bool {
  (@near is some(near) and near.snr_db is none) or (@far is some(far) and far.snr_db is none)
}

pub fn Reading.is_changing(self) -> Bool {
  (@near is some(near) and near.is_changing()) or (@far is some(far) and far.is_changing())
}

pub fn Reading.overlaps(self, channel: Channel) -> Bool {
  (@near is some(near) and near.overlaps(channel)) or (@far is some(far) and far.overlaps(channel))
}

pub fn Reading.is_complete(self) -> Bool { @near is not none and @far is not none }

pub type Condition = good | poor | changing | down | unreachable

pub fn Reading.condition(self, poor_below: Decibels) -> Condition {
  if @near is none { return :unreachable }
  if @is_changing() { return :changing }
  snr = @snr() else return :down
  if snr < poor_below { :poor } else { :good }
}
