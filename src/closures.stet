// The parts of the band that the regulator has closed.
import ./channel { Channel, Megahertz }

// One entry of `closed_mhz`.
pub data ClosedRange { low: Megahertz, high: Megahertz } where low < high

pub ClosedRange is Shown {
  fn text(self) -> Text { "{@low}-{@high}" }
}

pub ClosedRange is FromText {
  misfit = "must be like 5600-5650, with whole numbers from 1 to 3000000 and the lower one first"

  fn read(text: Str) -> ClosedRange? {
    (first, some(second)) = text.cut('-') else return none
    (low, high) = (try parse_megahertz(first), try parse_megahertz(second))
    if low < high { ClosedRange { low, high } } else { none }
  }
}

fn parse_megahertz(text: Str) -> Megahertz? { Megahertz.of(try text.parse_digits(10)) }

// Edges that only touch don't count. Everything is doubled, since a channel's width may be odd.
fn ClosedRange.closes(self, channel: Channel) -> Bool {
  2 * channel.mhz + channel.width > 2 * @low and 2 * channel.mhz - channel.width < 2 * @high
}

pub fn is_closed(channel: Channel, closed: [ClosedRange]) -> Bool {
  closed.any(range => range.closes(channel))
}

// Whether some half-megahertz slot of the channel's width lies inside the range.
spec fn ClosedRange.shares_a_slot(self, band: Channel) -> Bool {
  any slot: Int { channel.covers(band, slot) and 2 * @low <= slot < 2 * @high }
}

pub proof fn closed_is_reaching_into_a_range(band: Channel, closed: [ClosedRange]) {
  claim is_closed(band, closed) == any range in closed { range.shares_a_slot(band) }

  prove every range in closed { range.closes(band) == range.shares_a_slot(band) } by {
    lowest = max(2 * band.mhz - band.width, 2 * range.low)
    prove if range.closes(band) { channel.covers(band, lowest) and lowest < 2 * range.high }
  }
}
