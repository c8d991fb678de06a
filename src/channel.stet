// Channels, and when two of them overlap.
import json { Json }

// Radio waves end at 3,000 GHz.
pub type Megahertz = Int where 1 <= it <= 3_000_000

// A band of `width` MHz, with `mhz` at its center.
pub data Channel is Json { mhz: Megahertz, width: Megahertz }

pub Channel is Shown {
  fn text(self) -> LogLine { "{@mhz}/{@width}" }
}

// Frequencies are counted in half-megahertz slots, since a channel's width may be odd.
pub spec fn covers(channel: Channel, slot: Int) -> Bool {
  2 * channel.mhz - channel.width <= slot < 2 * channel.mhz + channel.width
}

// Channels that only touch at their edges don't overlap.
pub fn Channel.overlaps(self, other: Channel) -> Bool {
  2 * (@mhz - other.mhz).abs() < @width + other.width
}

pub proof fn overlapping_is_sharing_a_frequency(a: Channel, b: Channel) {
  claim a.overlaps(b) == any slot: Int { covers(a, slot) and covers(b, slot) }

  lowest = max(2 * a.mhz - a.width, 2 * b.mhz - b.width)
  prove if a.overlaps(b) { covers(a, lowest) and covers(b, lowest) }
}

test "channels may touch, but a wide one reaches its neighbors" {
  channel = Channel { mhz: 5180, width: 20 }
  expect channel.overlaps(channel)
  expect not channel.overlaps(Channel { mhz: 5200, width: 20 })
  expect channel.overlaps(Channel { mhz: 5200, width: 21 })
}
