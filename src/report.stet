// The commands that only look.
import tasks
import ./closures { is_closed }
import ./config { Config }
import ./network { Link }
import ./radio
import ./status { Condition }
import ./records { Records }

pub fn print_routes(config: Config) -> u8 {
  for link in config.links {
    masts = link.upstream.map(id => config.links[id].near_mast) + [link.near_mast, link.far_mast]
    var line = "{link.name}: {masts.join(" > ")}"
    closed = link.channels.filter(channel => is_closed(channel, config.closed))
    if not closed.is_empty() {
      line.add(" (closed: {closed.map(channel => "{channel.mhz}").join(", ")})")
    }

    Console.print(line)
  }

  0
}

pub fn print_hours(config: Config, at: Moment) -> u8 {
  for link in config.links {
    hours = config.hours[link.id]
    if hours.busy_until(at) is some(end) {
      Console.print("{link.name}: busy until {end}")
    } else if hours.free_until(at) is some(end) {
      Console.print("{link.name}: free until {end}")
    } else {
      Console.print("{link.name}: always free")
    }
  }

  0
}

// Returns 1 unless every link is good.
pub fn print_status(config: Config) -> u8 {
  rows =
    tasks.map(config.links, max_tasks: radio.max_links_asked_at_once, link => inspect(config, link))
  for (_, line) in rows { Console.print(line) }
  if rows.all(((condition, _)) => condition is :good) { 0 } else { 1 }
}

fn inspect(config: Config, link: Link) -> (Condition, Text) {
  ends = config.radios[link.id]
  reading = ends.read()
  condition = reading.condition(config.policy.poor_below)
  var line = "{link.name}: {condition.name}"
  if reading.near is some(near) { line.add(" on {near.channel}") }
  if reading.snr() is some(snr) { line.add(", {snr} dB") }
  if reading.near is none {
    if ends.near.trouble() is some(why) { line.add(" (near end: {why})") }
  } else if reading.far is none {
    if ends.far.trouble() is some(why) { line.add(" (far end: {why})") }
  }

  (condition, line)
}

pub fn print_history(config: Config, records: Records) -> u8 {
  moves = config.links.flat_map(link => records.moves(link.name).map(move => (link.name, move)))
  for (link, move) in moves.sorted_by(((_, each_move)) => each_move.began) {
    why = match move.purpose() {
      :own(:poor) => "at {move.snr_before} dB"
      :own(:after_busy_hours) => "after busy hours"
      :own(:closed_channel) => "off a closed channel"
      :shift(other) => "to make room for {other}"
    }

    outcome = move.outcome?.name else "not settled"
    Console.print("{move.began} {link} {move.from} > {move.to} {why}: {outcome}")
  }

  0
}
