// Busy hours in the description, and the `hours` command.
import random
import time
import server/scenarios { CommandResult, run_command }
import ./descriptions { Description, link_entry }
import ./samples
import ./scenes

with scenarios

// What a description says of hours. The offset is JSON, and the rest are the items of JSON lists.
data Given {
  offset: Text? = `"+03:00"`,
  top: Text? = none,
  trunk: Text? = none,
  market: Text? = none,
  clinic: Text? = `"mon-fri 08:00-17:00"`,
  school: Text? = none,
}

fn list_of(items: Text?) -> Text? { "[{try items}]" }

fn with_hours(given: Given, scene: fn()) {
  var links = [
    link_entry("trunk", "town", "hill"),
    link_entry("market", "hill", "market"),
    link_entry("clinic", "market", "clinic"),
    link_entry("school", "town", "school"),
  ]
  for i, spans in [given.trunk, given.market, given.clinic, given.school] {
    links[i].busy_hours = list_of(spans)
  }

  description = Description { links, utc_offset: given.offset, busy_hours: list_of(given.top) }
  scenes.with_description(description, scene)
}

fn expect_all_refuse(given: Given, message: Str) {
  with_hours(given, () => {
    for command in ["check", "history", "status", "run", "hours"] {
      scenes.expect_refusal(command, 2, message)
    }
  })
}

test "every command refuses a malformed span" {
  span = each(
    `"mon-fri 08:00-24:00"`,
    `"mon 08:60-17:00"`,
    `"mon 8:00-17:00"`,
    `"mon +8:00-17:00"`,
    `"mon 08:00:00-17:00"`,
    `"mon 08.00-17.00"`,
    `"mon 08:00"`,
    `"mon 08:00-17:00-18:00"`,
    `"mon  08:00-17:00"`,
    `" mon 08:00-17:00"`,
    `"mon 08:00-17:00 "`,
    `"Mon 08:00-17:00"`,
    `"monday 08:00-17:00"`,
    `"mon- 08:00-17:00"`,
    `"mon-wed-fri 08:00-17:00"`,
    `"mon é:00-17:00"`,
    `"08:00-17:00"`,
    `"mon"`,
    `""`,
    "8",
    "null",
  )
  expect_all_refuse(each(Given { clinic: span }, Given { top: span }), "busy_hours")
}

test "every command refuses a bad offset, even with no span" {
  offset = each(`"+14:01"`, `"-14:01"`, `"03:00"`, `"+3:00"`, `"+03:60"`, `"+03"`, `"Z"`, `""`, "3")
  expect_all_refuse(each(Given { offset }, Given { offset, clinic: none }), "utc_offset")
}

test "any span needs an offset" {
  expect_all_refuse(Given { offset: none }, "utc_offset")
  expect_all_refuse(Given { offset: none, top: `"sat 06:00-14:00"`, clinic: none }, "utc_offset")
}

test "an offset may be 14 hours either way, and a link may be free for just a minute" {
  offset = each(`"+14:00"`, `"-14:00"`)
  with_hours(Given { offset, school: `"mon-sat 00:00-00:00","sun 00:00-23:59"` }, () => {
    expect run_command("check").exit_code == 0
  })
}

test "the first link that is busy all week is refused" {
  halves = Given { market: `"mon-sun 06:00-18:00"`, clinic: `"mon-sun 18:00-06:00"` }
  expect_all_refuse(halves, "link trunk is never free")
  expect_all_refuse(Given { school: `"thu-wed 09:30-09:30"` }, "link school is never free")
}

fn expect_hours(given: Given, arguments: Str, lines: [Str]) {
  with_hours(given, () => {
    expect run_command("hours {arguments}") == CommandResult { stdout: lines.join("\n") + "\n" }
  })
}

test "a link is busy from the start of a span beyond it, and free from its end" {
  given = Given { market: `"sat 06:00-14:00"` }
  expect_hours(given, "--at " + each("2027-01-08T05:00:00Z", "2027-01-08T13:59:59.999Z"), [
    "trunk: busy until fri 17:00",
    "market: busy until fri 17:00",
    "clinic: busy until fri 17:00",
    "school: always free",
  ])
  expect_hours(given, "--at 2027-01-08T14:00:00Z", [
    "trunk: free until sat 06:00",
    "market: free until sat 06:00",
    "clinic: free until mon 08:00",
    "school: always free",
  ])
}

test "spans that touch or overlap make one spell, in the description's own time" {
  given = Given { offset: `"-03:30"`, top: `"mon-sun 17:00-22:00"`, market: `"fri 21:00-01:15"` }

  expect_hours(given, "--at 2027-01-08T23:29:59+03:00", [
    "trunk: busy until sat 01:15",
    "market: busy until sat 01:15",
    "clinic: busy until fri 22:00",
    "school: free until fri 17:00",
  ])
}

test "days, spans and spells go on past the end of the week" {
  given = Given { trunk: `"sat-mon 22:00-08:00"`, school: `"mon 00:00-00:00"` }
  expect_hours(given, "--at 2027-01-10T21:30:00Z", [
    "trunk: busy until mon 17:00",
    "market: free until mon 08:00",
    "clinic: free until mon 08:00",
    "school: busy until tue 00:00",
  ])
}

test "with no spans every link is always free, and no offset is needed" {
  lines = ["trunk", "market", "clinic", "school"].map(name => "{name}: always free")
  expect_hours(Given { offset: none, top: "", clinic: "" }, "", lines.map(line => line[..]))
}

test "hours answers for now unless it's given a time, which has to be a good one" {
  with_hours(Given {}, () => {
    scenes.set_clock("2027-01-08T16:59:00+03:00")
    expect run_command("hours").stdout.starts_with("trunk: busy until fri 17:00\n")
    scenarios.wait(1m)
    expect run_command("hours --network network.json").stdout.starts_with("trunk: free until mon")

    for bad in ["noon", "2027-01-08", "2027-01-08T05:00:00", "2027-02-30T05:00:00Z", ""] {
      refusal = run_command("hours --at {bad}")
      expect refusal.exit_code == 2 and refusal.stdout == ""
    }
  })
}

const names: List<Text> = ["mon", "tue", "wed", "thu", "fri", "sat", "sun"]

// A plain model: whether a link is busy in each minute of the week.
data Week { is_busy: List<Bool> = List.filled(7 * 1440, false) }

fn clock_face(minute: Int) -> Text {
  "{(minute / 60 % 24).zero_pad(2)}:{(minute % 60).zero_pad(2)}"
}

// Makes up a span, and marks it minute by minute. Most times are round, so that spans often touch.
fn Week.add_span(edit self, edit rng: random.Rng) -> BusySpan {
  first = rng.below(7)
  last = if rng.below(2) == 0 { first } else { rng.below(7) }
  step = if rng.below(4) == 0 { 1 } else { 360 }
  (from, to) = (rng.below(1440 / step) * step, rng.below(1440 / step) * step)
  var day = first
  loop {
    var minute = day * 1440 + from
    loop {
      @is_busy[minute % (7 * 1440)] = true
      minute += 1
      if minute % 1440 == to { break }
    }

    if day == last { break }
    day = (day + 1) % 7
  }

  text = "{names[first]}-{names[last]} {clock_face(from)}-{clock_face(to)}"
  BusySpan.read(text) else panic("it's well formed")
}

// Returns none if it stays as it is for a whole week.
fn Week.next_change(self, now: Int) -> Text? {
  for later in now..now + 7 * 1440 {
    if @is_busy[later % (7 * 1440)] != @is_busy[now] {
      return "{names[later / 1440 % 7]} {clock_face(later)}"
    }
  }

  none
}

test "any link's hours match a week marked minute by minute" (parents: [u8; 4], seed: u32) {
  var rng = random.new(seed), top = Week {}
  links = network.build("m0", samples.tree(parents))
  everywhere = List.filled_by(rng.below(2), _ => top.add_span(edit rng))
  var weeks = links.map(_ => copy top)
  own = links.map(link => List.filled_by(rng.below(3), _ => weeks[link.id].add_span(edit rng)))
  offset = UtcOffset { minutes: rng.below(28 * 60 + 1) - 14 * 60 }
  all = of_links(links, own, everywhere, offset)

  // Each link comes after the one that leads to it.
  for link in reverse links {
    week = copy weeks[link.id]
    if links.first_where(other => other.far_mast == link.near_mast) is some(nearer) {
      for minute, is_busy in week.is_busy {
        if is_busy { weeks[nearer.id].is_busy[minute] = true }
      }
    }

    hours = all[link.id]
    expect hours.is_never_free() == not week.is_busy.has(false)
    if hours.is_never_free() { continue }

    for _ in 0..4 {
      minute = (rng.below(28) * 360 - rng.below(2) * rng.below(3)).floor_mod(7 * 1440)
      monday = time.parse("2027-01-04T00:00:00Z") else panic("it's a time")
      at = monday
        + 168h * (rng.below(9000) - 4500)
        + 1m * (minute - offset.minutes)
        + 1ms * rng.below(60_000)
      expect (hours.busy_until(at) is not none) == week.is_busy[minute]
      end = hours.busy_until(at) else hours.free_until(at)
      expect end.map(local => "{local}") == week.next_change(minute)
    }
  }
}
