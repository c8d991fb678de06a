// The hours of the week in which a link is busy.
import system
import ./network { Link }

const minutes_per_day = 24 * 60
const minutes_per_week = 7 * minutes_per_day
const day_names: List<Text> = ["mon", "tue", "wed", "thu", "fri", "sat", "sun"]

type Day = Int where 0 <= it < 7
type MinuteOfDay = Int where 0 <= it < minutes_per_day

fn parse_day(name: Str) -> Day? { Day.of(try day_names.find_where(day => day == name)) }

fn parse_time(text: Str) -> MinuteOfDay? {
  if text.size != 5 or text[2] != ':' { return none }
  (hour, minute) = (try text.bytes[..2].parse_digits(10), try text.bytes[3..].parse_digits(10))
  if hour < 24 and minute < 60 { Int(hour) * 60 + Int(minute) } else { none }
}

fn show_time(time: MinuteOfDay) -> Text { "{(time / 60).zero_pad(2)}:{(time % 60).zero_pad(2)}" }

// How far local time is ahead of UTC.
pub type UtcOffset { minutes: Int } where -14 * 60 <= minutes <= 14 * 60

pub const utc = UtcOffset { minutes: 0 }

pub UtcOffset is Shown {
  fn text(self) -> Text {
    "{if @minutes < 0 { "-" } else { "+" }}{show_time(@minutes.abs())}"
  }
}

pub UtcOffset is FromText {
  misfit = "must be from -14:00 to +14:00, with its sign"

  fn read(text: Str) -> UtcOffset? {
    minutes = try parse_time(try (text.strip_prefix("+") else text.strip_prefix("-")))
    if minutes > 14 * 60 { return none }
    UtcOffset { minutes: if text.starts_with("-") { -minutes } else { minutes } }
  }
}

// One entry of `busy_hours`. The days are those on which it starts.
pub type BusySpan { first_day: Day, last_day: Day, from: MinuteOfDay, to: MinuteOfDay }

pub BusySpan is Shown {
  fn text(self) -> Text {
    "{day_names[@first_day]}-{day_names[@last_day]} {show_time(@from)}-{show_time(@to)}"
  }
}

pub BusySpan is FromText {
  misfit = "must be like mon-fri 08:00-17:00, with times from 00:00 to 23:59"

  fn read(text: Str) -> BusySpan? {
    (days, some(times)) = text.cut(' ') else return none
    (first_day, last_day) = days.cut('-')
    (from, some(to)) = times.cut('-') else return none
    BusySpan {
      first_day: try parse_day(first_day),
      last_day: try parse_day(last_day else first_day),
      from: try parse_time(from),
      to: try parse_time(to),
    }
  }
}

spec fn BusySpan.starts_on(self, day: Int) -> Bool {
  if @first_day <= @last_day {
    @first_day <= day <= @last_day
  } else {
    day >= @first_day or day <= @last_day
  }
}

pub spec fn BusySpan.covers(self, day: Day, time: MinuteOfDay) -> Bool {
  if @from < @to { return @starts_on(day) and @from <= time < @to }
  (@starts_on(day) and time >= @from)
    or (@starts_on(if day == 0 { 6 } else { day - 1 }) and time < @to)
}

// One day of a span, in minutes from Monday's start. Sunday's may end in the next week.
data Period { start: Int, end: Int }
  where 0 <= start < minutes_per_week, start < end <= start + minutes_per_day

fn Period.covers(self, minute: Int) -> Bool {
  @start <= minute < @end or minute < @end - minutes_per_week
}

spec fn any_covers(periods: [Period], day: Day, time: MinuteOfDay) -> Bool {
  any period in periods { period.covers(day * minutes_per_day + time) }
}

fn BusySpan.periods(self) -> List<Period> {
  claim every day: Day {
    every time: MinuteOfDay { any_covers(result, day, time) == @covers(day, time) }
  }

  length = if @to > @from { @to - @from } else { @to + minutes_per_day - @from }
  List.filled_by((@last_day - @first_day).floor_mod(7) + 1, i => {
    start = (@first_day + i) % 7 * minutes_per_day + @from
    Period { start, end: start + length }
  })
}

// All the times at which one link is busy. `periods` are in order of their starts.
pub type Hours { offset: UtcOffset, periods: List<Period> }

pub spec fn Hours.includes(self, span: BusySpan) -> Bool {
  every day: Day {
    every time: MinuteOfDay {
      if span.covers(day, time) { any_covers(@periods, day, time) }
    }
  }
}

// Work on a link cuts off those beyond it, so it has their hours as well as its own. `own` and the
// result are indexed by LinkId.
pub fn of_links(
  links: [Link],
  own: [List<BusySpan>],
  everywhere: [BusySpan],
  offset: UtcOffset,
) -> List<Hours> {
  claim result.size == own.size
  claim every id, hours in result {
    every span in own[id] + everywhere { hours.includes(span) }
  }

  claim every id, hours in result {
    every link in links {
      if link.upstream.has(id) and own.get(link.id) is some(beyond) {
        every span in beyond { hours.includes(span) }
      }
    }
  }

  var spans = own.map(its_own => its_own + everywhere)
  for done, link in links {
    invariant has_spans_of(links[..done], spans, own, everywhere)

    for nearer in link.upstream { spans[nearer].extend(own[link.id]) }
  }

  spans.map(all => Hours(all, offset))
}

spec fn passes_on(link: Link, id: Int, spans: [List<BusySpan>], own: [List<BusySpan>]) -> Bool {
  0 <= id < spans.size and link.id < own.size and every span in own[link.id] { spans[id].has(span) }
}

spec fn has_spans_of(
  links: [Link],
  spans: [List<BusySpan>],
  own: [List<BusySpan>],
  everywhere: [BusySpan],
) -> Bool {
  spans.size == own.size
    and (every id, all in spans {
      every span in own[id] + everywhere { all.has(span) }
    })
    and every link in links {
      every id in link.upstream { passes_on(link, id, spans, own) }
    }
}

fn Hours.new(spans: [BusySpan], offset: UtcOffset) -> Hours {
  claim every span in spans { result.includes(span) }

  var periods = spans.flat_map(span => span.periods())
  periods.sort_by(period => (period.start, period.end))
  periods.dedup()
  Hours { offset, periods }
}

// The first free minute from this one on, or one that's a week or more away if there's none.
fn Hours.next_free(self, minute: Int) -> Int {
  var free = minute
  this_week = minute.floor_div(minutes_per_week)
  for week in this_week - 1..=this_week + 1 {
    monday = week * minutes_per_week
    for period in @periods {
      if monday + period.start <= free { free = max(free, monday + period.end) }
    }
  }

  free
}

pub fn Hours.is_never_free(self) -> Bool { @next_free(0) >= minutes_per_week }

// A local time, in minutes from the start of a Monday. Unlike its text, it differs from week to
// week.
pub type LocalTime { minute: Int }

pub LocalTime is Equal

pub LocalTime is Shown {
  fn text(self) -> LogLine {
    day = day_names[@minute.floor_mod(minutes_per_week) / minutes_per_day]
    system.unquoted_line("{day} {show_time(@minute.floor_mod(minutes_per_day))}")
  }
}

// 1970 began on a Thursday.
fn Hours.local_minute(self, at: Moment) -> Int {
  at.micros().floor_div(60_000_000) + @offset.minutes + 3 * minutes_per_day
}

pub fn Hours.is_busy(self, at: Moment) -> Bool { @busy_until(at) is not none }

// Returns none if the link is free at that time.
pub fn Hours.busy_until(self, at: Moment) -> LocalTime? {
  spec minute = @local_minute(at).floor_mod(minutes_per_week)
  claim (result is not none)
    == any_covers(@periods, minute / minutes_per_day, minute % minutes_per_day)

  now = @local_minute(at)
  if not @periods.any(period => period.covers(now.floor_mod(minutes_per_week))) { return none }
  LocalTime { minute: @next_free(now) }
}

// When a link that's free at that time is next busy. Returns none if it never is.
pub fn Hours.free_until(self, at: Moment) -> LocalTime? {
  now = @local_minute(at)
  wait = try @periods.map(period => (period.start - now).floor_mod(minutes_per_week)).min()
  LocalTime { minute: now + wait }
}
