import system { FakeDisk }
import ./samples { at, hill, market, valley_links }
import ./turns { Line, Turns }

with Turns = Line(), Fs, Disk, FileInfo, FileControl = FakeDisk.new()

test "a move is recorded once, however often it's saved" {
  records = Records { folder: "." }
  turn = turns.wait_for(valley_links()[hill]) else panic("nothing cancels it")
  first = Move { id: "a", began: Moment.epoch(), from: at(5180), to: at(5240), snr_before: 5 }
  (ended, second) = (Move { ..first, outcome: :reversed }, Move { ..first, id: "b" })
  for move in [first, ended, ended, second] { records.save(turn, move) }

  expect records.moves("hill") == [ended, second]
  expect records.moves("market").is_empty()
}

const step = Step { link: market, from: at(5200), to: at(5240) }

fn for_hill() -> Purpose<Link> { :shift(valley_links()[hill]) }

test "each purpose is written as it always has been" {
  (purpose, members): (Purpose<Link>, Str) = each(
    (:own(:poor), `"is_after_busy_hours":false,"is_off_closed_channel":false`),
    (:own(:after_busy_hours), `"is_after_busy_hours":true,"is_off_closed_channel":false`),
    (:own(:closed_channel), `"is_after_busy_hours":false,"is_off_closed_channel":true`),
    (
      for_hill(),
      `"makes_room_for":"hill","is_after_busy_hours":false,"is_off_closed_channel":false`,
    ),
  )
  move = Move("a", Moment.epoch(), step, purpose, 5).with_outcome(:kept)
  expect json.encode(LinkFile { moves: [move] })
    == `{"moves":[{"id":"a","began":"1970-01-01T00:00:00.000Z",`
      + `"from":{"mhz":5200,"width":20},"to":{"mhz":5240,"width":20},`
      + members
      + `,"snr_before":5,"outcome":"kept"}]}`
}

fn needed_after(snr_before: Decibels, purpose: Purpose<Link>) -> Int {
  Move("a", Moment.epoch(), step, purpose, snr_before)
    .needed_snr(Policy { poor_below: 15, min_gain: 6 })
}

// Good is always enough. Short of that, a poor link has to gain, and a neighbor mustn't lose.
test needed_after {
  5, :own(:poor)             => 11
  14, :own(:poor)            => 15
  5, for_hill()              => 5
  30, for_hill()             => 15
  5, :own(:after_busy_hours) => 15
  5, :own(:closed_channel)   => 15
}
