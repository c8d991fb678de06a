import system { FakeDisk }
import ./samples { at, hill, valley_links }
import ./turns { Line, Turns }

with Turns = Line(), Fs, Disk, FileInfo, FileControl = FakeDisk.new()

test "a move is recorded once, however often it's saved" {
  records = Records { folder: "." }
  turn = turns.wait_for(valley_links()[hill]) else panic("nothing cancels it")
  first = Move { id: "a", began: Moment.epoch(), from: at(5180), to: at(5240), snr_before: 5 }
  (ended, second) = (Move { ..first, outcome: :reversed }, Move { ..first, id: "b" })
  for move in [first, ended, ended, second] { records.save(turn, move) }

  expect records.moves("hill") == [ended, second]
  expect records.moves("market").is_empty()
}

fn needed_after(snr_before: Decibels, makes_room_for: Text?) -> Int {
  move = Move {
    id: "a",
    began: Moment.epoch(),
    from: at(5180),
    to: at(5240),
    makes_room_for,
    snr_before,
  }

  move.needed_snr(Policy { poor_below: 15, min_gain: 6 })
}

// Good is always enough. Short of that, a poor link has to gain, and a neighbor mustn't lose.
test needed_after {
  5, none    => 11
  14, none   => 15
  5, "hill"  => 5
  30, "hill" => 15
}
