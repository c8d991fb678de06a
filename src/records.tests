import system { FakeDisk }
import ./samples { at, hill, valley_links }
import ./turns { Line, Turns }

with Turns = Line(), Fs, Disk, FileInfo, FileControl = FakeDisk.new()

test "a move is recorded once, however often it's saved" {
  records = Records { folder: "." }
  turn = turns.wait_for(valley_links()[hill]) else panic("nothing cancels it")
  first = Move { id: "a", began: Moment.epoch(), from: at(5180), to: at(5240), snr_before: 5 }
  (ended, second) = (Move { ..first, outcome: :reversed }, Move { ..first, id: "b" })
  for move in [first, ended, ended, second] { records.save(turn, move) }

  expect records.moves("hill") == [ended, second]
  expect records.moves("market").is_empty()
}
