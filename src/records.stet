// The moves of each link, in a file of its own. A move is saved before any radio is touched, so one
// with no outcome is what a restart has to settle.
import io
import json { Json }
import ./channel { Channel }
import ./policy { Decibels, Policy }
import ./turns { Turn }

// A move is overridden if someone else puts the link on a third channel.
pub type Outcome = kept | reversed | overridden

pub data Move {
  id: Text,
  began: Moment,
  from: Channel,
  to: Channel,
  makes_room_for: Text? = none,
  is_after_busy_hours: Bool = false,
  is_off_closed_channel: Bool = false,
  snr_before: Decibels,
  outcome: Outcome? = none,
}

// What the new channel has to reach in its test. Short of good, a poor link has to gain enough, and
// a neighbor mustn't lose. After busy hours or off a closed channel, only good will do.
pub fn Move.needed_snr(self, policy: Policy) -> Int {
  if @is_after_busy_hours or @is_off_closed_channel { return policy.poor_below }
  gain = if @makes_room_for is none { policy.min_gain } else { 0 }
  min(@snr_before + gain, policy.poor_below)
}

data LinkFile { moves: List<Move> }

LinkFile is Json { is_saved = true }

pub type Damaged { link: Text, why: json.Error }

pub Damaged is Shown {
  fn text(self) -> LogLine { "the record of {@link} is damaged: {@why}" }
}

pub data Records { folder: Path }

// A plain .json would mistake network.json for a record, if it's in the same folder.
const suffix = ".moves.json"

fn Records.path(self, link: Str) -> Path {
  file: Text = link + suffix
  "{@folder}/{file}"
}

// Returns the name and the move of each link whose last move has no outcome.
pub fn Records.open_moves(self) -> List<(Text, Move)> {
  var found = List<(Text, Move)>()
  for file in io.list_names(@folder) {
    link = file.strip_suffix(suffix) else continue
    if @moves(link).last() is some(move) and move.outcome is none { found.push((link, move)) }
  }

  found
}

// Returns the link's moves, oldest first.
pub fn Records.moves(self, link: Str) -> List<Move> {
  saved = io.read(@path(link)) catch io.Error { reason: :missing, .. } { return [] }
  file = json.decode<LinkFile>(saved) catch why { fail Damaged { link, why } }
  file.moves
}

// Adds the move, or replaces it if it's there already, so it's safe to repeat after a failure. The
// turn keeps other tasks from saving the same file meanwhile.
pub fn Records.save(self, turn: Turn, move: Move) {
  claim if succeeds { io.save returned _ }
  claim before io.save(path, contents) {
    path.display() == @path(turn.link.name).display()
      and any Records.moves(_, link) returned earlier {
        link == turn.link.name
          and contents == json.encode(LinkFile { moves: with_move(earlier, move) }).bytes
      }
  }

  moves = with_move(@moves(turn.link.name), move)
  io.save(@path(turn.link.name), json.encode(LinkFile { moves }))
}

fn with_move(moves: [Move], move: Move) -> List<Move> {
  // The move is there once, where a restart looks for it, and no other is lost.
  claim result.last() == move and result.count(other => other.id == move.id) == 1
  claim every other in moves {
    other.id == move.id or result.count_of(other) == moves.count_of(other)
  }

  moves.filter(other => other.id != move.id) + [move]
}
