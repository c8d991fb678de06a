// The moves of each link, in a file of its own. A move is saved before any radio is touched, so one
// with no outcome is what a restart has to settle.
import io
import json { Json }
import ./channel { Channel }
import ./network { Link }
import ./planner { Step }
import ./policy { Decibels, Policy }
import ./purposes { Purpose }
import ./turns { Turn }

// A move is overridden if someone else puts the link on a third channel.
pub type Outcome = kept | reversed | overridden

// The three private fields are how the files write a move's purpose.
pub type Move {
  pub id: Text,
  pub began: Moment,
  pub from: Channel,
  pub to: Channel,
  makes_room_for: Text? = none,
  is_after_busy_hours: Bool = false,
  is_off_closed_channel: Bool = false,
  pub snr_before: Decibels,
  pub outcome: Outcome? = none,
}

Move is Json

pub fn Move.new(
  id: Str,
  began: Moment,
  step: Step,
  purpose: Purpose<Link>,
  snr_before: Decibels,
) -> Move {
  claim result.purpose() == match purpose {
    :own(reason) => :own(reason)
    :shift(poor) => :shift(poor.name)
  }

  Move {
    id,
    began,
    from: step.from,
    to: step.to,
    makes_room_for: if purpose is :shift(poor) { poor.name } else { none },
    is_after_busy_hours: purpose is :own(:after_busy_hours),
    is_off_closed_channel: purpose is :own(:closed_channel),
    snr_before,
  }
}

pub fn Move.purpose(self) -> Purpose<Text> {
  if @makes_room_for is some(name) { return :shift(name) }
  if @is_off_closed_channel { return :own(:closed_channel) }
  :own(if @is_after_busy_hours { :after_busy_hours } else { :poor })
}

pub fn Move.with_outcome(self, outcome: Outcome) -> Move { Move { ..self, outcome } }

pub spec fn Move.differs_only_in_outcome(self, other: Move) -> Bool {
  self == Move { ..other, outcome: @outcome }
}

// What the new channel has to reach in its test. Short of good, a poor link has to gain enough, and
// a neighbor mustn't lose. After busy hours or off a closed channel, only good will do.
pub fn Move.needed_snr(self, policy: Policy) -> Int {
  match @purpose() {
    :own(:poor) => min(@snr_before + policy.min_gain, policy.poor_below)
    :own(:after_busy_hours | :closed_channel) => policy.poor_below
    :shift(_) => min(@snr_before, policy.poor_below)
  }
}

data LinkFile { moves: List<Move> }

LinkFile is Json { is_saved = true }

pub type Damaged { link: Text, why: json.Error }

pub Damaged is Shown {
  fn text(self) -> LogLine { "the record of {@link} is damaged: {@why}" }
}

pub data Records { folder: Path }

// A plain .json would mistake network.json for a record, if it's in the same folder.
const suffix = ".moves.json"

fn Records.path(self, link: Str) -> Path {
  file: Text = link + suffix
  "{@folder}/{file}"
}

// Returns the name and the move of each link whose last move has no outcome.
pub fn Records.open_moves(self) -> List<(Text, Move)> {
  var found = List<(Text, Move)>()
  for file in io.list_names(@folder) {
    link = file.strip_suffix(suffix) else continue
    if @moves(link).last() is some(move) and move.outcome is none { found.push((link, move)) }
  }

  found
}

// Returns the link's moves, oldest first.
pub fn Records.moves(self, link: Str) -> List<Move> {
  saved = io.read(@path(link)) catch io.Error { reason: :missing, .. } { return [] }
  file = json.decode<LinkFile>(saved) catch why { fail Damaged { link, why } }
  file.moves
}

// Adds the move, or replaces it if it's there already, so it's safe to repeat after a failure. The
// turn keeps other tasks from saving the same file meanwhile.
pub fn Records.save(self, turn: Turn, move: Move) {
  claim if succeeds { io.save returned _ }
  claim before io.save(path, contents) {
    path.display() == @path(turn.link.name).display()
      and any Records.moves(_, link) returned earlier {
        link == turn.link.name
          and contents == json.encode(LinkFile { moves: with_move(earlier, move) }).bytes
      }
  }

  moves = with_move(@moves(turn.link.name), move)
  io.save(@path(turn.link.name), json.encode(LinkFile { moves }))
}

fn with_move(moves: [Move], move: Move) -> List<Move> {
  // The move is there once, where a restart looks for it, and no other is lost.
  claim result.last() == move and result.count(other => other.id == move.id) == 1
  claim every other in moves {
    other.id == move.id or result.count_of(other) == moves.count_of(other)
  }

  moves.filter(other => other.id != move.id) + [move]
}
