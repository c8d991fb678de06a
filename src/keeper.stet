// The `run` command: how the keeper starts and stops. Each link has one task that polls it and one
// that looks after it, so polls go on while the link waits for its turn.
import error
import io
import semaphore { Semaphore }
import tasks
import ./board { Board, Knowledge }
import ./config { Config }
import ./moves
import ./network { Link }
import ./polls
import ./preflight { Sweeps }
import ./records { Records }
import ./turns { Line, Turns }
import ./upkeep

// Runs until it's canceled. It then settles the open moves, and returns the links that still have
// one.
pub fn run(config: Config, records: Records) -> List<Link> {
  io.make_folders(records.folder)
  _lock = io.lock("{records.folder}/lock", 0s) catch io.Error { reason: :busy, .. } {
    fail error.other("another keeper is using {records.folder.display()}")
  }

  with Board = Knowledge(config.links, config.policy),
      Turns = Line(),
      Sweeps = Semaphore(preflight.max_sweeps) {
    resume_open_moves(config, records)
    _ = tasks.all(
      () => {
        recover(config, records)
        for_every_link(config, link => upkeep.look_after(config, records, link))
      },
      () => {
        for_every_link(config, link => polls.poll(config, link))

        // The polls end at once, so this is said even if whoever stops us loses patience.
        for link in unsettled(config) {
          Log.line("link {link.name}: settling its move before the keeper stops")
        }
      },
    )

    wind_down(config, records)
    unsettled(config)
  }
}

fn unsettled(config: Config) -> List<Link> {
  config.links.filter(link => Board.open_move(link.id) is not none)
}

fn resume_open_moves(config: Config, records: Records) {
  for (name, move) in records.open_moves() {
    link = config.links.first_where(candidate => candidate.name == name) else fail error.other(
      "link {name} has a move to settle: put it back in the network, or remove its record"
    )

    Log.line("link {name}: waiting out an interrupted move to {move.to}")
    Board.resume(link.id, move)
  }
}

// An earlier run may have died with reversals armed, so nothing starts until they've run out, not
// even a stop's rescues. The date may have jumped since then, so it counts the whole time again.
fn recover(config: Config, records: Records) {
  interrupted = unsettled(config)
  if interrupted.is_empty() { return }
  _ = tasks.uncanceled(forever, () => tasks.sleep(config.policy.surely_reversed_after()))
  reversed_at = Clock.monotonic()
  for link in interrupted { Board.note_reversal(link.id, reversed_at) }

  // Other work waits until a mast that may be stranded has had its first rescue.
  tasks.map(interrupted, link => {
    moves.settle_open_move(config, records, link)
    if Board.open_move(link.id) is none { return }
    if tasks.sleep(reversed_at + config.policy.reverse_after - Clock.monotonic()) is :woke {
      moves.settle_open_move(config, records, link)
    }
  })
}

// Only a running keeper can rescue a mast. But one that has lost its power looks stranded too, and
// mustn't keep the keeper from ever stopping.
fn wind_down(config: Config, records: Records) {
  tasks.uncanceled(config.policy.settle_at_stop_within(), () => {
    tasks.map(unsettled(config), link => keep_settling(config, records, link))
  })
}

fn keep_settling(config: Config, records: Records, link: Link) {
  loop {
    moves.settle_open_move(config, records, link)
    if Board.open_move(link.id) is none { return }
    if tasks.sleep(config.policy.pause_between_rescues_at_stop()) is not :woke { return }
  }
}

// The tasks' starts are spread over one interval, so that their calls don't come in bursts.
fn for_every_link(config: Config, work: concurrent fn(Link)) {
  tasks.each_index(config.links.size, id => {
    delay = config.policy.poll_every / config.links.size * id
    if tasks.sleep(delay) is :woke { work(config.links[id]) }
  })
}
