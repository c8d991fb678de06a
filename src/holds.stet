// Puts off scans and moves while their link is busy. It never waits itself, so a link that's held
// keeps no turn, and its task stays free for a rescue.
import ./board { Board }
import ./config { Config }
import ./network { Link }

// Whether a scan that's due, or a move for the link's own sake, has to wait.
pub fn holds_work(config: Config, link: Link) -> Bool {
  not Board.health(link.id).is_urgent(config.policy) and holds_if_busy(config, link)
}

// Whether a step of a plan has to wait. Nothing is urgent enough to shift a busy neighbor.
pub fn holds_step(config: Config, link: Link, is_shift: Bool) -> Bool {
  if is_shift { holds_if_busy(config, link) } else { holds_work(config, link) }
}

// The log tells of a hold once in each busy spell.
fn holds_if_busy(config: Config, link: Link) -> Bool {
  end = config.hours[link.id].busy_until(Clock.now()) else return false
  if Board.note_hold(link.id, end) {
    Log.line("link {link.name}: waiting, since it's busy until {end}")
  }

  true
}
