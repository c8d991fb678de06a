// Puts off scans and moves while their link is busy. It never waits itself, so a link that's held
// keeps no turn, and its task stays free for a rescue.
import ./board { Board }
import ./config { Config }
import ./network { Link }

// Whether work that's due on this link has to wait. The log says so once in each busy spell.
pub fn holds_work(config: Config, link: Link) -> Bool {
  end = config.hours[link.id].busy_until(Clock.now()) else return false
  if Board.note_hold(link.id, end) {
    Log.line("link {link.name}: waiting, since it's busy until {end}")
  }

  true
}
