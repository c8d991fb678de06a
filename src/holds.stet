// Puts off scans and moves while their link is busy. It never waits itself, so a link that's held
// keeps no turn, and its task stays free for a rescue.
import ./board { Board }
import ./config { Config }
import ./network { Link, LinkId }
import ./purposes { Purpose }

spec fn was_free(link: Link) -> Bool { holds_if_busy(link: link) returned false }

spec fn was_urgent(config: Config, link: Link) -> Bool {
  any Board.health(id) returned health { id == link.id and health.is_urgent(config.policy) }
}

spec fn allows_own_work(config: Config, link: Link) -> Bool {
  was_free(link) or was_urgent(config, link)
}

pub spec fn allows_work(config: Config, link: Link, purpose: Purpose<Link>?) -> Bool {
  if purpose is some(:shift(_)) { was_free(link) } else { allows_own_work(config, link) }
}

pub fn is_busy(config: Config, link: LinkId) -> Bool { config.hours[link].is_busy(Clock.now()) }

// Whether a scan or a move for the link's own sake has to wait.
pub fn holds_own_work(config: Config, link: Link) -> Bool {
  claim result == not allows_own_work(config, link)

  not Board.health(link.id).is_urgent(config.policy) and holds_if_busy(config, link)
}

// Whether a scan or a move has to wait. Nothing is urgent enough to shift a busy neighbor, or to
// scan it for that.
pub fn holds_work(config: Config, link: Link, purpose: Purpose<Link>?) -> Bool {
  claim result == not allows_work(config, link, purpose)

  if purpose is some(:shift(_)) {
    holds_if_busy(config, link)
  } else {
    holds_own_work(config, link)
  }
}

// The log tells of a hold once in each busy spell.
fn holds_if_busy(config: Config, link: Link) -> Bool {
  claim any Clock.now() returned now { result == config.hours[link.id].is_busy(now) }

  end = config.hours[link.id].busy_until(Clock.now()) else return false
  if Board.note_hold(link.id, end) {
    Log.line("link {link.name}: waiting, since it's busy until {end}")
  }

  true
}
