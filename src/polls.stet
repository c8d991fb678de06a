// Keeps the board up to date with what a link's radios say.
import tasks
import ./board { Board }
import ./config { Config }
import ./holds { is_busy }
import ./network { Link }
import ./radio { Radio }
import ./status { Condition }
import ./turns { Turns }

pub fn poll(config: Config, link: Link) {
  var logged: Condition? = none
  loop {
    reading = config.radios[link.id].read()
    if tasks.is_canceled() { return }
    Board.add_poll(
      link.id,
      reading,
      is_amid_work: Turns.may_interrupt(link),
      is_busy: is_busy(config, link.id),
    )
    condition = reading.condition(config.policy.poor_below)
    if logged != condition { Log.line("link {link.name}: {condition.name}") }
    logged = condition
    if tasks.sleep(config.policy.poll_every) is not :woke { return }
  }
}

// The radios are the authority on which channel a link is on, at the start and after someone has
// changed it by hand. Returns whether they had news.
pub fn learn_channel(config: Config, link: Link) -> Bool {
  claim before Board.observe(id, channel) {
    id == link.id and turns.wait_for(link) returned some(_) and after turns.wait_for(_) returned _ {
      any Radio.status(asked) returned some(status) {
        identical(asked, config.radios[id].near)
          and status.change is none
          and status.channel == channel
          and status.saved == channel
      }
    }
  }

  polled = Board.health(link.id).latest.near else return false
  if polled.is_changing() or Board.assignment(link.id) == :on(polled.saved) { return false }

  // The poll may be older than the link's last move, so ask again while nobody can move it.
  _turn = turns.wait_for(link) else return false
  if Board.assignment(link.id) is :moving(_, _) { return false }
  status = config.radios[link.id].near.status() else return false
  if status.is_changing() or Board.assignment(link.id) == :on(status.saved) { return false }
  Board.observe(link.id, status.saved)
  Log.line("link {link.name}: found on {status.saved}")
  true
}
