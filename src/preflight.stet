// Asks the radios around a link whether it's safe to retune it. Turns and reservations only know of
// the keeper's own changes, and a technician may be making one too.
import semaphore
import tasks
import ./channel { Channel }
import ./config { Config }
import ./network { Link }
import ./radio
import ./status { Reading }

pub type Objection =
  | changing(link: Text)
  | overlapping(link: Text)
  | fell_silent(link: Text)
  | stopping

pub Objection is Shown {
  fn text(self) -> LogLine {
    match self {
      :changing(link) => "link {link} is in the middle of a change"
      :overlapping(link) => "link {link} is on an overlapping channel"
      :fell_silent(link) => "a radio of link {link} has just stopped answering"
      :stopping => "the keeper is stopping"
    }
  }
}

// A radio may be silent because it's in the middle of a change. So it's taken to be dark only if
// it's still silent when any reversal would have brought it back.
pub fn before_move(config: Config, link: Link, to: Channel) -> Objection? {
  first = ask_around_politely(config, link) else return :stopping
  if objection(link, to, first) is some(found) { return found }
  if first.all(answer => answer.reading.is_complete()) { return none }

  if tasks.sleep(config.policy.surely_reversed_after()) is not :woke { return :stopping }
  second = ask_around_politely(config, link) else return :stopping
  for i, now in second {
    if now.reading.has_lost_an_end_since(first[i].reading) { return :fell_silent(now.link.name) }
  }

  objection(link, to, second)
}

// Silence holds up no rescue, since everything beyond a stranded mast is silent.
pub fn before_rescue(config: Config, link: Link, to: Channel) -> Objection? {
  objection(link, to, ask_around(config, link))
}

data Answer { link: Link, reading: Reading }

// If many branches asked at once, their calls would crowd out those of the moves under way.
pub shared port Sweeps = semaphore.Semaphore

pub const max_sweeps = 2

// Returns none if the task is canceled while it waits.
fn ask_around_politely(config: Config, link: Link) -> List<Answer>? {
  semaphore.with_permit(Sweeps, () => ask_around(config, link)) catch _ { none }
}

fn ask_around(config: Config, link: Link) -> List<Answer> {
  around = config.links.filter(
    other => other.id != link.id and (other.shares_chain_with(link) or other.is_neighbor_of(link))
  )
  tasks.map(around, max_tasks: radio.max_links_asked_at_once, other => {
    Answer { link: other, reading: config.radios[other.id].read_patiently() }
  })
}

fn objection(link: Link, to: Channel, answers: [Answer]) -> Objection? {
  // A radio beyond the link that says it's armed is never passed over.
  claim if result is none {
    every answer in answers {
      if answer.link.upstream.has(link.id) {
        answer.reading.near?.change is none and answer.reading.far?.change is none
      }
    }
  }

  for Answer { link: other, reading } in answers {
    if other.shares_chain_with(link) and reading.is_changing() { return :changing(other.name) }
    if other.is_neighbor_of(link) and reading.overlaps(to) { return :overlapping(other.name) }
  }

  none
}
