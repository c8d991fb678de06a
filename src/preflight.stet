// Asks the radios around a link whether it's safe to scan or retune it. Turns and reservations only
// know of the keeper's own changes, and a technician may be making one too.
import semaphore
import tasks
import ./assignments { share_a_mast }
import ./channel { Channel }
import ./config { Config }
import ./network { Link }
import ./radio { Ends, Radio }
import ./status { Reading, Status }

pub type Objection =
  | changing(link: Text)
  | overlapping(link: Text)
  | fell_silent(link: Text)
  | stopping

pub Objection is Shown {
  fn text(self) -> LogLine {
    match self {
      :changing(link) => "link {link} is in the middle of a change"
      :overlapping(link) => "link {link} is on an overlapping channel"
      :fell_silent(link) => "a radio of link {link} has just stopped answering"
      :stopping => "the keeper is stopping"
    }
  }
}

spec fn share_a_chain(a: Link, b: Link) -> Bool {
  a.id != b.id and (a.upstream.has(b.id) or b.upstream.has(a.id))
}

spec fn says_it_is_changing(answer: Status?) -> Bool {
  answer is some(status) and (status.change is not none or status.channel != status.saved)
}

spec fn shows_a_change(reading: Reading) -> Bool {
  says_it_is_changing(reading.near) or says_it_is_changing(reading.far)
}

spec fn says_it_overlaps(answer: Status?, to: Channel) -> Bool {
  answer is some(status) and (status.channel.overlaps(to) or status.saved.overlaps(to))
}

// Whether what the radios of `other` said rules out tuning `link` to this channel.
spec fn is_in_the_way(other: Link, reading: Reading, link: Link, to: Channel) -> Bool {
  is_changing = shows_a_change(reading)
  overlaps = says_it_overlaps(reading.near, to) or says_it_overlaps(reading.far, to)
  (share_a_chain(other, link) and is_changing) or (share_a_mast(other, link) and overlaps)
}

spec fn was_read(ends: Ends, reading: Reading) -> Bool {
  any Ends.read_patiently(asked) returned answer { identical(asked, ends) and answer == reading }
}

// Each link of the chain and each neighbor has been asked, and wasn't in the way.
spec fn is_cleared(config: Config, link: Link, to: Channel, allows_silence: Bool) -> Bool {
  every other in config.links {
    if share_a_chain(other, link) or share_a_mast(other, link) {
      any Ends.read_patiently(ends) returned reading {
        identical(ends, config.radios[other.id])
          and not is_in_the_way(other, reading, link, to)
          and (allows_silence or (reading.near is not none and reading.far is not none))
      }
    }
  }
}

spec fn last_words_allow(config: Config, link: Link, to: Channel) -> Bool {
  every other in config.links {
    other.id == link.id
      or any Ends.last_words(ends) returned reading {
        identical(ends, config.radios[other.id]) and not is_in_the_way(other, reading, link, to)
      }
  }
}

spec fn is_cut_off_by_scan(other: Link, scanned: Link) -> Bool {
  other.id == scanned.id or other.upstream.has(scanned.id)
}

pub spec fn answers_allow_scan(config: Config, link: Link) -> Bool {
  every other in config.links {
    if is_cut_off_by_scan(other, link) {
      any Ends.read_patiently(ends) returned reading {
        identical(ends, config.radios[other.id]) and not shows_a_change(reading)
      }
    }
  }
}

pub spec fn last_words_allow_scan(config: Config, link: Link) -> Bool {
  every other in config.links {
    if is_cut_off_by_scan(other, link) {
      any Ends.last_words(ends) returned reading {
        identical(ends, config.radios[other.id]) and not shows_a_change(reading)
      }
    }
  }
}

// The objection names a link that the scan may cut off, and one of whose radios told of a change.
pub spec fn holds_up_scan(config: Config, link: Link, found: Objection) -> Bool {
  found is :changing(name) and any other in config.links {
    other.name == name
      and is_cut_off_by_scan(other, link)
      and has_told_of_change(config.radios[other.id])
  }
}

spec fn has_told_of_change(ends: Ends) -> Bool {
  (any Ends.read_patiently(asked) returned reading {
    identical(asked, ends) and shows_a_change(reading)
  })
    or any Ends.last_words(asked) returned reading {
      identical(asked, ends) and shows_a_change(reading)
    }
}

// A radio may be silent because it's in the middle of a change. So it's taken to be dark only if
// it hadn't said so, and stays silent for as long as one of the keeper's own reversals takes.
pub fn before_move(config: Config, link: Link, to: Channel) -> Objection? {
  claim if result is none {
    is_cleared(config, link, to, allows_silence: false)
      or (wait_out_reversals returned true and after wait_out_reversals returned _ {
        is_cleared(config, link, to, allows_silence: true)
      })
  }

  // Neither silence nor a slow round of questions hides what a radio has said.
  claim if result is none {
    last_words_allow(config, link, to)
      and after Radio.status returned _ { last_words_allow(config, link, to) }
  }

  asked_at = Clock.monotonic()
  first = ask_around_politely(config, link) else return :stopping
  if objection(link, to, first) is some(found) { return found }
  if recalled_objection(config, link, to) is some(found) { return found }
  if first.all(answer => answer.reading.is_complete()) { return none }

  if not wait_out_reversals(config) { return :stopping }
  second = ask_around_politely(config, link) else return :stopping
  for Answer { link: other, reading } in second {
    if config.radios[other.id].fell_silent(reading, since: asked_at) {
      return :fell_silent(other.name)
    }
  }

  objection(link, to, second) else recalled_objection(config, link, to)
}

fn recalled_objection(config: Config, link: Link, to: Channel) -> Objection? {
  claim if result is none { last_words_allow(config, link, to) }

  for other in config.links {
    if other.id == link.id { continue }
    answer = Answer { link: other, reading: config.radios[other.id].last_words() }
    if objection(link, to, [answer]) is some(found) { return found }
  }

  none
}

// Returns false if the task is canceled first.
fn wait_out_reversals(config: Config) -> Bool {
  tasks.sleep(config.policy.surely_reversed_after()) is :woke
}

// Silence holds up no rescue, since everything beyond a stranded mast is silent. Nor does what a
// radio said earlier, which it may be unable to take back until the rescue is done.
pub fn before_rescue(config: Config, link: Link, to: Channel) -> Objection? {
  claim if result is none { is_cleared(config, link, to, allows_silence: true) }

  objection(link, to, ask_around(config, link))
}

// Silence is no objection here, so the caller also has to heed `recalled_change`.
pub fn before_scan(config: Config, link: Link) -> Objection? {
  claim if result is none { answers_allow_scan(config, link) }
  claim if result is some(found) { holds_up_scan(config, link, found) }

  answers = ask(config, config.links.filter(other => other.depends_on(link)))
  changing = try answers.first_where(answer => answer.reading.is_changing())
  :changing(changing.link.name)
}

// A change that a scan of this link could cut off, going by the radios' last words.
pub fn recalled_change(config: Config, link: Link) -> Objection? {
  claim if result is none { last_words_allow_scan(config, link) }
  claim if result is some(found) { holds_up_scan(config, link, found) }

  for other in config.links {
    if other.depends_on(link) and config.radios[other.id].last_words().is_changing() {
      return :changing(other.name)
    }
  }

  none
}

// A change that would hold up any move of this link, going by the radios' last words.
pub fn recalled_change_on_chain(config: Config, link: Link) -> Objection? {
  changing = try config.links.first_where(
    other => other.shares_chain_with(link) and config.radios[other.id].last_words().is_changing()
  )
  :changing(changing.name)
}

data Answer { link: Link, reading: Reading }

// If many branches asked at once, their calls would crowd out those of the moves under way.
pub shared port Sweeps = semaphore.Semaphore

pub const max_sweeps = 2

// Returns none if the task is canceled while it waits.
fn ask_around_politely(config: Config, link: Link) -> List<Answer>? {
  semaphore.with_permit(Sweeps, () => ask_around(config, link)) catch _ { none }
}

fn ask_around(config: Config, link: Link) -> List<Answer> {
  claim every other in config.links {
    if share_a_chain(other, link) or share_a_mast(other, link) {
      any answer in result {
        answer.link == other and was_read(config.radios[other.id], answer.reading)
      }
    }
  }

  around = config.links.filter(
    other => other.id != link.id and (other.shares_chain_with(link) or other.is_neighbor_of(link))
  )
  ask(config, around)
}

fn ask(config: Config, links: [Link]) -> List<Answer> {
  claim result.size == links.size
  claim every i, link in links {
    result[i].link == link and was_read(config.radios[link.id], result[i].reading)
  }

  answers = tasks.map(links, max_tasks: radio.max_links_asked_at_once, link => {
    Answer { link, reading: config.radios[link.id].read_patiently() }
  })

  answers
}

fn objection(link: Link, to: Channel, answers: [Answer]) -> Objection? {
  claim if result is none {
    not answers.any(answer => is_in_the_way(answer.link, answer.reading, link, to))
  }

  claim if result is not none {
    answers.any(
      answer => answer.link.id == link.id or is_in_the_way(answer.link, answer.reading, link, to)
    )
  }

  for Answer { link: other, reading } in answers {
    if other.shares_chain_with(link) and reading.is_changing() { return :changing(other.name) }
    if other.is_neighbor_of(link) and reading.overlaps(to) { return :overlapping(other.name) }
  }

  none
}
