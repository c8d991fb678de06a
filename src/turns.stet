// Work on a link interrupts everything beyond it, so the links of one chain take turns. Separate
// branches work at the same time.
import tasks
import ./network { Link }

// The right to scan or change one link, until it's dropped.
pub unique type Turn { ticket: Int, pub readonly link: Link } cleanup Turns.leave(ticket)

// Returns none if the task is canceled first.
pub fn wait_for(link: Link) -> Turn? {
  claim if result is some(turn) {
    turn.link == link
      and Turns.join(link) returned turn.ticket
      and Turns.try_start(turn.ticket) returned true
  }

  turn = Turn { ticket: Turns.join(link), link }
  while not tasks.is_canceled() {
    if Turns.try_start(turn.ticket) { return turn }
    _ = someone_left.wait_until(() => Turns.may_start(turn.ticket))
  }

  none
}

pub shared port Turns = Line { join, may_start, try_start, may_interrupt, leave }

const someone_left = tasks.Notify.new()

data Place { ticket: Int, link: Link }

pub type Line { waiting: List<Place> = [], working: List<Place> = [], last_ticket: Int = 0 }
  // No link has two turns at once, or has one together with a link beyond it.
  claim every i, a in @working {
    every j, b in @working {
      i == j or (a.link.id != b.link.id and not a.link.upstream.has(b.link.id))
    }
  }
  claim every place in @waiting + @working { place.ticket <= @last_ticket }
  // A turn ends only when its holder leaves.
  claim every method except [leave] { (old self).working.is_prefix_of(@working) }

pub fn Line.new() -> Line { Line {} }

fn Line.join(edit self, link: Link) -> Int {
  claim @waiting == old @waiting + [Place { ticket: result, link }]
  claim every place in old @waiting + old @working { place.ticket != result }

  @last_ticket += 1
  @waiting.push(Place { ticket: @last_ticket, link })
  @last_ticket
}

// Nobody passes an earlier link of the same chain, or branches with much to do could hold up their
// trunk forever.
fn Line.may_start(self, ticket: Int) -> Bool {
  at = @waiting.find_where(place => place.ticket == ticket) else return false
  link = @waiting[at].link
  not @working.any(place => place.link.shares_chain_with(link))
    and not @waiting[..at].any(place => place.link.shares_chain_with(link))
}

fn Line.try_start(edit self, ticket: Int) -> Bool {
  claim if result {
    @working.any(place => place.ticket == ticket and (old @waiting).has(place))
  }

  if not @may_start(ticket) { return false }
  at = @waiting.find_where(place => place.ticket == ticket) else panic("may_start found it")
  @working.push(@waiting.remove(at))
  true
}

// Whether the link has its turn, or one that leads to it has.
fn Line.may_interrupt(self, link: Link) -> Bool {
  @working.any(place => link.depends_on(place.link))
}

fn Line.leave(edit self, ticket: Int) {
  claim every place in old @working { @working.has(place) == (place.ticket != ticket) }

  @waiting.retain(place => place.ticket != ticket)
  @working.retain(place => place.ticket != ticket)
  someone_left.wake_all()
}
