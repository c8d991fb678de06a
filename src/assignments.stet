// Which channels each link holds. This is the one place that gives a link a new channel.
import ./channel { Channel }
import ./network { Link, LinkId }

// A move can end either way, so a moving link holds both channels until its outcome is recorded.
pub type Assignment = unknown | on(Channel) | moving(from: Channel, to: Channel)

// A link that has never answered could be on any channel.
pub fn Assignment.blocks(self, channel: Channel) -> Bool {
  match self {
    :unknown => true
    :on(current) => current.overlaps(channel)
    :moving(from, to) => from.overlaps(channel) or to.overlaps(channel)
  }
}

// `links` and `held` are both indexed by LinkId.
pub type Assignments { pub readonly links: Frozen<List<Link>>, pub readonly held: List<Assignment> }
  claim @held.size == @links.size
  // Someone else may set overlapping channels, but the keeper never does. `observe` and `resume`
  // only report what radios and records say.
  claim every method except [observe, resume] { adds_no_overlap(old self, self) }

spec fn overlap(a: Assignment, b: Assignment) -> Bool {
  match (a, b) {
    (:unknown, _) | (_, :unknown) => true
    (:on(x), :on(y)) => x.overlaps(y)
    (:on(x), :moving(y, z)) | (:moving(y, z), :on(x)) => x.overlaps(y) or x.overlaps(z)
    (:moving(w, x), :moving(y, z)) =>
      w.overlaps(y) or w.overlaps(z) or x.overlaps(y) or x.overlaps(z)
  }
}

pub spec fn share_a_mast(a: Link, b: Link) -> Bool {
  a.id != b.id
    and (a.near_mast == b.near_mast
      or a.near_mast == b.far_mast
      or a.far_mast == b.near_mast
      or a.far_mast == b.far_mast)
}

spec fn adds_no_overlap(was: Assignments, now: Assignments) -> Bool {
  identical(was.links, now.links) and every a in 0..now.links.size {
    every b in 0..now.links.size {
      if share_a_mast(now.links[a], now.links[b]) and overlap(now.held[a], now.held[b]) {
        overlap(was.held[a], was.held[b])
      }
    }
  }
}

pub fn Assignments.new(take links: List<Link>) -> Assignments {
  held = List.filled(links.size, Assignment.unknown)
  Assignments { links: Frozen.of(links), held }
}

// Takes a radio's word for the channel that its link is on.
pub fn Assignments.observe(edit self, link: LinkId, channel: Channel) {
  require @held[link] is not :moving(_, _)

  @held[link] = :on(channel)
}

// Takes up a move that an earlier run left open.
pub fn Assignments.resume(edit self, link: LinkId, from: Channel, to: Channel) {
  @held[link] = :moving(from, to)
}

pub fn Assignments.can_reserve(self, link: LinkId, from: Channel, to: Channel) -> Bool {
  if @held[link] != :on(from) { return false }
  for other, assignment in @held {
    if @links[other].is_neighbor_of(@links[link]) and assignment.blocks(to) { return false }
  }

  true
}

// Gives the link `to` as well as `from`, unless it has left `from` or a neighbor is in the way.
pub fn Assignments.reserve(edit self, link: LinkId, from: Channel, to: Channel) -> Bool {
  require link < @held.size
  claim result
    == ((old @held)[link] == :on(from) and every other in 0..@links.size {
      not (share_a_mast(@links[link], @links[other]) and overlap((old @held)[other], :on(to)))
    })

  claim @held[link] == if result { :moving(from, to) } else { (old @held)[link] }

  if not @can_reserve(link, from, to) { return false }
  @held[link] = :moving(from, to)
  true
}

// Ends the link's move, and frees the channel that it didn't end up on.
pub fn Assignments.finish(edit self, link: LinkId, was_kept: Bool) {
  :moving(from, to) = @held[link] else panic("only a link that is moving can finish")
  @held[link] = :on(if was_kept { to } else { from })
}
