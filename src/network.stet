// The shape of the network: a tree of masts, joined by links, with the keeper at its root.
import ./channel { Channel }

// A link's position in the network's list of links.
pub type LinkId = Size

// A link as the operator describes it. `near_mast` is the one on the keeper's side, and `channels`
// are those that the link may be moved to.
pub data UnplacedLink { name: Text, near_mast: Text, far_mast: Text, channels: List<Channel> }

// A link and its place in the tree.
pub data Link {
  id: LinkId,
  name: Text,
  near_mast: Text,
  far_mast: Text,
  channels: List<Channel>,
  upstream: List<LinkId>,  // the links that lead from the keeper to `near_mast`
}

pub fn Link.stands_on(self, mast: Str) -> Bool { @near_mast == mast or @far_mast == mast }

pub fn Link.is_neighbor_of(self, other: Link) -> Bool {
  @id != other.id and (@stands_on(other.near_mast) or @stands_on(other.far_mast))
}

pub fn Link.is_beyond(self, other: Link) -> Bool { @upstream.has(other.id) }

// Whether interrupting `other` would cut the keeper off from a radio of this link.
pub fn Link.depends_on(self, other: Link) -> Bool { @id == other.id or @is_beyond(other) }

// Whether interrupting one of the two links would cut the keeper off from a radio of the other.
pub fn Link.shares_chain_with(self, other: Link) -> Bool {
  @id == other.id or @is_beyond(other) or other.is_beyond(self)
}

pub type NotATree = repeated_name(link: Text) | second_way_in(link: Text) | cut_off(link: Text)

pub NotATree is Shown {
  fn text(self) -> LogLine {
    match self {
      :repeated_name(link) => "two links are named {link}"
      :second_way_in(link) => "link {link} leads to a mast that is reached another way"
      :cut_off(link) => "no chain of links leads from the home mast to link {link}"
    }
  }
}

// Each link's id is its position, and its `upstream` goes on from that of the link before it.
pub spec fn are_placed(links: [Link]) -> Bool {
  every id, link in links {
    link.id == id and every nearer in links {
      if nearer.far_mast == link.near_mast { link.upstream == nearer.upstream + [nearer.id] }
    }
  }
}

// Whatever can be reached by going outward from a link is known to be beyond it, however far.
pub proof fn nothing_beyond_is_missed(links: [Link], chain: [LinkId]) {
  require are_placed(links), chain.size >= 2, every id in chain { id < links.size }
  require every i in 1..chain.size { links[chain[i - 1]].far_mast == links[chain[i]].near_mast }
  claim links[chain[chain.size - 1]].upstream.has(links[chain[0]].id)

  if chain.size > 2 { nothing_beyond_is_missed(links, chain[..chain.size - 1]) }
}

// Places each link in the tree whose root is the mast `home`. They may come in any order.
pub fn build(home: Str, unplaced: [UnplacedLink]) -> List<Link> {
  claim if succeeds { result.size == unplaced.size and are_placed(result) }
  claim if succeeds {
    every id, link in result { is_link_for(link, id, home, unplaced) }
  }

  var names = Set<Text>(), way_in = Map<Text, LinkId>()
  for id, given in unplaced {
    invariant every i in 0..id {
      unplaced[i].far_mast != home and way_in.get(unplaced[i].far_mast) == i
    }

    if not names.add(given.name) { fail NotATree.repeated_name(given.name) }
    if given.far_mast == home or way_in.has(given.far_mast) {
      fail NotATree.second_way_in(given.name)
    }

    way_in[given.far_mast] = id
  }

  var links = List<Link>()
  for id, given in unplaced {
    UnplacedLink { name, near_mast, far_mast, channels } = given
    upstream = route(home, near_mast, unplaced, way_in) else fail NotATree.cut_off(name)
    links.push(Link { id, name, near_mast, far_mast, channels, upstream })
  }

  // With one way into each mast, any two routes to it are the same.
  prove has_one_way_in(home, unplaced)
  proof ways_agree(links, home, unplaced)
  links
}

fn route(
  home: Str,
  mast: Str,
  unplaced: [UnplacedLink],
  way_in: Map<Text, LinkId>,
) -> List<LinkId>? {
  proved require lists_ways_in(way_in, unplaced)
  claim if result is some(way) { leads(way, home, mast, unplaced) }

  var hops = List<LinkId>(), at: Str = mast
  while at != home {
    invariant leads(hops.reversed(), at, mast, unplaced)

    if hops.size == unplaced.size { return none }  // The links go round in a ring.
    hop = try way_in.get(at)
    hops.push(hop)
    at = unplaced[hop].near_mast
  }

  hops.reversed()
}

spec fn is_link_for(link: Link, id: Int, home: Str, unplaced: [UnplacedLink]) -> Bool {
  unplaced.get(id) is some(given)
    and link.id == id
    and link.near_mast == given.near_mast
    and link.far_mast == given.far_mast
    and leads(link.upstream, home, link.near_mast, unplaced)
}

// Whether `way` goes outward from one mast to the other, with no gap.
spec fn leads(way: [LinkId], from: Str, to: Str, unplaced: [UnplacedLink]) -> Bool {
  if way.is_empty() { return from == to }
  (every hop in way { hop < unplaced.size })
    and unplaced[way[0]].near_mast == from
    and unplaced[way[way.size - 1]].far_mast == to
    and every i in 1..way.size { unplaced[way[i - 1]].far_mast == unplaced[way[i]].near_mast }
}

spec fn lists_ways_in(way_in: Map<Text, LinkId>, unplaced: [UnplacedLink]) -> Bool {
  every mast, id in way_in { id < unplaced.size and unplaced[id].far_mast == mast }
}

spec fn has_one_way_in(home: Str, unplaced: [UnplacedLink]) -> Bool {
  every i, a in unplaced {
    a.far_mast != home and every j, b in unplaced { i == j or a.far_mast != b.far_mast }
  }
}

proof fn way_is_unique(a: [LinkId], b: [LinkId], home: Str, mast: Str, unplaced: [UnplacedLink]) {
  require has_one_way_in(home, unplaced),
    leads(a, home, mast, unplaced),
    leads(b, home, mast, unplaced)
  claim a == b

  if a.last() is some(hop) and not b.is_empty() {
    way_is_unique(a[..a.size - 1], b[..b.size - 1], home, unplaced[hop].near_mast, unplaced)
  }
}

proof fn ways_agree(links: [Link], home: Str, unplaced: [UnplacedLink]) {
  require has_one_way_in(home, unplaced),
    every id, link in links { is_link_for(link, id, home, unplaced) }
  claim are_placed(links)

  prove every link in links {
    every nearer in links {
      if nearer.far_mast == link.near_mast { link.upstream == nearer.upstream + [nearer.id] }
    }
  } by {
    way_is_unique(link.upstream, nearer.upstream + [nearer.id], home, link.near_mast, unplaced)
  }
}
