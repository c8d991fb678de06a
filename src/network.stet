// The shape of the network: a tree of masts, joined by links, with the keeper at its root.
import ./channel { Channel }

// A link's position in the network's list of links.
pub type LinkId = Size

// A link as the operator describes it. `near_mast` is the one on the keeper's side, and `channels`
// are those that the link may be moved to.
pub data Span { name: Text, near_mast: Text, far_mast: Text, channels: List<Channel> }

// A link and its place in the tree.
pub data Link {
  id: LinkId,
  name: Text,
  near_mast: Text,
  far_mast: Text,
  channels: List<Channel>,
  upstream: List<LinkId>,  // the links that lead from the keeper to `near_mast`
}

pub fn Link.stands_on(self, mast: Str) -> Bool { @near_mast == mast or @far_mast == mast }

pub fn Link.is_neighbor_of(self, other: Link) -> Bool {
  @id != other.id and (@stands_on(other.near_mast) or @stands_on(other.far_mast))
}

pub fn Link.is_beyond(self, other: Link) -> Bool { @upstream.has(other.id) }

// Whether interrupting one of the two links would cut the keeper off from a radio of the other.
pub fn Link.shares_chain_with(self, other: Link) -> Bool {
  @id == other.id or @is_beyond(other) or other.is_beyond(self)
}

pub type NotATree = repeated_name(link: Text) | second_way_in(link: Text) | cut_off(link: Text)

pub NotATree is Shown {
  fn text(self) -> LogLine {
    match self {
      :repeated_name(link) => "two links are named {link}"
      :second_way_in(link) => "link {link} leads to a mast that is reached another way"
      :cut_off(link) => "no chain of links leads from the home mast to link {link}"
    }
  }
}

// Places each span in the tree whose root is the mast `home`. The spans may come in any order.
pub fn build(home: Str, spans: [Span]) -> List<Link> {
  var names = Set<Text>(), way_in = Map<Text, LinkId>()
  for id, span in spans {
    if not names.add(span.name) { fail NotATree.repeated_name(span.name) }
    if span.far_mast == home or way_in.has(span.far_mast) { fail NotATree.second_way_in(span.name) }
    way_in[span.far_mast] = id
  }

  var links = List<Link>()
  for id, span in spans {
    Span { name, near_mast, far_mast, channels } = span
    upstream = route(home, near_mast, spans, way_in) else fail NotATree.cut_off(name)
    links.push(Link { id, name, near_mast, far_mast, channels, upstream })
  }

  links
}

fn route(home: Str, mast: Str, spans: [Span], way_in: Map<Text, LinkId>) -> List<LinkId>? {
  var hops = List<LinkId>(), at: Str = mast
  while at != home {
    if hops.size == spans.size { return none }  // The links go round in a ring.
    hop = try way_in.get(at)
    hops.push(hop)
    at = spans[hop].near_mast
  }

  hops.reversed()
}
