import random
import ./samples { clinic, hill, market, school, span, tree, valley_links }

test "neighbors share a mast, and a chain is one way out from the keeper" {
  links = valley_links()
  neighbors = links.filter(link => link.is_neighbor_of(links[school]))
  expect neighbors.map(link => link.id) == [hill, market]

  chain = links.filter(link => link.shares_chain_with(links[market]))
  expect chain.map(link => link.id) == [hill, market, clinic]
}

test "a network that isn't a tree is refused" {
  expect build("a", [span("a", "b"), Span { ..span("b", "c"), name: "b" }]) fails :repeated_name(
    "b"
  )
  expect build("a", [span("a", "b"), Span { ..span("a", "b"), name: "x" }]) fails :second_way_in(
    "x"
  )
  expect build("a", [span("a", "b"), span("b", "a")]) fails :second_way_in("a")
  expect build("a", [span("b", "c")]) fails :cut_off("c")
  expect build("a", [span("b", "b")]) fails :cut_off("b")
  expect build("a", [span("b", "c"), span("c", "b")]) fails :cut_off("c")
}

fn masts_reached_without(links: [Link], broken: LinkId) -> Set<Text> {
  var reached = Set<Text>()
  reached.add("m0")
  for _ in links {
    for link in links {
      if link.id != broken and reached.has(link.near_mast) { reached.add(link.far_mast) }
    }
  }

  reached
}

type Parents = List<u8> where it.size <= 12

test "a link is beyond another just if breaking that one cuts it off" (parents: Parents, seed: u8) {
  var spans = tree(parents), rng = random.new(seed)
  rng.shuffle(edit spans)
  links = build("m0", spans)
  for broken in links {
    reached = masts_reached_without(links, broken.id)
    for link in links {
      expect link.is_beyond(broken) == not reached.has(link.near_mast)
    }
  }
}
