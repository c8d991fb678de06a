import random
import ./samples { clinic, hill, market, school, unplaced, tree, valley_links }

test "neighbors share a mast, and a chain is one way out from the keeper" {
  links = valley_links()
  neighbors = links.filter(link => link.is_neighbor_of(links[school]))
  expect neighbors.map(link => link.id) == [hill, market]

  chain = links.filter(link => link.shares_chain_with(links[market]))
  expect chain.map(link => link.id) == [hill, market, clinic]
}

test "a network that isn't a tree is refused" {
  first = unplaced("a", "b")
  namesake = UnplacedLink { ..unplaced("b", "c"), name: "b" }
  expect build("a", [first, namesake]) fails :repeated_name("b")
  expect build("a", [first, UnplacedLink { ..first, name: "x" }]) fails :second_way_in("x")
  expect build("a", [unplaced("a", "b"), unplaced("b", "a")]) fails :second_way_in("a")
  expect build("a", [unplaced("b", "c")]) fails :cut_off("c")
  expect build("a", [unplaced("b", "b")]) fails :cut_off("b")
  expect build("a", [unplaced("b", "c"), unplaced("c", "b")]) fails :cut_off("c")
}

fn masts_reached_without(links: [Link], broken: LinkId) -> Set<Text> {
  var reached = Set<Text>()
  reached.add("m0")
  for _ in links {
    for link in links {
      if link.id != broken and reached.has(link.near_mast) { reached.add(link.far_mast) }
    }
  }

  reached
}

type Parents = List<u8> where it.size <= 12

test "a link is beyond another just if breaking that one cuts it off" (parents: Parents, seed: u8) {
  var shuffled = tree(parents), rng = random.new(seed)
  rng.shuffle(edit shuffled)
  links = build("m0", shuffled)
  for broken in links {
    reached = masts_reached_without(links, broken.id)
    for link in links {
      expect link.is_beyond(broken) == not reached.has(link.near_mast)
    }
  }
}
