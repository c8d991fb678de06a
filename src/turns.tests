import sim
import ./samples { clinic, hill, market, school, tree, valley_links }

with Turns = Line()

// Asks for each link's turn, a second apart, and holds it for a minute. Returns the minute in which
// each one started.
fn starting_minutes(ids: [Int]) -> List<Int> {
  sim.set_max_delay(0ms)
  links = valley_links()
  start = Clock.monotonic()
  tasks.map_index(ids.size, i => {
    _ = tasks.sleep(1s * i)
    _turn = wait_for(links[ids[i]]) else panic("nothing cancels it")
    waited = Clock.monotonic() - start
    _ = tasks.sleep(1m)
    waited.seconds() / 60
  })
}

test "branches work together, and a chain takes turns" {
  expect starting_minutes([clinic, school]) == [0, 0]
  expect starting_minutes([clinic, hill]) == [0, 1]
  expect starting_minutes([hill, clinic]) == [0, 1]
  expect starting_minutes([market, market]) == [0, 1]
}

test "a branch doesn't pass its trunk" {
  expect starting_minutes([market, hill, school]) == [0, 1, 2]
}

test "a link that gives up waiting holds nobody up" {
  links = valley_links()
  _turn = wait_for(links[market])
  expect tasks.limit_waits(1s, () => wait_for(links[hill])) is none
  expect wait_for(links[school]) is not none
}

test "a turn may interrupt just its own link and those beyond it" {
  links = valley_links()
  _turn = wait_for(links[market])
  expect links.filter(link => Turns.may_interrupt(link)).map(link => link.id) == [market, clinic]
}

test "in any tree every link gets a turn, and never with a link beyond it" (parents: [u8; 8]) {
  links = network.build("m0", tree(parents))
  held = simulate(only: [], () => tasks.map(links, link => {
    _turn = wait_for(link) else panic("nothing cancels it")
    start = Clock.monotonic()
    _ = tasks.sleep(1s)
    (start, Clock.monotonic())
  }))

  for link in links {
    for nearer in link.upstream {
      expect held[link.id].1 <= held[nearer].0 or held[nearer].1 <= held[link.id].0
    }
  }
}
