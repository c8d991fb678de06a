import random
import ./assignments { Assignments }
import ./samples { at, band, clinic, hill, market, school, tree, valley_links }

const quiet = [-90, -90, -90, -90, -90]

// A link whose ends hear the same.
fn alike(snr: Decibels, noise: Noise, avoided: [Channel] = []) -> Outlook {
  Outlook { near: Hearing { snr, noise }, far: Hearing { snr, noise }, avoided }
}

// Plans with no neighbor left to scan.
fn steps_for(
  link: LinkId,
  all: Assignments,
  outlooks: Map<LinkId, Outlook>,
  reason: Reason = :poor,
) -> List<Step>? {
  scannable = Map<LinkId, List<Channel>>()
  situation = Situation {
    links: all.links,
    held: all.held,
    outlooks,
    scannable,
    closed: [],
    policy: Policy {},
  }

  match try situation.plan(link, reason) {
    :steps(steps) => steps
    :scan_first(_) => panic("there's nobody to scan")
  }
}

// The links are on 5180, 5200, 5220 and 5180, and every signal arrives at -60 dBm. A scan has the
// noise on 5180, 5200, 5220, 5240 and 5260.
fn plan_for_hill(
  hill_scan: [Int; 5],
  market_scan: [Int; 5] = quiet,
  avoided: [Channel] = [],
) -> List<(Int, Int)>? {
  var all = Assignments(valley_links()), outlooks = Map<LinkId, Outlook>()
  for (link, mhz, scan) in [
    (hill, 5180, hill_scan),
    (market, 5200, market_scan),
    (school, 5220, quiet),
    (clinic, 5180, quiet),
  ] {
    var noise = Map<Channel, Decibels>()
    for i, channel in band { noise[channel] = scan[i] }
    all.observe(link, at(mhz))
    outlooks[link] = alike(-60 - noise[at(mhz)], noise, avoided)
  }

  steps = try steps_for(hill, all, outlooks)
  steps.map(step => (step.link, step.to.mhz))
}

test "a free channel that cures the link beats a quieter one that is taken" {
  expect plan_for_hill([-65, -99, -99, -80, -85]) == [(hill, 5260)]
}

test "a neighbor shifts first if the free channels would leave the link poor" {
  expect plan_for_hill([-65, -90, -65, -72, -65], [-90, -90, -90, -80, -85])
    == [(market, 5260), (hill, 5200)]
}

test "a neighbor isn't made poor, so the link takes what help there is" {
  expect plan_for_hill([-65, -90, -65, -72, -65], [-90, -90, -90, -74, -74]) == [(hill, 5240)]
}

test "a small gain isn't worth a move" {
  expect plan_for_hill([-72, -77, -77, -77, -77]) is none
  expect plan_for_hill([-72, -77, -77, -77, -78]) == [(hill, 5260)]
}

test "a tie goes to the channel that's listed first, unless that one has failed" {
  expect plan_for_hill([-65, -65, -65, -90, -90]) == [(hill, 5240)]
  expect plan_for_hill([-65, -65, -65, -90, -90], avoided: [at(5240)]) == [(hill, 5260)]
}

test "a link that was set on top of its neighbor moves away, though its scan is quiet" {
  var all = Assignments(valley_links())
  for link, mhz in [5180, 5180, 5220, 5240] { all.observe(link, at(mhz)) }
  outlook = alike(5, Map.of(band, channel => (channel, -90)))
  expect steps_for(hill, all, Map.of_pairs([(hill, outlook)]))
    == [Step { link: hill, from: at(5180), to: at(5200) }]
}

test "two neighbors make room for a wide link, and the choosier one goes first" {
  (old_wide, new_wide) = (Channel { mhz: 5500, width: 40 }, Channel { mhz: 5210, width: 40 })
  var links = valley_links()
  links[hill].channels = [new_wide]
  links[market].channels = [at(5240), at(5260)]
  links[school].channels = [at(5240)]
  var all = Assignments(links)
  for link, channel in [old_wide, at(5200), at(5220), at(5180)] { all.observe(link, channel) }

  jammed = alike(5, Map.of_pairs([(old_wide, -65), (new_wide, -90)]))
  good = alike(30, Map.of(band, channel => (channel, -90)))
  outlooks = Map.of_pairs([(hill, jammed), (market, good), (school, good)])
  expect steps_for(hill, all, outlooks) == [
    Step { link: school, from: at(5220), to: at(5240) },
    Step { link: market, from: at(5200), to: at(5260) },
    Step { link: hill, from: old_wide, to: new_wide },
  ]
}

test "in crowded networks of mixed widths, each step of a plan is free when its time comes" {
  var rng = random.new(1), longest = 0
  for _ in 0..3000 {
    var unplaced = tree(List.filled_by(6, _ => u8(rng.below(256))))
    for edit given in unplaced {
      width = 10 << rng.below(3)
      given.channels = List.filled_by(12, i => Channel { mhz: 5180 + 10 * i, width })
    }

    var all = Assignments(network.build("m0", unplaced)), outlooks = Map<LinkId, Outlook>()
    for link, given in unplaced {
      all.observe(link, given.channels[rng.below(12)])
      outlooks[link] =
        alike(rng.below(25), Map.of(given.channels, channel => (channel, -95 + rng.below(30))))
    }

    poor = rng.below(6)
    steps = steps_for(poor, all, outlooks) else continue
    longest = max(longest, steps.size)
    expect steps.last()?.link == poor
    for step in steps {
      expect all.reserve(step.link, step.from, step.to)
      all.finish(step.link, true)
    }
  }

  expect longest >= 3
}

test "after busy hours a link takes the quietest free, good channel, and shifts nobody" {
  var all = Assignments(valley_links()), noise = Map<Channel, Decibels>()
  for link, mhz in [5180, 5200, 5220, 5180] { all.observe(link, at(mhz)) }
  (on_5240, on_5260, avoided, mhz) = each(
    (-80, -85, 5500, 5260),
    (-80, -80, 5500, 5240),
    (-85, -75, 5240, 5260),
    (-85, -74, 5240, 0),
  )
  for i, dbm in [-90, -99, -99, on_5240, on_5260] { noise[band[i]] = dbm }
  var outlooks = Map.of(valley_links(), link => (link.id, alike(30, noise)))
  outlooks[hill].avoided = [at(avoided)]
  steps = steps_for(hill, all, outlooks, :after_busy_hours) else []
  expect steps.map(step => (step.link, step.to.mhz)) == if mhz == 0 { [] } else { [(hill, mhz)] }
}
