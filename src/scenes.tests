// Helpers for the tests that run the whole program.
import server/scenarios { Peers }
import ./field { FakeLink }
import ./main

pub fn with_keeper(
  links: Map<Text, FakeLink> = field.valley_links(),
  policy: Str = `{"poor_polls":2}`,
  scene: fn(),
) {
  description = field.describe(links, policy)
  scenarios.run(main.main, autostart: false, files: [("network.json", description)], scene)
}
