// Scans beside a technician's change, on the simulated radios.
import server/scenarios { Peers, start_command, wait }
import ./field { FakeLink, Field, link_on }
import ./scenes { with_keeper }

//     town ─┬─ trunk ── market ── clinic
//           └─ school
fn two_branches() -> Map<Text, FakeLink> {
  Map.of_pairs([
    ("trunk", link_on("town", 5180)),
    ("market", link_on("trunk", 5200)),
    ("clinic", link_on("market", 5180)),
    ("school", link_on("town", 5220)),
  ])
}

with scenarios, Peers = Field { links: two_branches() }

test "a routine scan doesn't cut off a technician's confirmation" {
  with_keeper(two_branches(), `{"scan_seconds":290}`, () => {
    keeper = start_command("run")
    wait(280s)
    Peers.drop_in_scans("trunk", 40s)
    for is_far in [true, false] {
      Peers.arm_by_hand("clinic", 2m, is_far)
      Peers.links["clinic"].end(is_far).mhz = 5240
    }

    wait(40s)
    expect keeper.stderr().contains("link clinic: changing")
    Peers.confirm_by_hand("clinic", is_far: true)
    wait(20s)  // The trunk's scan falls due.
    Peers.confirm_by_hand("clinic", is_far: false)
    wait(3m)
    expect Peers.channel_of("clinic") == 5240
  })
}
