// Networks and channels that the tests share.
import ./channel { Channel, Megahertz }
import ./network { Link, LinkId, UnplacedLink }

pub fn at(mhz: Megahertz) -> Channel { Channel { mhz, width: 20 } }

pub const band: List<Channel> = [at(5180), at(5200), at(5220), at(5240), at(5260)]

// Each link is named after the mast that it leads to.
pub fn unplaced(near_mast: Str, far_mast: Str) -> UnplacedLink {
  UnplacedLink { name: far_mast, near_mast, far_mast, channels: band }
}

//     town ── hill ─┬─ market ── clinic
//                   └─ school
pub const valley: List<UnplacedLink> = [
  unplaced("town", "hill"),
  unplaced("hill", "market"),
  unplaced("hill", "school"),
  unplaced("market", "clinic"),
]

pub const hill: LinkId = 0
pub const market: LinkId = 1
pub const school: LinkId = 2
pub const clinic: LinkId = 3

pub fn valley_links() -> List<Link> { network.build("town", valley) }

// Makes a tree of any shape from generated numbers. Its root is m0.
pub fn tree(parents: [u8]) -> List<UnplacedLink> {
  List.filled_by(parents.size, i => unplaced("m{Int(parents[i]) % (i + 1)}", "m{i + 1}"))
}
