// Why a move is made.

// Why a link wants to move.
pub type Reason =
  | poor              // it stays poor
  | after_busy_hours  // it did while it was busy, and no longer does
  | closed_channel    // it's on one, whatever its signal

// A link moves for a reason of its own, or is shifted to make room for a poor neighbor. The keeper
// knows that neighbor as a Link, but a record has only its name.
pub type Purpose<Neighbor> = own(Reason) | shift(for_link: Neighbor)
