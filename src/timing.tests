// How long things take on the simulated radios, at the default policy. These aren't worked out from
// Policy, so that a slip there fails the tests. A change of timing has to be made here too.

pub const poll_interval = 30s
pub const reversal_time = 120s

// From a start, or the end of its wait for an interrupted move, to the first link's first try.
pub const first_try_after = poll_interval * 3

// From arming a reversal until the keeper counts it as run out.
pub const reversal_waited_out = 150s

const call_timeout = 5s

// A silent radio is asked three times.
pub const silent_questions = call_timeout * 3

// A far end that retunes answers neither that order nor the question after it. The first reading
// comes 2 s after the near end has followed, and the test lasts 30 s from then.
pub const move_takes = call_timeout * 2 + 2s + 30s

// What a scene allows for a move, with a little to spare.
pub const move_limit = move_takes + 10s
