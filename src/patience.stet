// How many timers a replica waits before it turns to the next leader.

// The wait for a silent leader, and for the first attempt at a handover.
pub const first_wait = 10

// The wait for each attempt, until a handover succeeds. It only grows when it's shown to have been
// too short. If every failure made it grow, a row of stopped leaders would take ages to pass over.
pub type Patience {
  pub readonly timers: Size = first_wait,
  // How long the last failed attempt ran, whether this replica gave up on it or another did.
  last_attempt: Size = 0,
}

pub fn Patience.new() -> Patience { Patience {} }

pub fn Patience.note_failure(edit self, timers_waited: Size) { @last_attempt = timers_waited }

// Call this on hearing from the leader of an attempt that the replica has already left.
pub fn Patience.note_late_leader(edit self) { @timers = max(@timers, 2 * @last_attempt) }
