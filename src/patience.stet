// When a replica gives up on its leader, or on an attempt to replace it, and turns to the next.
//
// There are no heartbeats. A follower only waits for its leader while it has a gap, or has doubts
// because an order was resent or has lapsed. Any message from the leader ends that wait.
import ./group { View }
import ./messages { Message }
import ./role { Role }
import ./sequencer { Packet }

// In timers. This is the wait for a silent leader, and for the first attempt at a handover.
const first_wait = 10

pub type Decision = carry_on | probe | give_up

pub type Patience {
  timers_waited: Size = 0,
  timers_since_adoption: Size = 0,
  // The wait for each attempt, until a handover succeeds. It only grows when it's shown to have
  // been too short. If every failure made it grow, a row of stopped leaders would take ages to pass
  // over.
  attempt_wait: Size = first_wait,
  // How long the last failed attempt ran, whether this replica gave up on it or another did.
  last_attempt: Size = 0,
  // An order was resent or lapsed since the leader was last heard. Only a follower acts on this.
  pub readonly has_doubts: Bool = false,
  // How many lapses the switch has told of, in any view and role.
  pub readonly lapses_heard: Size = 0,
  // How many a leader has said that it outlasted. A slow message that left before a lapse doesn't
  // show that its sender is still running, so the doubts come back until this has caught up.
  pub readonly lapses_outlasted: Size = 0,
}

pub fn Patience.new() -> Patience { Patience {} }

pub fn Patience.note_packet(edit self, packet: Packet) {
  match packet {
    :stamped(_, request) => if request.is_resend { @has_doubts = true }
    :beacon(_, lapses) => @lapses_heard = max(@lapses_heard, lapses)
  }
}

// The message is from the replica's present view, in which only the leader writes to a follower.
pub fn Patience.note_message(edit self, message: Message, role: Role) {
  @lapses_outlasted = max(@lapses_outlasted, message.lapses_outlasted)
  if role is :following(_) { (@timers_waited, @has_doubts) = (0, false) }
}

// Call this on hearing from the leader of an attempt that the replica has already left.
pub fn Patience.note_late_leader(edit self) {
  @attempt_wait = max(@attempt_wait, 2 * @last_attempt)
}

// Call this before passing on the packets that were held for the new view.
pub fn Patience.note_adoption(edit self) {
  (@timers_waited, @timers_since_adoption, @has_doubts) = (0, 0, false)
}

pub fn Patience.on_timer(edit self, role: Role) -> Decision {
  @timers_since_adoption += 1
  match role {
    :leading(_) => :carry_on
    :following(follower) => {
      @timers_waited = if @has_doubts or not follower.is_idle() { @timers_waited + 1 } else { 0 }
      if @timers_waited > first_wait { return :give_up }
      if @has_doubts { return :probe }

      // A lapse's probe waits for the next timer, since mending a gap often makes it needless.
      @has_doubts = @lapses_heard > @lapses_outlasted
      :carry_on
    }
    :changing(_) => {
      @timers_waited += 1
      if @timers_waited > @attempt_wait { :give_up } else { :carry_on }
    }
  }
}

// Call this as the replica leaves its role for a later view, whoever gave up on the present one.
pub fn Patience.note_departure(edit self, role: Role, next: View) {
  if @begins_handover(role, next) {
    (@attempt_wait, @last_attempt) = (first_wait, 0)
  } else {
    @last_attempt = @timers_waited
  }

  @timers_waited = 0
}

// Whether the last handover is over, so that moving to this view begins another. A leader knows
// when a majority has joined, but a follower is never told. If it's called away soon after it
// joined, with no restart and no silence from the leader, some replica has given up on that
// attempt.
fn Patience.begins_handover(self, role: Role, next: View) -> Bool {
  match role {
    :leading(leader) => leader.members.is_majority()
    :following(follower) => @timers_since_adoption > @attempt_wait
      or next.session > follower.log.view.session
      or @timers_waited > first_wait
    :changing(_) => false
  }
}
