// One replica. It reacts to packets, messages and a timer, by the rules of its present role.
part transition

import ./follower { Follower }
import ./group { ReplicaId, Seat, View, Votes }
import ./handover { Handover }
import ./leader { Leader }
import ./log { Log, Slot, keeps_empties, only_fills_gaps }
import ./messages { Answer, Body, Message, Outbox }
import ./patience { Patience }
import ./role { Role }
import ./sequencer { Packet, Sending }

pub type Replica {
  pub readonly seat: Seat,
  pub readonly role: Role,
  patience: Patience = Patience(),
  pub readonly origin: ProofOnly<Origin> = proof_only(Origin { log: Log(), reports: [] }),
}
  claim match @role {
    :leading(leader) =>
      leader.seat == @seat and leader.log.view.leader(@seat.group_size) == @seat.id
    :following(follower) =>
      follower.seat == @seat and follower.log.view.leader(@seat.group_size) != @seat.id
    :changing(handover) => handover.seat == @seat
  }
  claim every method { @seat == old @seat }
  // A replica never goes back to a view that it has left.
  claim every method { @view() >= (old self).view() }
  // Nothing but a later view's log can replace a slot that it has recorded as empty.
  claim every method {
    @log().view > (old self).log().view or keeps_empties((old self).log().entries, @log().entries)
  }

// Every replica starts in the first view with the same empty log, so that needs no handover.
pub fn Replica.new(seat: Seat) -> Replica {
  claim result.is_undisturbed()

  log = Log()
  if log.view.leader(seat.group_size) == seat.id {
    Replica { seat, role: :leading(Leader(seat, log, Votes.everyone(seat.group_size))) }
  } else {
    Replica { seat, role: :following(Follower(seat, log)) }
  }
}

pub fn Replica.log(self) -> read Log {
  match @role {
    :leading(leader) => leader.log
    :following(follower) => follower.log
    :changing(handover) => handover.log
  }
}

pub fn Replica.view(self) -> View {
  if @role is :changing(handover) { handover.view } else { @log().view }
}

pub fn Replica.is_idle(self) -> Bool {
  match @role {
    :leading(leader) => leader.is_idle()
    :following(follower) => follower.is_idle() and not @patience.has_doubts
    :changing(_) => false
  }
}

// Every packet that it has, logged or not.
pub fn Replica.sendings(self) -> List<Sending> {
  var sendings = @log().sendings()
  :changing(handover) = @role else return sendings
  for packet in handover.held { sendings.append(packet.sendings()) }
  for report in handover.reports {
    if report is some(log) { sendings.append(log.sendings()) }
  }

  sendings
}

// An answer is from the replica's own log, in its own view. None is given during a handover.
pub spec fn Replica.stands_by(self, answer: Answer) -> Bool {
  match @role {
    :leading(leader) => leader.stands_by(answer)
    :following(follower) => follower.stands_by(answer)
    :changing(_) => false
  }
}

// The message is in the replica's own name and view, and is true of its log.
pub spec fn Replica.means(self, message: Message) -> Bool {
  message.is_true_of(@seat, @view(), @log())
}

spec fn Replica.has_member(self, view: View, id: ReplicaId) -> Bool {
  @role is :leading(leader) and leader.log.view == view and leader.members.flags.get(id) == true
}

spec fn Replica.is_undisturbed(self) -> Bool {
  @is_idle()
    and @patience.lapses_heard <= @patience.lapses_outlasted
    and if @role is :leading(leader) { leader.has_heard_from_all() }
}

// The packet has the stamp that follows the log's last, and tells of no resend or new lapse.
spec fn Replica.expects(self, packet: Packet) -> Bool {
  packet.stamp().session == @log().view.session
    and @log().ends_at(packet.stamp())
    and match packet {
      :stamped(_, request) => not request.is_resend
      :beacon(_, lapses) => lapses <= @patience.lapses_heard
    }
}

pub fn Replica.receive_packet(edit self, packet: Packet, edit out: Outbox) {
  claim Transition { before: old self, after: self, packet }.is_lawful()
  claim out.messages == old out.messages
  claim every answer in out.answers { (old out).answers.has(answer) or @stands_by(answer) }

  // While packets come in order, a replica stays in a state in which its timer sends nothing.
  claim if (old self).is_undisturbed() and (old self).expects(packet) { @is_undisturbed() }

  // After a restart of the switch, the group has to agree on where the old session ended.
  @advance_to(View { ..@view(), session: packet.stamp().session })
  @deliver(packet, edit out)
}

pub fn Replica.receive(edit self, message: Message, edit out: Outbox) {
  claim Transition { before: old self, after: self, message }.is_lawful()
  claim every sent in out.messages { (old out).messages.has(sent) or @means(sent) }
  claim every answer in out.answers { (old out).answers.has(answer) or @stands_by(answer) }

  // A leader only counts another replica as a member once that one has joined this very view.
  claim every id in 0..@seat.group_size {
    if @has_member(@view(), id) and not (old self).has_member(@view(), id) and id != @seat.id {
      message.from == id and message.view == @view() and message.body is :joined
    }
  }

  if message.view < @view() {
    if message.view > @log().view and message.from == message.view.leader(@seat.group_size) {
      @patience.note_late_leader()
    }

    // Without this, a leader that was replaced while it was stopped could wait for votes forever.
    // The reply gets none itself, or two replicas would trade them for as long as restarts go on.
    if message.body is not :outdated { @send(message.from, :outdated, edit out) }
    return
  }

  @advance_to(message.view)
  if message.body is :outdated { return }

  @patience.note_message(message, @role)
  match edit @role {
    :leading(leader) => leader.receive(message.from, message.body, edit out)
    :following(follower) => follower.receive(message.body, edit out)
    :changing(handover) => if handover.receive(message.from, message.body, edit out) is some(log) {
      @adopt(log, edit out)
    }
  }
}

// Call this regularly, at intervals that are longer than a round trip.
pub fn Replica.on_timer(edit self, edit out: Outbox) {
  claim Transition { before: old self, after: self }.is_lawful()
  claim every message in out.messages { (old out).messages.has(message) or @means(message) }
  claim every answer in out.answers { (old out).answers.has(answer) or @stands_by(answer) }

  claim if (old self).is_undisturbed() { @is_undisturbed() and out.messages == old out.messages }

  match @patience.on_timer(@role) {
    :carry_on => {}
    :probe => @send(@view().leader(@seat.group_size), :probe, edit out)
    :give_up => @advance_to(View { ..@view(), term: @view().term + 1 })
  }

  match edit @role {
    :leading(leader) => leader.on_timer(edit out)
    :following(follower) => follower.on_timer(edit out)
    :changing(handover) => if handover.on_timer(edit out) is some(log) { @adopt(log, edit out) }
  }
}

fn Replica.deliver(edit self, packet: Packet, edit out: Outbox) {
  claim if (old self).is_undisturbed() and (old self).expects(packet) { @is_undisturbed() }

  claim Transition { before: old self, after: self, packet }.is_lawful()
  claim @origin == old @origin and only_fills_gaps((old self).log().entries, @log().entries)
  claim if (old @role) is :leading(before) and before.is_alone() {
    @role is :leading(after) and after.is_alone()
  }

  claim every slot, entry in @log().entries {
    entry == (old self).log().at(slot) or @log().may_take(packet, slot, entry)
  }

  claim out.messages == old out.messages
  claim every answer in out.answers { (old out).answers.has(answer) or @stands_by(answer) }
  claim every answer: Answer {
    if (old self).stands_by(answer) { @stands_by(answer) }
  }

  claim @view() == (old self).view() and @log().grew_from((old self).log())
  claim every id: ReplicaId {
    @has_member(@view(), id) == (old self).has_member(@view(), id)
  }

  @patience.note_packet(packet)
  match edit @role {
    :leading(leader) => leader.receive_packet(packet, edit out)
    :following(follower) => follower.receive_packet(packet, edit out)
    :changing(handover) => handover.hold(packet)
  }
}

// Leaves the present view, if this one is later.
fn Replica.advance_to(edit self, view: View) {
  claim if view <= (old self).view() { identical(self, old self) }

  if view <= @view() { return }
  @patience.note_departure(@role, view)
  if edit @role is :changing(handover) {
    handover.skip_to(view)
  } else {
    @role = :changing(Handover(@seat, view, @log()))
  }
}

// The replica has taken up this log, and has added nothing to it but these packets.
spec fn Replica.began_with(self, adopted: Log, packets: [Packet]) -> Bool {
  log = @log()
  log.grew_from(adopted)
    and only_fills_gaps(adopted.entries, log.entries)
    and (if @role is :leading(leader) { leader.is_alone() })
    and every slot, entry in log.entries {
      entry == adopted.at(slot) or any packet in packets { log.may_take(packet, slot, entry) }
    }
}

fn Replica.adopt(edit self, take log: Log, edit out: Outbox) {
  require log.view == @view()
  claim @role is not :changing(_) and @began_with(log, (old self).held())
  claim (old @role) is :changing(handover) and @origin == Origin { log, reports: handover.reports }
  claim every message in out.messages {
    (old out).messages.has(message) or (@means(message) and message.body is :joined)
  }

  claim @view() == (old self).view()
  claim every id: ReplicaId {
    if @has_member(@view(), id) { id == @seat.id }
  }

  claim every answer in out.answers { (old out).answers.has(answer) or @stands_by(answer) }

  :changing(handover) = @role else panic("only a handover gives a new log")
  held = handover.held
  handover.log.note_replacement(log, edit out.events)
  @origin = proof_only(Origin { log, reports: handover.reports })
  leader_id = log.view.leader(@seat.group_size)
  @patience.note_adoption()
  if leader_id == @seat.id {
    var leader = Leader(@seat, log, Votes(@seat.group_size))
    leader.receive(@seat.id, :joined, edit out)
    @role = :leading(leader)
  } else {
    @role = :following(Follower(@seat, log))
    @send(leader_id, :joined, edit out)
  }

  for packet in held {
    // The held packets only add to the adopted log.
    invariant @role is not :changing(_) and @began_with(@origin.log, held)

    @deliver(packet, edit out)
  }
}

fn Replica.send(self, to: ReplicaId, take body: Body, edit out: Outbox) {
  out.messages.push(Message { from: @seat.id, to, view: @view(), body })
}
