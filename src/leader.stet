// The leader matches orders, and is the only replica that may give up on a slot.
import ./group { ReplicaId, Seat, Votes }
import ./log { Entry, Log, Slot, only_fills_gaps, repair_window }
import ./matcher { Matcher, outcome_is_final, outcome_of }
import ./messages { Answer, Body, Message, Outbox, Placement }
import ./orders { Order, OrderId }
import ./sequencer { Packet }

// How many times the leader asks for a copy before it calls a vote.
const max_searches = 2

pub type Leader {
  pub readonly seat: Seat,
  pub readonly log: Log,
  // Who has adopted this view's log. That's their vote for each empty slot that it inherited.
  pub readonly members: Votes,
  // How often a copy has been sought, for each slot that was missing.
  searches: Map<Slot, Int> = Map(),
  // Who has recorded each slot that was emptied in this view.
  ballots: Map<Slot, Votes> = Map(),
  // For each replica, the slots whose votes have passed and that it has yet to answer.
  unanswered: List<Set<Slot>>,
  // How many lapses the switch has told of since this view's handover began. Each message says so,
  // to end the followers' doubts. This can be behind the count in the replica's own Patience, which
  // is for doubting other leaders, and sending that instead would change which probes are made.
  lapses_outlasted: Size = 0,
  // The first slot that hasn't been matched.
  pub readonly next: Slot = 0,
  pub readonly matcher: Matcher = Matcher(),
}
  claim @next <= @log.entries.size
  claim @members.flags.size == @seat.group_size
  claim every slot, ballot in @ballots {
    ballot.flags.size == @seat.group_size and @log.at(slot) is :empty
  }
  claim @unanswered.size == @seat.group_size
  claim every id, slots in @unanswered {
    every slot: Slot {
      slots.has(slot)
        == (@ballots.get(slot) is some(ballot) and ballot.is_majority() and not ballot.flags[id])
    }
  }
  // The book has been offered the orders before `next`, in their slots' order, and no others.
  claim @matcher.offered == orders_in(@log.entries[..@next])
  // Nothing is matched until a majority has agreed on what the earlier views left.
  claim @next == 0 or @members.is_majority()
  // No slot before `next` is an unresolved gap.
  claim every slot in 0..@next {
    match @log.entries[slot] {
      :order(_) => true
      :empty =>
        slot < @log.inherited or (@ballots.get(slot) is some(ballot) and ballot.is_majority())
      :missing => false
    }
  }
  // The leader never changes its mind about a slot, whether that's empty or holds an order.
  claim every method { only_fills_gaps((old self).log.entries, @log.entries) }
  claim every method { @carries_on(old self) }
  claim every pub method except [receive] { @members == old @members }

// Nothing that `before` had logged or answered has changed.
pub spec fn Leader.carries_on(self, before: Leader) -> Bool {
  @seat == before.seat
    and @log.grew_from(before.log)
    and only_fills_gaps(before.log.entries, @log.entries)
    and @next >= before.next
    and every id: OrderId {
      if before.matcher.market.outcomes.get(id) is some(outcome) {
        @matcher.market.outcomes.get(id) == outcome
      }
    }
}

// The answer is for a slot that has been matched, and has the outcome that the matcher gave.
pub spec fn Leader.stands_by(self, answer: Answer) -> Bool {
  answer.from == @seat.id
    and answer.is_true_of(@log)
    and answer.placement.slot < @next
    and answer.outcome is some(outcome)
    and @matcher.market.outcomes.get(answer.placement.order) == outcome
}

spec fn Leader.means(self, message: Message) -> Bool { message.is_true_of(@seat, @log.view, @log) }

pub spec fn orders_in(entries: [Entry]) -> [Order] {
  entries.flat_map(entry => if entry is :order(order) { [order] } else { [] })
}

pub spec fn Leader.has_vote(self, slot: Slot, id: ReplicaId) -> Bool {
  @ballots.get(slot) is some(ballot) and ballot.flags.get(id) == true
}

// The vote on this slot has passed without the replica's answer.
spec fn Leader.awaits(self, id: ReplicaId, slot: Slot) -> Bool {
  @ballots.get(slot) is some(ballot) and ballot.is_majority() and not @has_vote(slot, id)
}

// One of the messages reminds the replica of some votes that it hasn't answered.
spec fn Leader.reminds(self, id: ReplicaId, messages: [Message]) -> Bool {
  any message in messages {
    message.to == id
      and message.body is :remind(slots)
      and not slots.is_empty()
      and every slot in slots { @awaits(id, slot) }
  }
}

// Every replica has joined, and has answered every vote that has passed.
pub spec fn Leader.has_heard_from_all(self) -> Bool {
  not @members.flags.has(false) and every slots in @unanswered { slots.is_empty() }
}

// Who has agreed that the slot is empty, if it is.
pub spec fn Leader.voters(self, slot: Slot) -> Votes {
  if slot < @log.inherited { @members } else { @ballots.get(slot) else @members }
}

// The outcome in the leader's answer is what comes of matching its log as far as that slot.
pub proof fn answer_follows_from_log(leader: Leader, answer: Answer) {
  require leader.stands_by(answer)
  claim answer.outcome
    == outcome_of(answer.placement.order, orders_in(leader.log.entries[..=answer.placement.slot]))

  slot = answer.placement.slot
  entries = leader.log.entries
  outcome_is_final(
    answer.placement.order,
    orders_in(entries[..=slot]),
    orders_in(entries[slot + 1..leader.next]),
  )
}

// It has counted no vote, and no member but itself.
pub spec fn Leader.is_alone(self) -> Bool {
  @ballots.is_empty() and every id, is_member in @members.flags {
    if is_member { id == @seat.id }
  }
}

pub fn Leader.new(seat: Seat, take log: Log, take members: Votes) -> Leader {
  require members.flags.size == seat.group_size

  Leader { seat, log, members, unanswered: List.filled(seat.group_size, Set()) }
}

pub fn Leader.is_idle(self) -> Bool { @members.is_majority() and @next == @log.entries.size }

pub fn Leader.receive_packet(edit self, packet: Packet, edit out: Outbox) {
  claim every slot, entry in @log.entries {
    entry == (old @log).at(slot) or @log.may_take(packet, slot, entry)
  }

  claim out.messages == old out.messages
  claim every answer in out.answers { (old out).answers.has(answer) or @stands_by(answer) }

  claim identical(@ballots, old @ballots)

  if packet is :beacon(_, lapses) { @lapses_outlasted = max(@lapses_outlasted, lapses) }
  @log.receive(packet, edit out.events)
  @match_orders(edit out)
}

pub fn Leader.receive(edit self, from: ReplicaId, body: Body, edit out: Outbox) {
  claim if body is :joined { @log == old @log and identical(@ballots, old @ballots) }
  claim every slot, entry in @log.entries {
    entry == (old @log).at(slot) or (entry is :order(order) and body == :found(slot, order))
  }

  claim every message in out.messages { (old out).messages.has(message) or @means(message) }
  claim every answer in out.answers { (old out).answers.has(answer) or @stands_by(answer) }

  // Only a replica's own `joined` makes it a member.
  claim every id, is_member in @members.flags {
    is_member == ((old @members).flags[id] or (id == from and body is :joined))
  }

  // A replica's vote is only counted for the slot that it voted on.
  claim every slot: Slot {
    every id: ReplicaId {
      if @has_vote(slot, id) and not (old self).has_vote(slot, id) {
        id == from and body.is_vote_on(slot)
      }
    }
  }

  match body {
    :seek(slot) => @answer_search(from, slot, edit out)
    :found(slot, order) => @log.fill(slot, order, :replica(from), edit out.events)
    :recorded_empty(slot) => @count_vote(from, slot, edit out)
    :reminded(slots) => for slot in slots { @count_vote(from, slot, edit out) }
    :probe => @send(from, :alive, edit out)
    :report(_) => @send(from, :start(@log), edit out)
    :joined => @admit(from, edit out)
    :outdated => {}
    :record_empty(_) | :remind(_) | :alive | :invite | :start(_) =>
      panic("only a view's leader sends this")
  }

  @match_orders(edit out)
}

pub fn Leader.on_timer(edit self, edit out: Outbox) {
  claim every slot, entry in @log.entries { entry == (old @log).at(slot) or entry is :empty }
  claim every message in out.messages { (old out).messages.has(message) or @means(message) }
  claim every answer in out.answers { (old out).answers.has(answer) or @stands_by(answer) }

  claim if (old self).is_idle() and (old self).has_heard_from_all() {
    identical(self, old self) and identical(out, old out)
  }

  // No replica is left out of the reminders until it has answered every vote that has passed.
  claim every id in 0..@seat.group_size {
    every slot: Slot {
      if @members.is_majority() and @awaits(id, slot) { @reminds(id, out.messages) }
    }
  }

  // The leader casts no vote but its own.
  claim every slot: Slot {
    every id: ReplicaId {
      if @has_vote(slot, id) and not (old self).has_vote(slot, id) { id == @seat.id }
    }
  }

  @send_to_each(@members.absentees(), :invite, edit out)
  if not @members.is_majority() { return }

  for slot in @next..@log.window_end(@next) {
    invariant every other, entry in @log.entries {
      entry == (old @log).at(other) or entry is :empty
    }

    invariant every other: Slot {
      every id: ReplicaId {
        if @has_vote(other, id) and not (old self).has_vote(other, id) { id == @seat.id }
      }
    }

    invariant every message in out.messages {
      (old out).messages.has(message) or (@means(message) and message.body is not :start(_))
    }

    @work_on(slot, edit out)
  }

  @send_reminders(edit out)
  @match_orders(edit out)
}

// A follower that holds a slot's packet has no gap there, so it would never ask about the slot.
fn Leader.send_reminders(self, edit out: Outbox) {
  for id, slots in @unanswered {
    invariant every other in 0..id {
      @unanswered[other].is_empty() or @reminds(other, out.messages)
    }

    if slots.is_empty() { continue }
    @send(
      id,
      :remind(List.filled_by(min(slots.size, repair_window), at => slots.key_at(at))),
      edit out,
    )
  }
}

fn Leader.work_on(edit self, slot: Slot, edit out: Outbox) {
  proved require @members.is_majority()
  claim @members == old @members
  claim out.answers == old out.answers
  claim every other, entry in @log.entries { entry == (old @log).at(other) or entry is :empty }
  claim every other: Slot {
    every id: ReplicaId {
      if @has_vote(other, id) and not (old self).has_vote(other, id) { id == @seat.id }
    }
  }

  claim every message in out.messages {
    (old out).messages.has(message) or (@means(message) and message.body is not :start(_))
  }

  if @log.entries[slot] is :missing {
    @searches.increment(slot)
    if @searches[slot] <= max_searches {
      @send_to_each(@seat.others(), :seek(slot), edit out)
      return
    }

    // From here on it's too late for the packet, since a follower may already have voted.
    @log.record_empty(slot, edit out.events)
    @ballots[slot] = Votes(@seat.group_size)
    @count_vote(@seat.id, slot, edit out)
  }

  if @is_resolved(slot) { return }
  @send_to_each(@ballots[slot].absentees(), :record_empty(slot), edit out)
}

fn Leader.answer_search(edit self, from: ReplicaId, slot: Slot, edit out: Outbox) {
  @log.extend_to(slot + 1, edit out.events)
  reply: Body = match @log.entries[slot] {
    :order(order) => :found(slot, order)
    :empty => :record_empty(slot)
    :missing => :alive
  }

  @send(from, reply, edit out)
}

fn Leader.count_vote(edit self, voter: ReplicaId, slot: Slot, edit out: Outbox) {
  claim every other: Slot {
    every id: ReplicaId {
      @has_vote(other, id) == ((old self).has_vote(other, id) or (other == slot and id == voter))
    }
  }

  edit ballot = @ballots.get(slot) else panic("nobody votes until the leader asks")
  had_passed = ballot.is_majority()
  ballot.add(voter)
  if had_passed {
    @unanswered[voter].swap_remove(slot)
  } else if ballot.is_majority() {
    for id, has_voted in ballot.flags {
      invariant every other, slots in @unanswered {
        every each: Slot {
          slots.has(each)
            == ((old @unanswered)[other].has(each)
              or (each == slot and other < id and not ballot.flags[other]))
        }
      }

      if not has_voted { @unanswered[id].add(slot) }
    }

    out.events.push(:agreed_empty(@log.stamp_of(slot), ballot.voters()))
  }
}

fn Leader.admit(edit self, member: ReplicaId, edit out: Outbox) {
  was_majority = @members.is_majority()
  @members.add(member)
  if @members.is_majority() and not was_majority {
    out.events.push(:established(@log.view))
    for slot in 0..@log.inherited {
      if @log.entries[slot] is :empty {
        out.events.push(:agreed_empty(@log.stamp_of(slot), @members.voters()))
      }
    }
  }
}

fn Leader.is_resolved(self, slot: Slot) -> Bool {
  @members.is_majority() and match @log.entries[slot] {
    :order(_) => true
    :empty => slot < @log.inherited or @ballots[slot].is_majority()
    :missing => false
  }
}

fn Leader.match_orders(edit self, edit out: Outbox) {
  claim identical(@ballots, old @ballots) and @members == old @members
  claim if (old self).is_idle() { identical(self, old self) and identical(out, old out) }
  claim out.messages == old out.messages
  claim @log == old @log
  claim every answer in out.answers { (old out).answers.has(answer) or @stands_by(answer) }

  while @next < @log.entries.size and @is_resolved(@next) { @match_next(edit out) }
}

fn Leader.match_next(edit self, edit out: Outbox) {
  require @next < @log.entries.size and @is_resolved(@next)
  claim every answer in out.answers { (old out).answers.has(answer) or @stands_by(answer) }

  if @log.entries[@next] is :order(order) {
    outcome = @matcher.offer(order)
    placement = Placement { order: order.id, view: @log.view, slot: @next }

    // An inherited order only rebuilds the book. If it's still unconfirmed, it will be sent again.
    if @next >= @log.inherited {
      out.answers.push(Answer { from: @seat.id, placement, outcome })
    }
  }

  @next += 1
}

fn Leader.send_to_each(self, ids: [ReplicaId], body: Body, edit out: Outbox) {
  claim if ids.is_empty() { identical(out, old out) }
  claim out.answers == old out.answers
  claim every message in out.messages {
    (old out).messages.has(message)
      or (message.from == @seat.id and message.view == @log.view and message.body == body)
  }

  for id in ids { @send(id, body, edit out) }
}

fn Leader.send(self, to: ReplicaId, take body: Body, edit out: Outbox) {
  out.messages.push(Message {
    from: @seat.id,
    to,
    view: @log.view,
    body,
    lapses_outlasted: @lapses_outlasted,
  })
}
