// The leader matches orders, and is the only replica that may give up on a slot.
import ./group { ReplicaId, Seat, Votes }
import ./log { Entry, Log, Slot, only_fills_gaps }
import ./matcher { Matcher }
import ./messages { Answer, Body, Message, Outbox, Placement }
import ./orders { Order }
import ./sequencer { Packet }

// How many times the leader asks for a copy before it calls a vote.
const max_searches = 2

pub type Leader {
  seat: Seat,
  pub readonly log: Log,
  // How often a copy has been sought, for each slot that was missing.
  searches: Map<Slot, Int> = Map(),
  // Who has recorded each empty slot.
  ballots: Map<Slot, Votes> = Map(),
  // The first slot that hasn't been matched.
  pub readonly next: Slot = 0,
  pub readonly matcher: Matcher = Matcher(),
}
  claim @next <= @log.entries.size
  claim every _, ballot in @ballots { ballot.flags.size == @seat.group_size }
  // The book has been offered the orders before `next`, in their slots' order, and no others.
  claim @matcher.offered == orders_in(@log.entries[..@next])
  // No slot before `next` is an unresolved gap.
  claim every slot in 0..@next {
    match @log.entries[slot] {
      :order(_) => true
      :empty => @ballots.get(slot) is some(ballot) and ballot.is_majority()
      :missing => false
    }
  }
  // The leader never changes its mind about a slot, whether that's empty or holds an order.
  claim every method { only_fills_gaps((old self).log.entries, @log.entries) }

spec fn orders_in(entries: [Entry]) -> [Order] {
  entries.flat_map(entry => if entry is :order(order) { [order] } else { [] })
}

pub fn Leader.new(seat: Seat, take log: Log) -> Leader { Leader { seat, log } }

pub fn Leader.is_idle(self) -> Bool { @next == @log.entries.size }

pub fn Leader.receive_packet(edit self, packet: Packet, edit out: Outbox) {
  @log.receive(packet, edit out.events)
  @match_orders(edit out)
}

pub fn Leader.receive(edit self, from: ReplicaId, body: Body, edit out: Outbox) {
  match body {
    :seek(slot) => @answer_search(from, slot, edit out)
    :found(slot, order) => @log.fill(slot, order, :replica(from), edit out.events)
    :recorded_empty(slot) => @count_vote(from, slot, edit out)
    :record_empty(_) | :alive => panic("only a view's leader sends this")
  }

  @match_orders(edit out)
}

pub fn Leader.on_timer(edit self, edit out: Outbox) {
  for slot in @next..@log.window_end(@next) { @work_on(slot, edit out) }
  @match_orders(edit out)
}

fn Leader.work_on(edit self, slot: Slot, edit out: Outbox) {
  if @log.entries[slot] is :missing {
    @searches.increment(slot)
    if @searches[slot] <= max_searches {
      for id in @seat.own_vote().absentees() { @send(id, :seek(slot), edit out) }
      return
    }

    // From here on it's too late for the packet, since a follower may already have voted.
    @log.record_empty(slot, edit out.events)
    @ballots[slot] = Votes(@seat.group_size)
    @count_vote(@seat.id, slot, edit out)
  }

  if @is_resolved(slot) { return }
  for id in @ballots[slot].absentees() { @send(id, :record_empty(slot), edit out) }
}

fn Leader.answer_search(edit self, from: ReplicaId, slot: Slot, edit out: Outbox) {
  @log.extend_to(slot + 1, edit out.events)
  reply: Body = match @log.entries[slot] {
    :order(order) => :found(slot, order)
    :empty => :record_empty(slot)
    :missing => :alive
  }

  @send(from, reply, edit out)
}

fn Leader.count_vote(edit self, voter: ReplicaId, slot: Slot, edit out: Outbox) {
  edit ballot = @ballots.get(slot) else panic("nobody votes until the leader asks")
  if ballot.is_majority() { return }
  ballot.add(voter)
  if ballot.is_majority() {
    out.events.push(:agreed_empty(@log.gap_at(slot), ballot.voters()))
  }
}

fn Leader.is_resolved(self, slot: Slot) -> Bool {
  match @log.entries[slot] {
    :order(_) => true
    :empty => @ballots[slot].is_majority()
    :missing => false
  }
}

fn Leader.match_orders(edit self, edit out: Outbox) {
  while @next < @log.entries.size and @is_resolved(@next) { @match_next(edit out) }
}

fn Leader.match_next(edit self, edit out: Outbox) {
  require @next < @log.entries.size and @is_resolved(@next)

  if @log.entries[@next] is :order(order) {
    fills = @matcher.offer(order)
    placement = Placement { order: order.id, view: @log.view, slot: @next }
    out.answers.push(Answer { from: @seat.id, placement, fills })
  }

  @next += 1
}

fn Leader.send(self, to: ReplicaId, take body: Body, edit out: Outbox) {
  out.messages.push(Message { from: @seat.id, to, view: @log.view, body })
}
