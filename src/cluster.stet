// The switch, the replicas and the gateway together, with no network between them. The caller may
// deliver anything that has been sent, at any time and any number of times, or never. The claims
// here hold whatever it chooses.
import ./gateway { Confirmation, Gateway }
import ./group { GroupSize, ReplicaId, Seat, View, Votes }
import ./history {
  History, confirmed_stays_confirmed, empty_stays_empty, has_only_stamped_orders, keeps,
  latest_is_heir, passes_no_gap, stamping_is_sound, starts_sound, turn_is_sound,
}
import ./leader { Leader }
import ./log { Log, Slot }
import ./messages { Answer, Message, Outbox }
import ./orders { Order, OrderId }
import ./replica { Replica, Transition }
import ./sequencer { Packet, Request, Sequencer }

pub type Cluster {
  pub readonly replicas: List<Replica>,
  pub readonly sequencer: Sequencer = Sequencer(),
  pub readonly gateway: Gateway,
  pub readonly confirmations: Map<OrderId, Confirmation> = Map(),
  pub readonly history: ProofOnly<History>,
}
  claim @history.is_sound() and @history.knows_all(@replicas)
  claim every packet in @history.packets {
    if packet is :stamped(stamp, request) {
      stamp < @sequencer.next and @gateway.submitted.has(request.order)
    }
  }
  claim @gateway.group_size == @replicas.size
  claim every answer in @gateway.heard { @history.answers.has(answer) }
  claim every id, confirmation in @confirmations {
    confirmation.placement.order == id and @history.backs(confirmation)
  }
  // No confirmation is withdrawn or replaced, and nothing that was sent or agreed is forgotten.
  claim every method {
    every id, confirmation in old @confirmations {
      @confirmations.get(id) is some(now) and identical(now, confirmation)
    }
  }
  claim every method { @history.remembers(old @history) }

pub fn Cluster.new(group_size: GroupSize) -> Cluster {
  replicas = List.filled_by(group_size, id => Replica(Seat { id, group_size }))
  spec leader = Leader(Seat { id: 0, group_size }, Log(), Votes.everyone(group_size))
  proof starts_sound(group_size, leader)
  Cluster {
    replicas,
    gateway: Gateway(group_size),
    history: proof_only(History(group_size, leader)),
  }
}

pub fn Cluster.submit(edit self, order: Order, now: Int, timeout: Size? = none) -> Packet {
  claim @history.packets.has(result)

  request = @gateway.submit(order, now, timeout)
  @stamp(request)
}

pub fn Cluster.next_resend(edit self, now: Int) -> Packet? {
  claim if result is some(packet) { @history.packets.has(packet) }

  request = try @gateway.next_resend(now)
  @stamp(request)
}

fn Cluster.stamp(edit self, request: Request) -> Packet {
  proved require @gateway.submitted.has(request.order)
  claim @history.packets.has(result)

  packet = @sequencer.stamp(request)
  proof stamping_is_sound(@history, @replicas, packet)
  @history = proof_only(@history.with_packet(packet))
  packet
}

pub fn Cluster.beacon(edit self) -> Packet {
  claim @history.packets.has(result)

  packet = @sequencer.beacon(@gateway.lapses)
  proof stamping_is_sound(@history, @replicas, packet)
  @history = proof_only(@history.with_packet(packet))
  packet
}

pub fn Cluster.restart_switch(edit self) { @sequencer.restart() }

// This and the next two have one replica take a step, and return what it sends.
pub fn Cluster.receive_packet(edit self, id: ReplicaId, packet: Packet) -> Outbox {
  proved require @history.packets.has(packet)
  claim @history.has_sent(result)

  var out = Outbox {}
  @replicas[id].receive_packet(packet, edit out)
  spec step = Transition { before: (old @replicas)[id], after: @replicas[id], packet }
  proof turn_is_sound(@history, old @replicas, step, out)
  @history = proof_only(@history.with_turn(step.after, out))
  out
}

pub fn Cluster.receive(edit self, message: Message) -> Outbox {
  proved require @history.messages.has(message)
  claim @history.has_sent(result)

  var out = Outbox {}
  @replicas[message.to].receive(message, edit out)
  spec step = Transition {
    before: (old @replicas)[message.to],
    after: @replicas[message.to],
    message,
  }

  proof turn_is_sound(@history, old @replicas, step, out)
  @history = proof_only(@history.with_turn(step.after, out))
  out
}

pub fn Cluster.on_timer(edit self, id: ReplicaId) -> Outbox {
  claim @history.has_sent(result)

  var out = Outbox {}
  @replicas[id].on_timer(edit out)
  spec step = Transition { before: (old @replicas)[id], after: @replicas[id] }
  proof turn_is_sound(@history, old @replicas, step, out)
  @history = proof_only(@history.with_turn(step.after, out))
  out
}

pub fn Cluster.receive_answer(edit self, answer: Answer) {
  proved require @history.answers.has(answer)

  confirmation = @gateway.receive(answer) else return
  _ = @confirmations.get_or_insert(answer.placement.order, confirmation)
}

// The leader of the latest view that has a log. It may be stopped, or in a handover by now.
pub fn Cluster.last_leader(self) -> ReplicaId { @last_log().view.leader(@replicas.size) }

// The log of the last leader.
pub fn Cluster.last_log(self) -> read Log {
  claim result == @replicas[result.view.leader(@replicas.size)].log()

  // It has every order that was ever confirmed, in its slot, and gives it the same outcome.
  claim every _, confirmation in @confirmations { keeps(result, confirmation) }

  // Every slot that a majority ever recorded as empty is empty.
  claim every view: View {
    every slot: Slot {
      if @history.is_agreed_empty(view, slot) { result.at(slot) is :empty }
    }
  }

  latest = @replicas.map(replica => replica.log().view).max() else panic("a group isn't empty")
  spec leader = @replicas[latest.leader(@replicas.size)]
  proof latest_is_heir(@history, @replicas, latest)
  prove every _, confirmation in @confirmations { keeps(leader.log(), confirmation) } by {
    confirmed_stays_confirmed(@history, confirmation, leader.log())
  }

  prove every view: View {
    every slot: Slot {
      if @history.is_agreed_empty(view, slot) { leader.log().at(slot) is :empty }
    }
  } by {
    empty_stays_empty(@history, view, slot, leader.log())
  }

  @replicas[latest.leader(@replicas.size)].log()
}

// The replica leads this view or did, or has adopted the log of a later one.
spec fn is_successor(replica: Replica, view: View) -> Bool {
  replica.log().view > view
    or (replica.log().view == view and replica.seat.id == view.leader(replica.seat.group_size))
}

// Once an order is confirmed, no loss, restart or change of leader moves it or changes its outcome.
pub proof fn confirmed_order_is_kept(cluster: Cluster, order: OrderId, id: ReplicaId) {
  require id < cluster.replicas.size

  spec replica = cluster.replicas[id]
  claim if cluster.confirmations.get(order) is some(confirmation)
      and is_successor(replica, confirmation.placement.view) {
    keeps(replica.log(), confirmation)
  }

  if cluster.confirmations.get(order) is some(confirmation)
      and is_successor(replica, confirmation.placement.view) {
    prove cluster.history.knows(replica)
    confirmed_stays_confirmed(cluster.history, confirmation, replica.log())
  }
}

// A slot that a majority recorded as empty stays empty, whatever turns up and whoever leads.
pub proof fn agreed_slot_stays_empty(cluster: Cluster, view: View, slot: Slot, id: ReplicaId) {
  require cluster.history.is_agreed_empty(view, slot)
  require id < cluster.replicas.size and is_successor(cluster.replicas[id], view)
  claim cluster.replicas[id].log().at(slot) is :empty

  empty_stays_empty(cluster.history, view, slot, cluster.replicas[id].log())
}

// Each slot that a leader has passed holds an order, or a majority really recorded it as empty.
pub proof fn leader_passes_no_gap(cluster: Cluster, id: ReplicaId, slot: Slot) {
  require id < cluster.replicas.size
  claim if cluster.replicas[id].role is :leading(leader) and slot < leader.next {
    leader.log.at(slot) is :order(_) or cluster.history.is_agreed_empty(leader.log.view, slot)
  }

  if cluster.replicas[id].role is :leading(leader) and slot < leader.next {
    passes_no_gap(cluster.history, leader.log.view, slot)
  }
}

// No copy, resend or handover makes up an order, or alters one.
pub proof fn logged_order_was_submitted(cluster: Cluster, id: ReplicaId, slot: Slot, order: Order) {
  require id < cluster.replicas.size, cluster.replicas[id].log().at(slot) == :order(order)
  claim cluster.gateway.submitted.has(order)

  has_only_stamped_orders(cluster.history, cluster.replicas[id].log(), slot, order)
}
