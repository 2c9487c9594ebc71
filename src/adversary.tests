// Runs the nodes on a network that loses, repeats and reorders anything, cuts replicas off, and
// fires timers at any moment. A referee reads every log, and checks the rules after each step.
import random
import ./gateway { Confirmation, Gateway }
import ./group { ReplicaId, Seat, View }
import ./log { Entry, Slot }
import ./market { Market }
import ./messages { Answer, Message, Outbox }
import ./orders { Order }
import ./replica { Replica }
import ./samples { random_order }
import ./sequencer { Packet, Sequencer }

type Referee {
  group_size: Int,
  // What each view's leader has matched.
  matched: Map<View, List<Entry>> = Map(),
  // Who has been seen with each slot empty.
  emptied: Map<(View, Slot), Set<ReplicaId>> = Map(),
  confirmations: List<Confirmation> = [],
}

fn Referee.is_agreed_empty(self, view: View, slot: Slot) -> Bool {
  @emptied.get((view, slot)) is some(ids) and ids.size > @group_size / 2
}

fn Referee.observe(edit self, replica: Replica) {
  log = replica.log()
  for slot, entry in log.entries {
    if entry is :empty {
      @emptied.get_or_insert((log.view, slot), Set()).add(replica.seat.id)
    }
  }

  :leading(leader) = replica.role else return
  @matched[log.view] = copy log.entries[..leader.next]
  for slot, entry in log.entries[..leader.next] {
    expect entry is :order(_) or @is_agreed_empty(log.view, slot)
  }
}

// Whatever was agreed or confirmed in one view is in every log of a later one.
fn Referee.check_nothing_is_undone(self, replica: Replica) {
  log = replica.log()
  for (view, slot), _ in @emptied {
    if view < log.view and @is_agreed_empty(view, slot) { expect log.entries.get(slot) == :empty }
  }

  for confirmation in @confirmations {
    if confirmation.placement.view < log.view {
      expect log.entries.first_items(confirmation.placement.slot + 1) == @history(confirmation)
    }
  }
}

fn Referee.check_knows_empty_slots(self, replica: Replica) {
  for (view, slot), _ in @emptied {
    if @is_agreed_empty(view, slot) { expect replica.log().entries.get(slot) == :empty }
  }
}

fn Referee.history(self, confirmation: Confirmation) -> [Entry] {
  @matched[confirmation.placement.view][..confirmation.placement.slot + 1]
}

// One book, given each order once, explains every confirmation.
fn Referee.check_one_history(self, orders: [Order]) {
  last = @confirmations.max_by(each => each.placement.slot) else return
  var market = Market()
  for entry in @history(last) {
    if entry is :order(logged) and not market.outcomes.has(logged.id) { _ = market.apply(logged) }
  }

  for confirmation in @confirmations {
    placement = confirmation.placement
    expect @history(last)[placement.slot] == :order(orders[placement.order])
    expect market.outcomes.get(placement.order) == confirmation.outcome
  }
}

type InFlight = packet(ReplicaId, Packet) | message(Message) | answer(Answer)

type World {
  replicas: List<Replica>,
  gateway: Gateway,
  referee: Referee,
  sequencer: Sequencer = Sequencer(),
  in_flight: List<InFlight> = [],
  // Any of these may turn up again, at any later time.
  stragglers: List<InFlight> = [],
  cut_off: List<ReplicaId> = [],
  orders: List<Order> = [],
  now: Int = 0,
}

fn World.new(group_size: Int) -> World {
  World {
    replicas: List.filled_by(group_size, id => Replica(Seat { id, group_size })),
    gateway: Gateway(group_size),
    referee: Referee { group_size },
  }
}

fn World.broadcast(edit self, packet: Packet) {
  for id in 0..@replicas.size { @in_flight.push(:packet(id, packet)) }
}

fn World.act(edit self, id: ReplicaId, step: fn(edit Replica, edit Outbox)) {
  view = @replicas[id].log().view
  var out = Outbox {}
  step(edit @replicas[id], edit out)
  @referee.observe(@replicas[id])
  if @replicas[id].log().view != view { @referee.check_nothing_is_undone(@replicas[id]) }

  for message in out.messages { @in_flight.push(:message(message)) }
  for answer in out.answers { @in_flight.push(:answer(answer)) }
}

// Those who are cut off still hear the switch and each other, and still answer the gateway.
fn World.deliver(edit self, item: InFlight) {
  match item {
    :packet(id, packet) =>
      @act(id, (edit replica, edit out) => replica.receive_packet(packet, edit out))
    :message(message) => if @cut_off.has(message.from) == @cut_off.has(message.to) {
      @act(message.to, (edit replica, edit out) => replica.receive(message, edit out))
    }
    :answer(answer) => if @gateway.receive(answer) is some(confirmation) {
      @referee.confirmations.push(confirmation)
      for replica in @replicas { @referee.check_nothing_is_undone(replica) }
    }
  }
}

fn World.pass_time(edit self) {
  @now += 10
  if @gateway.next_resend(@now) is some(request) { @broadcast(@sequencer.stamp(request)) }
  @broadcast(@sequencer.beacon(@gateway.lapses))
}

fn World.fire_timer(edit self, id: ReplicaId) {
  @act(id, (edit replica, edit out) => replica.on_timer(edit out))
}

fn World.misbehave(edit self, edit rng: random.Rng, loss: F64) {
  size = @replicas.size
  if rng.chance(0.15) {
    order = random_order(@orders, edit rng)
    @orders.push(order)
    @broadcast(@sequencer.stamp(@gateway.submit(order, @now)))
  }

  if rng.chance(0.1) { @pass_time() }
  if rng.chance(0.01) { @sequencer.restart() }
  if rng.chance(0.04) {
    @cut_off = List.filled_by(rng.below(3), _ => rng.below(size))
  }

  // A burst of timers makes one replica give up on a healthy leader.
  hasty = if rng.chance(0.03) { rng.below(size) } else { none }
  for id in 0..size {
    for _ in 0..if hasty == id { 12 } else { rng.below(2) } { @fire_timer(id) }
  }

  var items = replace(edit @in_flight, [])
  rng.shuffle(edit items)
  for item in items {
    if rng.chance(0.1) { @stragglers.push(item) }
    if not rng.chance(loss) { @deliver(item) }
  }

  if rng.choice(@stragglers) is some(item) { @deliver(item) }
}

fn World.behave(edit self) {
  @cut_off.clear()
  @pass_time()
  for id in 0..@replicas.size { @fire_timer(id) }
  while @in_flight.pop() is some(item) { @deliver(item) }
}

type SmallGroup = Int where 1 <= it <= 5

test "no schedule breaks a rule, and every order is confirmed once the network mends" (
  seed: u64,
  group_size: SmallGroup,
) {
  var world = World(group_size), rng = random.new(seed)
  loss = 0.6 * rng.float()
  for _ in 0..150 { world.misbehave(edit rng, loss) }
  for _ in 0..60 { world.behave() }

  expect world.referee.confirmations.size == world.orders.size
  for replica in world.replicas {
    world.referee.check_nothing_is_undone(replica)
    world.referee.check_knows_empty_slots(replica)
  }

  world.referee.check_one_history(world.orders)
}
