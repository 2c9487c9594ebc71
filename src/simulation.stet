// Plays a script on the switch, the replicas and the gateway, one tick at a time.
import ./cluster { Cluster }
import ./group { GroupSize, ReplicaId, Votes }
import ./journal { Journal }
import ./messages { Outbox }
import ./network { Delivery, Network }
import ./replica { Replica }
import ./script { Fault, Script, Step }
import ./sequencer { Packet }

// Ticks between the replicas' timers, and between the switch's beacons. A round trip takes two.
const timer_period = 4

// How long a run goes on when too few replicas are left to finish it.
const grace_ticks = 200

pub type Simulation {
  pub readonly now: Int = 0,
  pub readonly cluster: Cluster,
  pub readonly running: Votes,
  pub readonly journal: Journal,
  // How many messages the replicas have sent to each other.
  pub readonly message_count: Int = 0,
  pub readonly network: Network,
}
  // The network makes nothing up, which is all that the cluster's proofs ask of it.
  claim every delivery in @network.on_the_way() { was_sent(@cluster, delivery) }
  claim every method { @cluster.history.remembers(old @cluster.history) }

spec fn was_sent(cluster: Cluster, delivery: Delivery) -> Bool {
  match delivery {
    :packet(_, packet) => cluster.history.packets.has(packet)
    :message(message) => cluster.history.messages.has(message)
    :answer(answer) => cluster.history.answers.has(answer)
  }
}

pub fn play(script: Script, seed: Int) -> Simulation {
  // If it's running with a majority, the last leader has matched its whole log.
  claim if result.has_working_leader() {
    result.cluster.replicas[result.cluster.last_leader()].role is :leading(leader)
      and leader.next == leader.log.entries.size
  }

  var simulation = Simulation(script.group_size, seed)
  for step in script.steps { simulation.perform(step) }
  simulation.settle()
  simulation
}

fn Simulation.new(group_size: GroupSize, seed: Int) -> Simulation {
  Simulation {
    cluster: Cluster(group_size),
    running: Votes.everyone(group_size),
    journal: Journal(group_size),
    network: Network(seed),
  }
}

// The last leader and a majority are running.
pub fn Simulation.has_working_leader(self) -> Bool {
  @running.is_majority() and @running.flags[@cluster.last_leader()]
}

fn Simulation.perform(edit self, step: Step) {
  // Every restart begins a new session, and nothing else does.
  claim if step is :restart {
    @cluster.sequencer.next.session == old @cluster.sequencer.next.session + 1
      and @cluster.sequencer.next.number == 0
  } else {
    @cluster.sequencer.next.session == old @cluster.sequencer.next.session
  }

  // A timeout counts from the tick in which its order is first sent.
  claim if step is :submit(order, _, some(ticks)) {
    @cluster.gateway.cutoffs.get(order.id) == old @now + ticks
  }

  match step {
    :submit(order, faults, timeout) => {
      packet = @cluster.submit(order, @now, timeout)
      @broadcast(packet, faults)
      @tick()
    }
    :wait(ticks) => for _ in 0..ticks { @tick() }
    :restart => @cluster.restart_switch()
    :stop(ids) => for id in ids { @running.flags[id] = false }
    :resume(ids) => for id in ids { @running.add(id) }
    :loss(percent) => @network.loss = percent
    :jitter(ticks) => @network.jitter = ticks
  }
}

// Mends the network, and lets the group finish what it can.
fn Simulation.settle(edit self) {
  claim if @running.is_majority() {
    every id, replica in @cluster.replicas { replica.is_idle() or @running.flags.get(id) != true }
  }

  (@network.loss, @network.jitter) = (0, 0)
  if @running.is_majority() {
    for id in @cluster.gateway.unconfirmed() {
      while @cluster.gateway.awaits(id, @now) { @tick() }
    }

    while not @is_quiet() { @tick() }
  } else {
    end = (@network.last_due() else @now) + grace_ticks
    while @now < end { @tick() }
  }
}

fn Simulation.is_quiet(self) -> Bool {
  @network.is_empty()
    and @cluster.replicas.all(
      replica => not @running.flags[replica.seat.id] or @is_caught_up(replica)
    )
    and not @has_empty_slot_to_tell()
}

// A stopped leader can't tell anyone, and isn't replaced while the others are idle.
fn Simulation.has_empty_slot_to_tell(self) -> Bool {
  log = @cluster.last_log()
  @running.flags[@cluster.last_leader()]
    and @running.voters().any(id => @cluster.replicas[id].log().lacks_empty_slot_of(log))
}

fn Simulation.is_caught_up(self, replica: Replica) -> Bool {
  log = replica.log()
  replica.is_idle() and log.slot_of(@cluster.sequencer.next) == log.entries.size
}

// With `simd`, the network's heap moves its items in vector registers. Without it, a large group's
// run takes a fifth longer.
simd fn Simulation.tick(edit self) {
  @now += 1
  while @network.next_arrival(@now) is some(delivery) { @deliver(delivery) }
  if @cluster.next_resend(@now) is some(packet) { @broadcast(packet, Map()) }
  if @now % timer_period == 0 {
    beacon = @cluster.beacon()
    @broadcast(beacon, Map())
    for id in 0..@cluster.replicas.size {
      if @running.flags[id] { @post(id, @cluster.on_timer(id)) }
    }
  }
}

fn Simulation.broadcast(edit self, packet: Packet, faults: Map<ReplicaId, Fault>) {
  proved require @cluster.history.packets.has(packet)

  // No order is sent again after its timeout.
  proved require if packet is :stamped(_, request)
      and request.is_resend
      and @cluster.gateway.cutoffs.get(request.order.id) is some(cutoff) {
    @now <= cutoff
  }

  if packet is :stamped(stamp, request) { @journal.note_stamp(stamp, request.order.id) }
  for id in 0..@cluster.replicas.size {
    match faults.get(id) {
      none => @network.send(:packet(id, packet), @now)
      some(:delayed(ticks)) => @network.send(:packet(id, packet), @now + ticks)
      some(:lost) => {}
    }
  }
}

// All that's sent to a stopped replica is lost.
fn Simulation.deliver(edit self, delivery: Delivery) {
  proved require was_sent(@cluster, delivery)

  match delivery {
    :packet(id, packet) => if @running.flags[id] {
      @journal.note_arrival(@cluster.replicas[id], packet)
      @post(id, @cluster.receive_packet(id, packet))
    }
    :message(message) => if @running.flags[message.to] {
      @post(message.to, @cluster.receive(message))
    }
    :answer(answer) => @cluster.receive_answer(answer)
  }
}

// Sends what a replica wrote.
fn Simulation.post(edit self, id: ReplicaId, take out: Outbox) {
  proved require @cluster.history.has_sent(out)

  Outbox { messages, answers, events } = take out
  @message_count += messages.size
  for message in take messages { @network.send(:message(message), @now) }
  for answer in take answers { @network.send(:answer(answer), @now) }
  for event in events { @journal.note(id, event) }
}
