// Plays a script on the switch, the replicas and the gateway, one tick at a time.
import ./gateway { Confirmation, Gateway }
import ./group { GroupSize, ReplicaId, Seat, Votes }
import ./journal { Journal }
import ./log { Log }
import ./messages { Outbox }
import ./network { Delivery, Network }
import ./orders { OrderId }
import ./replica { Replica }
import ./script { Fault, Script, Step }
import ./sequencer { Packet, Request, Sequencer }

// Ticks between the replicas' timers, and between the switch's beacons. A round trip takes two.
const timer_period = 4

// How long a run goes on when too few replicas are left to finish it.
const grace_ticks = 200

pub type Simulation {
  pub readonly now: Int = 0,
  pub readonly replicas: List<Replica>,
  pub readonly running: Votes,
  pub readonly sequencer: Sequencer = Sequencer(),
  pub readonly journal: Journal = Journal(),
  pub readonly confirmations: Map<OrderId, Confirmation> = Map(),
  // How many messages the replicas have sent to each other.
  pub readonly message_count: Int = 0,
  gateway: Gateway,
  network: Network,
}

pub fn play(script: Script, seed: Int) -> Simulation {
  var simulation = Simulation(script.group_size, seed)
  for step in script.steps { simulation.perform(step) }
  simulation.settle()
  simulation
}

fn Simulation.new(group_size: GroupSize, seed: Int) -> Simulation {
  Simulation {
    replicas: List.filled_by(group_size, id => Replica(Seat { id, group_size })),
    running: Votes.everyone(group_size),
    gateway: Gateway(group_size),
    network: Network(seed),
  }
}

fn Simulation.perform(edit self, step: Step) {
  match step {
    :submit(order, faults) => {
      @stamp(@gateway.submit(order, @now), faults)
      @tick()
    }
    :wait(ticks) => for _ in 0..ticks { @tick() }
    :restart => @sequencer.restart()
    :stop(ids) => for id in ids { @running.flags[id] = false }
    :resume(ids) => for id in ids { @running.add(id) }
    :loss(percent) => @network.loss = percent
    :jitter(ticks) => @network.jitter = ticks
  }
}

// Mends the network, and lets the group finish what it can.
fn Simulation.settle(edit self) {
  (@network.loss, @network.jitter) = (0, 0)
  if @running.is_majority() {
    while not @is_quiet() { @tick() }
  } else {
    end = (@network.last_due() else @now) + grace_ticks
    while @now < end { @tick() }
  }
}

fn Simulation.is_quiet(self) -> Bool {
  @network.is_empty()
    and @gateway.is_idle()
    and @replicas.all(replica => not @running.flags[replica.seat.id] or @is_caught_up(replica))
}

fn Simulation.is_caught_up(self, replica: Replica) -> Bool {
  log = replica.log()
  replica.is_idle() and log.slot_of(@sequencer.next) == log.entries.size
}

fn Simulation.tick(edit self) {
  @now += 1
  while @network.next_arrival(@now) is some(delivery) { @deliver(delivery) }
  if @gateway.next_resend(@now) is some(request) { @stamp(request, Map()) }
  if @now % timer_period == 0 {
    @broadcast(@sequencer.beacon(), Map())
    for id in 0..@replicas.size {
      @drive(id, (edit replica, edit out) => replica.on_timer(edit out))
    }
  }
}

fn Simulation.stamp(edit self, request: Request, faults: Map<ReplicaId, Fault>) {
  packet = @sequencer.stamp(request)
  @journal.note_stamp(packet.stamp(), request.order.id)
  @broadcast(packet, faults)
}

fn Simulation.broadcast(edit self, packet: Packet, faults: Map<ReplicaId, Fault>) {
  for id in 0..@replicas.size {
    match faults.get(id) {
      none => @network.send(:packet(id, packet), @now)
      some(:delayed(ticks)) => @network.send(:packet(id, packet), @now + ticks)
      some(:lost) => {}
    }
  }
}

fn Simulation.deliver(edit self, delivery: Delivery) {
  match delivery {
    :packet(id, packet) =>
      @drive(id, (edit replica, edit out) => replica.receive_packet(packet, edit out))
    :message(message) =>
      @drive(message.to, (edit replica, edit out) => replica.receive(message, edit out))
    :answer(answer) => if @gateway.receive(answer) is some(confirmation) {
      @confirmations[answer.placement.order] = confirmation
    }
  }
}

// Has a replica take a step, unless it's stopped, and sends what it wrote.
fn Simulation.drive(edit self, id: ReplicaId, step: fn(edit Replica, edit Outbox)) {
  if not @running.flags[id] { return }
  var out = Outbox {}
  step(edit @replicas[id], edit out)

  Outbox { messages, answers, events } = take out
  @message_count += messages.size
  for message in take messages { @network.send(:message(message), @now) }
  for answer in take answers { @network.send(:answer(answer), @now) }
  for event in events { @journal.note(id, event) }
}

// The log of the latest leader, which has everything that was ever confirmed or agreed.
pub fn Simulation.latest_log(self) -> read Log {
  view = @replicas.map(replica => replica.log().view).max() else panic("a group isn't empty")
  @replicas[view.leader(@replicas.size)].log()
}
