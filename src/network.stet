// The simulated network. A delivery takes one tick, unless it's lost or held up.
import random
import ./group { ReplicaId }
import ./messages { Answer, Message }
import ./sequencer { Packet, Sending }

pub type Percent = Int where 0 <= it <= 100

pub type Delivery = packet(ReplicaId, Packet) | message(Message) | answer(Answer)

type InFlight { due: Int, serial: Size, delivery: Delivery }

pub type Network {
  pub loss: Percent = 0,
  // Each delivery takes up to this many extra ticks.
  pub jitter: Size = 0,
  rng: random.Rng,
  sent: Size = 0,
  in_flight: Heap<InFlight> = Heap(),
}

pub spec fn Network.on_the_way(self) -> [Delivery] { @in_flight.items().map(item => item.delivery) }

pub fn Network.new(seed: Int) -> Network { Network { rng: random.new(seed) } }

pub fn Network.is_empty(self) -> Bool { @in_flight.is_empty() }

pub fn Network.last_due(self) -> Int? { @in_flight.unordered().map(item => item.due).max() }

// The switch's packets that are still on their way.
pub fn Network.sendings(self) -> List<Sending> {
  @in_flight.unordered()
    .flat_map(item => if item.delivery is :packet(_, packet) { packet.sendings() } else { [] })
}

pub fn Network.send(edit self, take delivery: Delivery, leaves_at: Int) {
  claim every each in @on_the_way() { each == delivery or (old self).on_the_way().has(each) }

  if @rng.below(100) < @loss { return }
  due = leaves_at + 1 + @rng.between(0, @jitter)
  @in_flight.push(InFlight { due, serial: @sent, delivery }, arrives_before)
  @sent += 1
}

pub fn Network.next_arrival(edit self, now: Int) -> Delivery? {
  claim if result is some(delivery) { (old self).on_the_way().has(delivery) }
  claim every each in @on_the_way() { (old self).on_the_way().has(each) }

  if (try @in_flight.peek()).due > now { return none }
  arrival = try @in_flight.pop(arrives_before)
  arrival.delivery
}

fn arrives_before(a: InFlight, b: InFlight) -> Bool { (a.due, a.serial) < (b.due, b.serial) }
