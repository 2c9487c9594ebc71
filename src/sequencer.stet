// The stamping switch, which decides the order of the log by numbering each packet.
import ./group { Session }
import ./orders { Order, OrderId, Terms }

// Each session's packets are numbered from 0.
pub data Stamp { session: Session = 0, number: Size = 0 }

pub Stamp is Ordered

// What the gateway sends to the switch.
pub data Request { order: Order, is_resend: Bool = false }

// What the switch sends to every replica. A beacon has the stamp that will be used next, so that a
// lost packet is noticed even if no other follows it. It also passes on the gateway's count of
// lapses, so a replica learns of each one however many beacons it misses.
pub type Packet = stamped(Stamp, Request) | beacon(Stamp, lapses: Size)

// One sending of an order, whether its packet is on its way, held or logged.
pub data Sending { stamp: Stamp, order: OrderId }

pub type Sequencer { pub readonly next: Stamp = Stamp {} }

pub fn Sequencer.new() -> Sequencer { Sequencer {} }

pub fn Sequencer.stamp(edit self, request: Request) -> Packet {
  claim result == :stamped(old @next, request) and @next > old @next

  packet = Packet.stamped(@next, request)
  @next.number += 1
  packet
}

pub fn Sequencer.beacon(self, lapses: Size) -> Packet { :beacon(@next, lapses) }

// The switch forgets its counter, so nobody can tell how many packets the old session had.
pub fn Sequencer.restart(edit self) {
  claim @next > old @next

  @next = Stamp { session: @next.session + 1 }
}

pub fn Packet.stamp(self) -> Stamp {
  match self {
    :stamped(stamp, _) | :beacon(stamp, _) => stamp
  }
}

pub fn Packet.sendings(self) -> List<Sending> {
  :stamped(stamp, request) = self else return []
  [Sending { stamp, order: request.order.id }]
}

test "a restart begins a new session from 0" {
  request = Request {
    order: Order { id: 0, action: :place(:buy, Terms { quantity: 1, limit: 1.00 }) },
  }

  var sequencer = Sequencer()
  expect sequencer.stamp(request) == :stamped(Stamp { session: 0, number: 0 }, request)
  expect sequencer.beacon(lapses: 7) == :beacon(Stamp { session: 0, number: 1 }, 7)

  sequencer.restart()
  expect sequencer.stamp(request).stamp() == Stamp { session: 1, number: 0 }
}
