// Values that several modules' tests share.
import random
import ./group { ReplicaId, View }
import ./log { Log, Slot }
import ./messages { Body, Outbox }
import ./orders { Action, Fill, LimitOrder, Order, OrderId, Outcome, Price, Side, Terms }
import ./sequencer { Packet, Request, Stamp }

// Even orders sell one share, and odd ones buy it.
pub fn order(id: OrderId) -> Order {
  side: Side = if id % 2 == 0 { :sell } else { :buy }
  Order { id, action: :place(side, Terms { quantity: 1, limit: 1.00 }) }
}

// An order to follow these. There are few quantities and prices, so that they often tie.
pub fn random_order(earlier: [Order], edit rng: random.Rng) -> Order {
  terms = Terms { quantity: rng.between(1, 6), limit: Price.units(rng.between(1, 3)) }
  targets = earlier.last_items(10).filter(each => each.action is :place(_, _))
  action: Action = if rng.chance(0.5) and rng.choice(targets) is some(target) {
    if rng.chance(0.25) { :cancel(target.id) } else { :amend(target.id, terms) }
  } else {
    :place(if rng.chance(0.5) { :buy } else { :sell }, terms)
  }

  Order { id: earlier.size, action }
}

// The outcome of buying an even order's share.
pub fn bought_from(id: OrderId) -> Outcome {
  maker = LimitOrder { id, side: :sell, quantity: 1, limit: 1.00 }
  Outcome.of_fills([Fill { maker, quantity: 1, price: 1.00 }])
}

// A packet whose order's id is its number.
pub fn packet(number: Size, session: Size = 0) -> Packet {
  :stamped(Stamp { session, number }, Request { order: order(number) })
}

// The log that a view begins with, if this is the only one that's reported for it.
pub fn merged_alone(view: View, log: Log = Log()) -> Log {
  Log.merge(view, [log]) else panic("one of one")
}

pub fn sent(out: Outbox) -> List<(ReplicaId, Body)> {
  out.messages.map(message => (message.to, message.body))
}

pub fn answered_slots(out: Outbox) -> List<Slot> {
  out.answers.map(answer => answer.placement.slot)
}
