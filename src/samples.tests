// Values that several modules' tests share.
import ./orders { Order, OrderId }
import ./sequencer { Packet, Request, Stamp }

// Even orders sell one share, and odd ones buy it.
pub fn order(id: OrderId) -> Order {
  Order { id, side: if id % 2 == 0 { :sell } else { :buy }, quantity: 1, limit: 1.00 }
}

// A packet whose order's id is its number.
pub fn packet(number: Size, session: Size = 0) -> Packet {
  :stamped(Stamp { session, number }, Request { order: order(number) })
}
