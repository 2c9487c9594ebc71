// A trader's view of the orders that have been matched, in turn. The claims about cancels, totals
// and limits are stated in these terms, which don't look at the book. None of this is built.
import ./book { shares_taken }
import ./orders { Amend, Fill, LimitOrder, Order, OrderId, Outcome, Price }

pub data Matched { order: Order, outcome: Outcome }

// The buy or sell that the order is about.
pub spec fn Matched.subject(self) -> OrderId {
  match @order.action {
    :place(_, _) => @order.id
    :cancel(target) | :amend(target, _) => target
  }
}

pub spec fn Matched.fills(self) -> [Fill] {
  if @outcome is :traded(fills) { fills } else { [] }
}

// What a buy or sell traded in this turn, whether it came in or was resting.
pub spec fn Matched.shares_of(self, id: OrderId) -> Int {
  shares_taken(@fills(), id)
    + if @subject() == id { @fills().sum(fill => fill.quantity) } else { 0 }
}

pub spec fn shares_traded(ledger: [Matched], id: OrderId) -> Int {
  ledger.sum(each => each.shares_of(id))
}

pub spec fn is_cancelled(ledger: [Matched], id: OrderId) -> Bool {
  any each in ledger { each.order.action == :cancel(id) }
}

// Of the amends of this order, the one that's latest in the script.
pub spec fn latest_amend(ledger: [Matched], id: OrderId) -> Amend? {
  order = (try ledger.last()).order
  earlier = latest_amend(ledger[..ledger.size - 1], id)
  :amend(target, terms) = order.action else return earlier
  if target != id or (earlier is some(other) and other.id > order.id) { return earlier }
  Amend { id: order.id, terms }
}

// The buy or sell as its own line gave it.
pub spec fn as_placed(ledger: [Matched], id: OrderId) -> LimitOrder? {
  order = (try ledger.last()).order
  if order.id == id and order.action is :place(side, terms) { return LimitOrder(id, side, terms) }
  as_placed(ledger[..ledger.size - 1], id)
}

pub spec fn in_force(ledger: [Matched], id: OrderId) -> LimitOrder? {
  placed = try as_placed(ledger, id)
  amend = latest_amend(ledger, id) else return placed
  LimitOrder(id, placed.side, amend.terms)
}

// The price is within the order's limit, and all of its trades together are within its total.
pub spec fn is_within_terms(ledger: [Matched], id: OrderId, price: Price) -> Bool {
  in_force(ledger, id) is some(order)
    and shares_traded(ledger, id) <= order.quantity
    and if order.side is :buy { price <= order.limit } else { price >= order.limit }
}
