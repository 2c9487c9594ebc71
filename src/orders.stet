// What traders ask for, and what they get.

pub type Money = Decimal(2)
pub type Price = Money where it > 0
pub type Quantity = Int where it >= 1
pub type Side = buy | sell

// An order keeps its id when it's sent again.
pub type OrderId = Size

// The quantity is a total, which includes the shares that have already traded.
pub data Terms { quantity: Quantity, limit: Price }

pub type Action = place(Side, Terms) | cancel(target: OrderId) | amend(target: OrderId, Terms)

// What the group sends, logs and confirms. Only matching looks at the action.
pub data Order { id: OrderId, action: Action }

pub data Amend { id: OrderId, terms: Terms }

// A buy or sell, on the terms that are in force.
pub data LimitOrder { id: OrderId, side: Side, quantity: Quantity, limit: Price }

// A trade between an incoming order and `maker`, which was resting in the book.
pub data Fill { maker: LimitOrder, quantity: Quantity, price: Price }

// What came of matching an order. The fills are shared, since the answer to each resend has them.
pub type Outcome =
  | traded(Frozen<List<Fill>>)
  | cancelled_by(OrderId)  // A buy or sell whose cancel came first.
  | too_late
  | superseded
  | cancelled_in_advance
  | amended_in_advance
  | cancelled(shares: Quantity)
  | kept_its_place
  | lost_its_place

pub fn Outcome.of_fills(take fills: List<Fill>) -> Outcome { :traded(Frozen.of(fills)) }

pub fn LimitOrder.new(id: OrderId, side: Side, terms: Terms) -> LimitOrder {
  LimitOrder { id, side, quantity: terms.quantity, limit: terms.limit }
}

pub fn LimitOrder.accepts(self, price: Price) -> Bool {
  match @side {
    :buy => price <= @limit
    :sell => price >= @limit
  }
}
