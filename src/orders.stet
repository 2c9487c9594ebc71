// What traders ask for, and what they get.

pub type Money = Decimal(2)
pub type Price = Money where it > 0
pub type Quantity = Int where it >= 1
pub type Side = buy | sell

// An order keeps its id when it's sent again.
pub type OrderId = Size

pub data Order { id: OrderId, side: Side, quantity: Quantity, limit: Price }

// A trade between an incoming order and `maker`, which was resting in the book.
pub data Fill { maker: Order, quantity: Quantity, price: Price }

pub fn Order.accepts(self, price: Price) -> Bool {
  match @side {
    :buy => price <= @limit
    :sell => price >= @limit
  }
}
