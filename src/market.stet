// What each kind of order does to the book. A cancel may come before its target.
import ./book { Book }
import ./orders { LimitOrder, Order, OrderId, Outcome, Side, Terms }

pub type Market {
  pub readonly book: Book = Book(),
  pub readonly outcomes: Map<OrderId, Outcome> = Map(),
  // For each order that was cancelled in advance, the cancel that did it.
  early_cancels: Map<OrderId, OrderId> = Map(),
}

pub fn Market.new() -> Market { Market {} }

pub fn Market.apply(edit self, order: Order) -> Outcome {
  require not @outcomes.has(order.id)

  outcome = match order.action {
    :place(side, terms) => @place(order.id, side, terms)
    :cancel(target) => @cancel(order.id, target)
  }

  @outcomes[order.id] = outcome
  outcome
}

// The order is wholly traded or cancelled, even in advance.
fn Market.is_finished(self, id: OrderId) -> Bool {
  @early_cancels.has(id) or (@outcomes.has(id) and not @book.resting.has(id))
}

fn Market.place(edit self, id: OrderId, side: Side, terms: Terms) -> Outcome {
  if @early_cancels.get(id) is some(cancel) { return :cancelled_by(cancel) }
  Terms { quantity, limit } = terms
  :traded(@book.place(LimitOrder { id, side, quantity, limit }))
}

fn Market.cancel(edit self, id: OrderId, target: OrderId) -> Outcome {
  if @is_finished(target) { return :too_late }
  resting = @book.resting.get(target) else {
    @early_cancels[target] = id
    return :cancelled_in_advance
  }

  @book.withdraw(target)
  :cancelled(resting.left)
}
