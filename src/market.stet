// What each kind of order does to the book. A cancel or amend may come before its target.
import ./book { Book }
import ./orders { LimitOrder, Order, OrderId, Outcome, Side, Terms }

data Amend { id: OrderId, terms: Terms }

pub type Market {
  pub readonly book: Book = Book(),
  pub readonly outcomes: Map<OrderId, Outcome> = Map(),
  // For each order that was cancelled in advance, the cancel that did it.
  early_cancels: Map<OrderId, OrderId> = Map(),
  // For each order that was amended, the last amend to take effect.
  amends: Map<OrderId, Amend> = Map(),
}

pub fn Market.new() -> Market { Market {} }

pub fn Market.apply(edit self, order: Order) -> Outcome {
  require not @outcomes.has(order.id), not @book.resting.has(order.id)

  outcome = match order.action {
    :place(side, terms) => @place(order.id, side, terms)
    :cancel(target) => @cancel(order.id, target)
    :amend(target, terms) => @amend(order.id, target, terms)
  }

  @outcomes[order.id] = outcome
  outcome
}

// The order is wholly traded or cancelled, even in advance.
fn Market.is_finished(self, id: OrderId) -> Bool {
  @early_cancels.has(id) or (@outcomes.has(id) and not @book.resting.has(id))
}

fn Market.place(edit self, id: OrderId, side: Side, terms: Terms) -> Outcome {
  if @early_cancels.get(id) is some(cancel) { return :cancelled_by(cancel) }
  :traded(@book.place(LimitOrder(id, side, @amends.get(id)?.terms else terms)))
}

fn Market.cancel(edit self, id: OrderId, target: OrderId) -> Outcome {
  if @is_finished(target) { return :too_late }
  resting = @book.resting.get(target) else {
    @early_cancels[target] = id
    return :cancelled_in_advance
  }

  @book.withdraw(target)
  :cancelled(resting.left)
}

fn Market.amend(edit self, id: OrderId, target: OrderId, terms: Terms) -> Outcome {
  if @is_finished(target) { return :too_late }

  // Ids follow the script, so a resend can't undo the trader's later wishes.
  if @amends.get(target) is some(other) and other.id > id { return :superseded }
  @amends[target] = Amend { id, terms }

  resting = @book.resting.get(target) else return :amended_in_advance
  if terms.quantity <= resting.traded() {
    @book.withdraw(target)
    return :cancelled(resting.left)
  }

  if terms.limit == resting.order.limit and terms.quantity <= resting.order.quantity {
    @book.reduce(target, terms.quantity)
    return :kept_its_place
  }

  @book.withdraw(target)
  fills = @book.place(LimitOrder(target, resting.order.side, terms), resting.traded())
  if fills.is_empty() { :lost_its_place } else { :traded(fills) }
}
