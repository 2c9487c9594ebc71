// What each kind of order does to the book. A cancel or amend may come before its target.
part market_rules

import ./book { Book, shares_left, stems_from }
import ./by_id { ById }
import ./ledger {
  Matched, as_placed, in_force, is_cancelled, is_within_terms, latest_amend, shares_traded,
}
import ./orders { Amend, Fill, LimitOrder, Order, OrderId, Outcome, Side, Terms }

pub type Market {
  pub readonly book: Book = Book(),
  pub readonly outcomes: ById<Outcome> = ById(),
  // For each order that was cancelled in advance, the cancel that did it.
  early_cancels: Map<OrderId, OrderId> = Map(),
  // For each order that was amended, the last amend to take effect.
  amends: Map<OrderId, Amend> = Map(),
}
  claim every id: OrderId {
    if @book.resting.has(id) { @outcomes.has(id) and not @early_cancels.has(id) }
  }

pub fn Market.new() -> Market { Market {} }

pub fn Market.apply(edit self, order: Order) -> Outcome {
  require not @outcomes.has(order.id)
  claim @is_step_from(old self, Matched { order, outcome: result })
  claim every id: OrderId {
    @outcomes.get(id) == if id == order.id { some(result) } else { (old @outcomes).get(id) }
  }

  // Unless its cancel came first, a buy or sell goes to the book, whose claims say how it trades.
  claim if order.action is :place(side, terms) and not @early_cancels.has(order.id) {
    placed(old @book, LimitOrder(order.id, side, @amends.get(order.id)?.terms else terms))
        is some((book, fills))
      and identical(@book, book)
      and result == Outcome.of_fills(fills)
  }

  claim if result is :too_late | :superseded {
    identical(@book, old @book) and @early_cancels == old @early_cancels and @amends == old @amends
  }

  outcome: Outcome = match order.action {
    :place(side, terms) => match @early_cancels.get(order.id) {
      some(cancel) => :cancelled_by(cancel)
      none => {
        latest = @amends.get(order.id)?.terms else terms
        Outcome.of_fills(@book.place(LimitOrder(order.id, side, latest)))
      }
    }
    :cancel(target) => @cancel(order.id, target)
    :amend(target, terms) => @amend(order.id, target, terms)
  }

  @outcomes.put(order.id, outcome)
  outcome
}

// This is for claims, which can't edit a book. To them it's none if placing the order panics.
fn placed(take book: Book, order: LimitOrder) -> (Book, List<Fill>)? {
  if book.resting.has(order.id) { return none }
  fills = book.place(order)
  (book, fills)
}

// The order is wholly traded or cancelled, even in advance.
fn Market.is_finished(self, id: OrderId) -> Bool {
  @early_cancels.has(id) or (@outcomes.has(id) and not @book.resting.has(id))
}

fn Market.cancel(edit self, id: OrderId, target: OrderId) -> Outcome {
  if @is_finished(target) { return :too_late }
  resting = @book.resting.get(target) else {
    @early_cancels[target] = id
    return :cancelled_in_advance
  }

  @book.withdraw(target)
  :cancelled(resting.left)
}

fn Market.amend(edit self, id: OrderId, target: OrderId, terms: Terms) -> Outcome {
  if @is_finished(target) { return :too_late }

  // Ids follow the script, so a resend can't undo the trader's later wishes.
  if @amends.get(target) is some(other) and other.id > id { return :superseded }
  @amends[target] = Amend { id, terms }

  resting = @book.resting.get(target) else return :amended_in_advance
  if terms.quantity <= resting.traded() {
    @book.withdraw(target)
    return :cancelled(resting.left)
  }

  if terms.limit == resting.order.limit and terms.quantity <= resting.order.quantity {
    @book.reduce(target, terms.quantity)
    return :kept_its_place
  }

  @book.withdraw(target)
  fills = @book.place(LimitOrder(target, resting.order.side, terms), resting.traded())
  if fills.is_empty() { :lost_its_place } else { Outcome.of_fills(fills) }
}
