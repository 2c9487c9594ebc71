// Matches each order once. An order that's sent again takes another slot in the log, and gets the
// answer that it got the first time.
import ./ledger { Matched, is_cancelled, is_within_terms, shares_traded }
import ./market { Market, step_keeps_rules }
import ./orders { Fill, LimitOrder, Order, OrderId, Outcome, Terms }

pub type Matcher {
  pub readonly market: Market = Market(),
  pub readonly offered: ProofOnly<List<Order>> = proof_only([]),
  // The same without the repeats, and with what came of each.
  pub readonly ledger: ProofOnly<List<Matched>> = proof_only([]),
}
  claim every id: OrderId {
    @market.outcomes.has(id) == @offered.any(order => order.id == id)
  }
  // The book and the answers depend only on the sequence of orders, so any leader gets the same.
  claim identical(market_after(@offered), @market)
  claim every id: OrderId { @market.outcomes.get(id) == outcome_of(id, @offered) }
  claim @market.is_true_to(@ledger)

// The market that comes of applying each of these orders in turn, and skipping the repeats.
spec fn market_after(orders: [Order]) -> Market? {
  last = orders.last() else return Market()
  earlier = orders[..orders.size - 1]
  market = try market_after(earlier)
  if earlier.any(order => order.id == last.id) { market } else { (try applied(market, last)).0 }
}

// What comes of an order when it's first applied to that market.
pub spec fn outcome_of(id: OrderId, orders: [Order]) -> Outcome? {
  last = try orders.last()
  earlier = orders[..orders.size - 1]
  if last.id != id or earlier.any(order => order.id == id) { return outcome_of(id, earlier) }
  (try applied(try market_after(earlier), last)).1
}

// Later orders don't change an order's outcome.
pub proof fn outcome_is_final(id: OrderId, orders: [Order], later: [Order]) {
  require orders.any(order => order.id == id)
  claim outcome_of(id, orders + later) == outcome_of(id, orders)

  if later.size > 0 { outcome_is_final(id, orders, later[..later.size - 1]) }
}

// The order has no result, has traded nothing, and isn't in the book.
pub spec fn Matcher.has_no_trace_of(self, id: OrderId) -> Bool {
  not @market.outcomes.has(id)
    and shares_traded(@ledger, id) == 0
    and not @market.book.resting.has(id)
}

// This is for claims, which can't edit a market. To them it's none if applying the order panics.
fn applied(take market: Market, order: Order) -> (Market, Outcome)? {
  outcome = market.apply(order)
  (market, outcome)
}

pub fn Matcher.new() -> Matcher { Matcher {} }

pub fn Matcher.offer(edit self, order: Order) -> Outcome {
  claim @offered == old @offered + [order]

  // An order that was offered before changes nothing.
  spec is_repeat = (old @offered).any(earlier => earlier.id == order.id)
  claim if is_repeat { identical(@market, old @market) }
  claim @ledger
    == if is_repeat { old @ledger } else { old @ledger + [Matched { order, outcome: result }] }

  // Once a cancel has been matched, its target never trades or rests again.
  claim every id: OrderId {
    if is_cancelled(@ledger, id) {
      shares_traded(@ledger, id) == shares_traded(old @ledger, id)
        and not @market.book.resting.has(id)
    }
  }

  // Neither party to a trade goes past the total or the limit that's in force for it.
  claim if not is_repeat and result is :traded(fills) {
    every fill in fills {
      is_within_terms(@ledger, Matched { order, outcome: result }.subject(), fill.price)
        and is_within_terms(@ledger, fill.maker.id, fill.price)
    }
  }

  // An order's answer never changes.
  claim @market.outcomes.get(order.id) == result
  claim every id: OrderId {
    if (old @market.outcomes).get(id) is some(earlier) { @market.outcomes.get(id) == earlier }
  }

  @offered = proof_only(@offered + [order])
  if @market.outcomes.get(order.id) is some(earlier) { return earlier }
  outcome = @market.apply(order)
  spec turn = Matched { order, outcome }
  proof step_keeps_rules(old @market, @market, @ledger, turn)
  @ledger = proof_only(@ledger + [turn])
  outcome
}

test "a repeated order gets its first answer, and doesn't trade again" {
  ask = Order { id: 1, action: :place(:sell, Terms { quantity: 10, limit: 5.00 }) }
  bid = Order { id: 2, action: :place(:buy, Terms { quantity: 4, limit: 5.00 }) }
  maker = LimitOrder { id: 1, side: :sell, quantity: 10, limit: 5.00 }
  var matcher = Matcher()
  for _ in 0..2 {
    expect matcher.offer(ask) == Outcome.of_fills([])
    expect matcher.offer(bid) == Outcome.of_fills([Fill { maker, quantity: 4, price: 5.00 }])
    expect matcher.market.book.queue(:sell).map(resting => resting.left) == [6]
  }
}
