import random
import ./matcher { Matcher }
import ./orders { Price }
import ./samples { random_order }

// All that the model knows of one buy or sell.
type Standing {
  order: LimitOrder,
  traded: Int = 0,
  is_matched: Bool = false,
  cancelled_by: OrderId? = none,
  amends: List<OrderId> = [],
}

// The rules under "Cancels and amends" in README.md, word for word. It trades a share at a time,
// and its queue is oldest first.
type Model { orders: Map<OrderId, Standing> = Map(), queue: List<OrderId> = [] }

fn Model.new(script: [Order]) -> Model {
  var model = Model {}
  for Order { id, action } in script {
    :place(side, Terms { quantity, limit }) = action else continue
    model.orders[id] = Standing { order: LimitOrder { id, side, quantity, limit } }
  }

  model
}

fn Model.left(self, id: OrderId) -> Int { @orders[id].order.quantity - @orders[id].traded }

fn Model.side(self, side: Side) -> List<LimitOrder> {
  @queue
    .map(id => @orders[id].order)
    .filter(order => order.side == side)
    .sorted_by(order => if side is :buy { -order.limit.units } else { order.limit.units })
}

fn Model.trade(edit self, id: OrderId) -> List<Fill> {
  order = @orders[id].order
  var fills = List<Fill>()
  while @left(id) > 0 {
    makers = @side(if order.side is :buy { :sell } else { :buy })
    maker = makers.first() else break
    (bid, ask) = if order.side is :buy { (order, maker) } else { (maker, order) }
    if bid.limit < ask.limit { break }
    for party in [id, maker.id] { @orders[party].traded += 1 }
    if @left(maker.id) == 0 { @queue.retain(other => other != maker.id) }
    if fills.last()?.maker == maker {
      fills[fills.size - 1].quantity += 1
    } else {
      fills.push(Fill { maker, quantity: 1, price: maker.limit })
    }
  }

  if @left(id) > 0 { @queue.push(id) }
  fills
}

fn Model.apply(edit self, order: Order) -> Outcome {
  match order.action {
    :place(_, _) => {
      @orders[order.id].is_matched = true
      if @orders[order.id].cancelled_by is some(cancel) { return :cancelled_by(cancel) }
      Outcome.of_fills(@trade(order.id))
    }
    :cancel(target) => @change(order.id, target, none)
    :amend(target, terms) => @change(order.id, target, terms)
  }
}

fn Model.change(edit self, id: OrderId, target: OrderId, amended: Terms?) -> Outcome {
  before = copy @orders[target]
  left = @left(target)
  if left == 0 or before.cancelled_by is not none { return :too_late }
  if amended is some(Terms { quantity, limit }) {
    @orders[target].amends.push(id)
    if before.amends.any(other => other > id) { return :superseded }
    @orders[target].order = LimitOrder { ..before.order, quantity, limit }
    if not before.is_matched { return :amended_in_advance }
    if quantity > before.traded {
      if limit == before.order.limit and quantity <= before.order.quantity {
        return :kept_its_place
      }

      @queue.retain(other => other != target)
      fills = @trade(target)
      return if fills.is_empty() { :lost_its_place } else { Outcome.of_fills(fills) }
    }
  }

  @orders[target].cancelled_by = id
  @queue.retain(other => other != target)
  if before.is_matched { :cancelled(left) } else { :cancelled_in_advance }
}

test "matching agrees with a model, however orders are overtaken or repeated" (seed: u64) {
  var rng = random.new(seed), script = List<Order>(), log = List<Order>()
  for _ in 0..60 { script.push(random_order(script, edit rng)) }

  disorder = rng.float()
  for order in script {
    log.insert(if rng.chance(disorder) { rng.between(0, log.size) } else { log.size }, order)
    if rng.chance(0.2) { log.push(script[rng.between(0, order.id)]) }
  }

  var matcher = Matcher(), model = Model(script), expected = Map<OrderId, Outcome>()
  for order in log {
    if not expected.has(order.id) { expected[order.id] = model.apply(order) }
    expect matcher.offer(order) == expected[order.id]
    for side in Side.all {
      expect matcher.market.book.queue(side).map(resting => (resting.order, Int(resting.left)))
        == model.side(side).map(resting => (resting, model.left(resting.id)))
    }
  }
}

test "an order that has traded can be amended to the largest total and price" {
  most = Terms { quantity: Int.max_value(), limit: Price.units(Int.max_value()) }
  var market = Market()
  _ = market.apply(Order { id: 0, action: :place(:buy, Terms { quantity: 5, limit: 1.00 }) })
  _ = market.apply(Order { id: 1, action: :place(:sell, Terms { quantity: 2, limit: 1.00 }) })
  expect market.apply(Order { id: 2, action: :amend(0, most) }) == :lost_its_place
  expect market.apply(Order { id: 3, action: :cancel(0) }) == :cancelled(most.quantity - 2)
}
