// A limit order book, which matches by price and then by time.
import ./by_id { ById }
import ./orders { Fill, LimitOrder, OrderId, Price, Quantity, Side }

pub data Resting { order: LimitOrder, left: Quantity, arrival: Size }

// An order's place in a queue. A heap can only give up its first item, so the ticket of an order
// that has been withdrawn stays until it comes to the front, and is thrown away then.
type Ticket { id: OrderId, side: Side, limit: Price, arrival: Size }

pub type Book {
  pub readonly resting: ById<Resting> = ById(),
  bids: Heap<Ticket> = Heap(),
  asks: Heap<Ticket> = Heap(),
  arrivals: Size = 0,
}
  claim every id: OrderId {
    if @resting.get(id) is some(each) {
      each.order.id == id and each.left <= each.order.quantity and each.arrival < @arrivals
    }
  }
  claim is_queue_for(@bids.items(), :buy, @resting) and is_queue_for(@asks.items(), :sell, @resting)

pub fn Book.new() -> Book { Book {} }

// Trades as much of the order as its limit allows, and leaves the rest in the book. The shares that
// it has already `traded` count toward its quantity.
pub fn Book.place(edit self, order: LimitOrder, traded: Int = 0) -> List<Fill> {
  require 0 <= traded < order.quantity
  proved require not @resting.has(order.id)

  // Each trade has a buyer and a seller, and its price is within the limits of both.
  claim every fill in result {
    match order.side {
      :buy => fill.maker.side == :sell and fill.maker.limit <= fill.price <= order.limit
      :sell => fill.maker.side == :buy and order.limit <= fill.price <= fill.maker.limit
    }
  }

  claim traded + result.sum(fill => fill.quantity) <= order.quantity

  // No order gains or loses a share: each one is either traded or still resting.
  claim every id: OrderId {
    shares_left(@resting, id) + shares_taken(result, id)
      == shares_left(old @resting, id)
        + if id == order.id {
          order.quantity - traded - result.sum(fill => fill.quantity)
        } else {
          0
        }
  }

  // The best price trades first, and then the earliest order.
  claim takes_turns(old @resting, result)

  // What's left of the order only rests if nothing more in the book is within its limit.
  claim traded + result.sum(fill => fill.quantity) == order.quantity or every id: OrderId {
    if @resting.get(id) is some(maker) {
      maker.order.side == order.side
        or if order.side is :buy {
          maker.order.limit > order.limit
        } else {
          maker.order.limit < order.limit
        }
    }
  }

  // The order joins the back of the queue, and no other loses or gains a place.
  claim @arrivals == old @arrivals + 1
  claim every id: OrderId {
    if @resting.get(id) is some(each) {
      if id == order.id {
        each.order == order and each.arrival == old @arrivals
      } else {
        stems_from(old @resting, id, each)
      }
    }
  }

  wanted = order.quantity - traded
  fills = match order.side {
    :buy => trade(edit @asks, edit @resting, order, wanted)
    :sell => trade(edit @bids, edit @resting, order, wanted)
  }

  if Quantity.of(wanted - fills.sum(fill => fill.quantity)) is some(left) {
    rest = Resting { order, left, arrival: @arrivals }
    edit own_side = if order.side is :buy { @bids } else { @asks }
    own_side.push(rest.ticket(), goes_before)
    @resting.put(order.id, rest)
  }

  @arrivals += 1
  fills
}

// Takes what's left of an order out of the book.
pub fn Book.withdraw(edit self, id: OrderId) {
  claim not @resting.has(id)
  claim every other: OrderId {
    other == id or @resting.get(other) == (old @resting).get(other)
  }

  @resting.remove(id)
}

// Lowers a resting order's quantity. It keeps its place, and what it has traded still counts.
pub fn Book.reduce(edit self, id: OrderId, quantity: Quantity) {
  require @resting.get(id) is some(each) and each.traded() < quantity <= each.order.quantity
  claim (old @resting).get(id) is some(before)
    and @resting.get(id) is some(after)
    and after.order == LimitOrder { ..before.order, quantity }
    and after.traded() == before.traded()
    and after.arrival == before.arrival
  claim every other: OrderId {
    other == id or @resting.get(other) == (old @resting).get(other)
  }

  was = @resting.get(id) else panic("the order is resting")
  order = LimitOrder { ..was.order, quantity }
  @resting.put(id, Resting { ..was, order, left: quantity - was.traded() })
}

// The resting orders of one side, in the order in which they would trade.
pub fn Book.queue(self, side: Side) -> List<Resting> {
  var queue = @resting.values.filter_map(each => if each?.order.side == side { each } else { none })
  queue.sort_with((a, b) => goes_before(a.ticket(), b.ticket()))
  queue
}

pub fn Resting.traded(self) -> Int { @order.quantity - @left }

fn trade(
  edit queue: Heap<Ticket>,
  edit makers: ById<Resting>,
  order: LimitOrder,
  shares: Quantity,
) -> List<Fill> {
  spec side = if order.side is :buy { Side.sell } else { Side.buy }
  proved require is_queue_for(queue.items(), side, makers)
  proved require every id: OrderId {
    if makers.get(id) is some(maker) { maker.order.id == id }
  }

  claim is_queue_for(queue.items(), side, makers)
  claim takes_turns(old makers, result)
  claim every fill in result { fill.maker.side == side and order.accepts(fill.price) }
  claim every id: OrderId {
    if makers.get(id) is some(maker) { stems_from(old makers, id, maker) }
  }

  claim result.sum(fill => fill.quantity) <= shares
  claim result.sum(fill => fill.quantity) == shares or every id: OrderId {
    if makers.get(id) is some(maker) {
      maker.order.side != side or not order.accepts(maker.order.limit)
    }
  }

  claim every id: OrderId {
    shares_left(makers, id) + shares_taken(result, id) == shares_left(old makers, id)
  }

  var fills = List<Fill>(), wanted: Int = shares
  while wanted > 0 and queue.peek() is some(next) and order.accepts(next.limit) {
    invariant is_queue_for(queue.items(), side, makers)
    invariant wanted >= 0 and wanted == shares - fills.sum(fill => fill.quantity)
    invariant takes_turns(old makers, fills)
    invariant every fill in fills { fill.maker.side == side and order.accepts(fill.price) }
    invariant every id: OrderId {
      if makers.get(id) is some(maker) { stems_from(old makers, id, maker) }
    }

    invariant wanted == 0 or every id: OrderId {
      if (old makers).get(id) is some(maker) {
        if makers.has(id) { makers.get(id) == maker } else { is_used_up(maker, fills, fills.size) }
      }
    }

    invariant every id: OrderId {
      shares_left(makers, id) + shares_taken(fills, id) == shares_left(old makers, id)
    }

    if makers.get(next.id) is some(best) and best.ticket() == next {
      quantity = min(wanted, best.left)
      fills.push(Fill { maker: best.order, quantity, price: best.order.limit })
      wanted -= quantity
      if Quantity.of(best.left - quantity) is some(left) {
        makers.put(next.id, Resting { ..best, left })
        continue
      }

      makers.remove(next.id)
    }

    queue.pop(goes_before)
  }

  fills
}

fn Resting.ticket(self) -> Ticket {
  Ticket { id: @order.id, side: @order.side, limit: @order.limit, arrival: @arrival }
}

fn goes_before(a: Ticket, b: Ticket) -> Bool { a.rank() < b.rank() }

fn Ticket.rank(self) -> (Int, Int) {
  cents = @limit.units
  (if @side is :buy { -cents } else { cents }, @arrival)
}

// The tickets are a heap for this side, and each of its resting orders has one.
spec fn is_queue_for(tickets: [Ticket], side: Side, resting: ById<Resting>) -> Bool {
  is_heap(tickets, goes_before)
    and (every ticket in tickets { ticket.side == side })
    and every id: OrderId {
      if resting.get(id) is some(each) and each.order.side == side { tickets.has(each.ticket()) }
    }
}

// Each trade is with one of `makers` at its own price, and all who are ahead of it have had theirs.
spec fn takes_turns(makers: ById<Resting>, fills: [Fill]) -> Bool {
  every turn, fill in fills {
    makers.get(fill.maker.id) is some(maker)
      and fill.maker == maker.order
      and fill.price == maker.order.limit
      and every id: OrderId {
        if makers.get(id) is some(rival) {
          if is_ahead_of(rival, maker) { is_used_up(rival, fills, turn) }
        }
      }
  }
}

spec fn is_ahead_of(rival: Resting, maker: Resting) -> Bool {
  if rival.order.side != maker.order.side { return false }
  if rival.order.limit == maker.order.limit { return rival.arrival < maker.arrival }
  match maker.order.side {
    :buy => rival.order.limit > maker.order.limit
    :sell => rival.order.limit < maker.order.limit
  }
}

// One of the trades before this turn took all of the maker's shares.
spec fn is_used_up(maker: Resting, fills: [Fill], turn: Int) -> Bool {
  any earlier, fill in fills {
    earlier < turn and fill.maker == maker.order and fill.quantity == maker.left
  }
}

pub spec fn stems_from(before: ById<Resting>, id: OrderId, resting: Resting) -> Bool {
  before.get(id) is some(earlier)
    and earlier.order == resting.order
    and earlier.arrival == resting.arrival
    and earlier.left >= resting.left
}

pub spec fn shares_left(resting: ById<Resting>, id: OrderId) -> Int { resting.get(id)?.left else 0 }

pub spec fn shares_taken(fills: [Fill], id: OrderId) -> Int {
  fills.sum(fill => if fill.maker.id == id { fill.quantity } else { 0 })
}
