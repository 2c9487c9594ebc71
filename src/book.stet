// A limit order book, which matches by price and then by time.
import ./orders { Fill, Order, OrderId, Quantity, Side }

pub data Resting { order: Order, left: Quantity, arrival: Size }

pub type Book { bids: Heap<Resting> = Heap(), asks: Heap<Resting> = Heap(), arrivals: Size = 0 }
  claim every bid in @bids.items() { bid.order.side == :buy and bid.arrival < @arrivals }
  claim every ask in @asks.items() { ask.order.side == :sell and ask.arrival < @arrivals }
  claim is_heap(@bids.items(), goes_before) and is_heap(@asks.items(), goes_before)

pub fn Book.new() -> Book { Book {} }

// Trades as much of the order as its limit allows, and leaves the rest in the book.
pub fn Book.place(edit self, order: Order) -> List<Fill> {
  // Each trade has a buyer and a seller, and its price is within the limits of both.
  claim every fill in result {
    match order.side {
      :buy => fill.maker.side == :sell and fill.maker.limit <= fill.price <= order.limit
      :sell => fill.maker.side == :buy and order.limit <= fill.price <= fill.maker.limit
    }
  }

  claim result.sum(fill => fill.quantity) <= order.quantity

  // No order gains or loses a share: each one is either traded or still resting.
  claim every id: OrderId {
    @shares_of(id) + shares_taken(result, id)
      == (old self).shares_of(id)
        + if id == order.id { order.quantity - result.sum(fill => fill.quantity) } else { 0 }
  }

  // The best price trades first, and then the earliest order.
  claim takes_turns((old self).facing(order), result)

  // What's left of the order only rests if nothing more in the book is within its limit.
  claim result.sum(fill => fill.quantity) == order.quantity or every maker in @facing(order) {
    if order.side is :buy {
      maker.order.limit > order.limit
    } else {
      maker.order.limit < order.limit
    }
  }

  // The order joins the back of the queue, and no other loses or gains a place.
  claim @arrivals == old @arrivals + 1
  claim every side: Side {
    every resting in @side(side) {
      (resting.order == order and resting.arrival == old @arrivals)
        or stems_from((old self).side(side), resting)
    }
  }

  fills = match order.side {
    :buy => trade(edit @asks, order)
    :sell => trade(edit @bids, order)
  }

  if Quantity.of(order.quantity - fills.sum(fill => fill.quantity)) is some(left) {
    edit own_side = if order.side is :buy { @bids } else { @asks }
    own_side.push(Resting { order, left, arrival: @arrivals }, goes_before)
  }

  @arrivals += 1
  fills
}

// The resting orders of one side, in the order in which they would trade.
pub fn Book.queue(self, side: Side) -> List<Resting> {
  var queue = copy if side is :buy { @bids.unordered() } else { @asks.unordered() }
  queue.sort_with(goes_before)
  queue
}

fn trade(edit makers: Heap<Resting>, order: Order) -> List<Fill> {
  proved require is_heap(makers.items(), goes_before)
  proved require every maker in makers.items() { maker.order.side != order.side }
  claim is_heap(makers.items(), goes_before)
  claim takes_turns((old makers).items(), result)
  claim every maker in makers.items() { stems_from((old makers).items(), maker) }
  claim result.sum(fill => fill.quantity) == order.quantity
    or every maker in makers.items() { not order.accepts(maker.order.limit) }
  claim every id: OrderId {
    shares_left(makers.items(), id) + shares_taken(result, id)
      == shares_left((old makers).items(), id)
  }

  var fills = List<Fill>(), wanted: Int = order.quantity
  while wanted > 0 and makers.peek() is some(next) and order.accepts(next.order.limit) {
    invariant is_heap(makers.items(), goes_before)
    invariant wanted >= 0 and wanted == order.quantity - fills.sum(fill => fill.quantity)
    invariant takes_turns((old makers).items(), fills)
    invariant every maker in makers.items() { stems_from((old makers).items(), maker) }
    invariant wanted == 0 or every maker in makers.items() { (old makers).items().has(maker) }
    invariant wanted == 0 or every maker in (old makers).items() {
      makers.items().has(maker) or is_used_up(maker, fills, fills.size)
    }

    invariant every id: OrderId {
      shares_left(makers.items(), id) + shares_taken(fills, id)
        == shares_left((old makers).items(), id)
    }

    best = makers.pop(goes_before) else panic("the heap has a first item")
    quantity = min(wanted, best.left)
    fills.push(Fill { maker: best.order, quantity, price: best.order.limit })
    wanted -= quantity
    if Quantity.of(best.left - quantity) is some(left) {
      makers.push(Resting { ..best, left }, goes_before)
    }
  }

  fills
}

fn goes_before(a: Resting, b: Resting) -> Bool { a.rank() < b.rank() }

fn Resting.rank(self) -> (Int, Int) {
  cents = @order.limit.units
  (if @order.side is :buy { -cents } else { cents }, @arrival)
}

// Each trade is with one of `makers` at its own price, and all who are ahead of it have had theirs.
spec fn takes_turns(makers: [Resting], fills: [Fill]) -> Bool {
  every turn, fill in fills {
    any maker in makers {
      fill.maker == maker.order and fill.price == maker.order.limit and every rival in makers {
        if is_ahead_of(rival, maker) { is_used_up(rival, fills, turn) }
      }
    }
  }
}

spec fn is_ahead_of(rival: Resting, maker: Resting) -> Bool {
  if rival.order.limit == maker.order.limit { return rival.arrival < maker.arrival }
  match maker.order.side {
    :buy => rival.order.limit > maker.order.limit
    :sell => rival.order.limit < maker.order.limit
  }
}

// One of the trades before this turn took all of the maker's shares.
spec fn is_used_up(maker: Resting, fills: [Fill], turn: Int) -> Bool {
  any earlier, fill in fills {
    earlier < turn and fill.maker == maker.order and fill.quantity == maker.left
  }
}

spec fn stems_from(before: [Resting], resting: Resting) -> Bool {
  any earlier in before {
    earlier.order == resting.order and earlier.arrival == resting.arrival
  }
}

spec fn Book.side(self, side: Side) -> [Resting] {
  if side is :buy { @bids.items() } else { @asks.items() }
}

spec fn Book.facing(self, order: Order) -> [Resting] {
  if order.side is :buy { @asks.items() } else { @bids.items() }
}

spec fn Book.shares_of(self, id: OrderId) -> Int {
  shares_left(@bids.items(), id) + shares_left(@asks.items(), id)
}

spec fn shares_left(side: [Resting], id: OrderId) -> Int {
  side.sum(resting => if resting.order.id == id { resting.left } else { 0 })
}

spec fn shares_taken(fills: [Fill], id: OrderId) -> Int {
  fills.sum(fill => if fill.maker.id == id { fill.quantity } else { 0 })
}
