// A limit order book, which matches by price and then by time.
import ./orders { Fill, Order, OrderId, Quantity, Side }

pub data Resting { order: Order, left: Quantity, arrival: Size }

pub type Book { bids: Heap<Resting> = Heap(), asks: Heap<Resting> = Heap(), arrivals: Size = 0 }
  claim every bid in @bids.items() { bid.order.side == :buy }
  claim every ask in @asks.items() { ask.order.side == :sell }

pub fn Book.new() -> Book { Book {} }

// Trades as much of the order as its limit allows, and leaves the rest in the book.
pub fn Book.place(edit self, order: Order) -> List<Fill> {
  // Each trade has a buyer and a seller, and its price is within the limits of both.
  claim every fill in result {
    match order.side {
      :buy => fill.maker.side == :sell and fill.maker.limit <= fill.price <= order.limit
      :sell => fill.maker.side == :buy and order.limit <= fill.price <= fill.maker.limit
    }
  }

  claim result.sum(fill => fill.quantity) <= order.quantity

  // No order gains or loses a share: each one is either traded or still resting.
  claim every id: OrderId {
    @shares_of(id) + shares_taken(result, id)
      == (old self).shares_of(id)
        + if id == order.id { order.quantity - result.sum(fill => fill.quantity) } else { 0 }
  }

  fills = match order.side {
    :buy => trade(edit @asks, order)
    :sell => trade(edit @bids, order)
  }

  if Quantity.of(order.quantity - fills.sum(fill => fill.quantity)) is some(left) {
    edit own_side = if order.side is :buy { @bids } else { @asks }
    own_side.push(Resting { order, left, arrival: @arrivals }, goes_before)
  }

  @arrivals += 1
  fills
}

// The resting orders of one side, in the order in which they would trade.
pub fn Book.queue(self, side: Side) -> List<Resting> {
  var queue = copy if side is :buy { @bids.unordered() } else { @asks.unordered() }
  queue.sort_with(goes_before)
  queue
}

fn trade(edit makers: Heap<Resting>, order: Order) -> List<Fill> {
  claim every id: OrderId {
    shares_left(makers.items(), id) + shares_taken(result, id)
      == shares_left((old makers).items(), id)
  }

  var fills = List<Fill>(), wanted: Int = order.quantity
  while wanted > 0 and makers.peek() is some(next) and order.accepts(next.order.limit) {
    invariant every id: OrderId {
      shares_left(makers.items(), id) + shares_taken(fills, id)
        == shares_left((old makers).items(), id)
    }

    best = makers.pop(goes_before) else panic("the heap has a first item")
    quantity = min(wanted, best.left)
    fills.push(Fill { maker: best.order, quantity, price: best.order.limit })
    wanted -= quantity
    if Quantity.of(best.left - quantity) is some(left) {
      makers.push(Resting { ..best, left }, goes_before)
    }
  }

  fills
}

fn goes_before(a: Resting, b: Resting) -> Bool { a.rank() < b.rank() }

fn Resting.rank(self) -> (Int, Int) {
  cents = @order.limit.units
  (if @order.side is :buy { -cents } else { cents }, @arrival)
}

spec fn Book.shares_of(self, id: OrderId) -> Int {
  shares_left(@bids.items(), id) + shares_left(@asks.items(), id)
}

spec fn shares_left(side: [Resting], id: OrderId) -> Int {
  side.sum(resting => if resting.order.id == id { resting.left } else { 0 })
}

spec fn shares_taken(fills: [Fill], id: OrderId) -> Int {
  fills.sum(fill => if fill.maker.id == id { fill.quantity } else { 0 })
}
