// Matches each order once. An order that's sent again takes another slot in the log, and gets the
// answer that it got the first time.
import ./book { Book }
import ./orders { Fill, Order, OrderId }

pub type Matcher {
  pub readonly book: Book = Book(),
  pub readonly outcomes: Map<OrderId, List<Fill>> = Map(),
  pub readonly offered: ProofOnly<List<Order>> = proof_only([]),
}
  claim every id: OrderId { @outcomes.has(id) == @offered.any(order => order.id == id) }
  // The book and the answers depend only on the sequence of orders, so any leader gets the same.
  claim identical(book_after(@offered), @book)
  claim every id: OrderId { @outcomes.get(id) == trades_of(id, @offered) }

// The book that comes of placing each of these orders in turn, and skipping the repeats.
spec fn book_after(orders: [Order]) -> Book? {
  last = orders.last() else return Book()
  earlier = orders[..orders.size - 1]
  book = try book_after(earlier)
  if earlier.any(order => order.id == last.id) { book } else { (try placed(book, last)).0 }
}

// What an order trades when it's first placed in that book.
pub spec fn trades_of(id: OrderId, orders: [Order]) -> List<Fill>? {
  last = try orders.last()
  earlier = orders[..orders.size - 1]
  if last.id != id or earlier.any(order => order.id == id) { return trades_of(id, earlier) }
  (try placed(try book_after(earlier), last)).1
}

// Later orders don't change an order's trades.
pub proof fn trades_are_final(id: OrderId, orders: [Order], later: [Order]) {
  require orders.any(order => order.id == id)
  claim trades_of(id, orders + later) == trades_of(id, orders)

  if later.size > 0 { trades_are_final(id, orders, later[..later.size - 1]) }
}

// This is for claims, which can't edit a book. To them it's none if placing the order panics.
fn placed(take book: Book, order: Order) -> (Book, List<Fill>)? {
  fills = book.place(order)
  (book, fills)
}

pub fn Matcher.new() -> Matcher { Matcher {} }

pub fn Matcher.offer(edit self, order: Order) -> List<Fill> {
  claim @offered == old @offered + [order]

  // An order that was offered before leaves the book as it is.
  claim if (old @offered).has(order) { identical(@book, old @book) }

  // An order's answer never changes.
  claim @outcomes.get(order.id) == result
  claim every id, fills in old @outcomes { @outcomes.get(id) == fills }

  @offered = proof_only(@offered + [order])
  if @outcomes.get(order.id) is some(earlier) { return earlier }
  fills = @book.place(order)
  @outcomes[order.id] = fills
  fills
}

test "a repeated order gets its first answer, and doesn't trade again" {
  ask = Order { id: 1, side: :sell, quantity: 10, limit: 5.00 }
  bid = Order { id: 2, side: :buy, quantity: 4, limit: 5.00 }
  var matcher = Matcher()
  for _ in 0..2 {
    expect matcher.offer(ask).is_empty()
    expect matcher.offer(bid) == [Fill { maker: ask, quantity: 4, price: 5.00 }]
    expect matcher.book.queue(:sell).map(resting => resting.left) == [6]
  }
}
