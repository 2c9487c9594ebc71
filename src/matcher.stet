// Matches each order once. An order that's sent again takes another slot in the log, and gets the
// answer that it got the first time.
import ./book { Book }
import ./orders { Fill, LimitOrder, Order, OrderId, Outcome, Terms }

pub type Matcher {
  pub readonly book: Book = Book(),
  pub readonly outcomes: Map<OrderId, Outcome> = Map(),
  pub readonly offered: ProofOnly<List<Order>> = proof_only([]),
}
  claim every id: OrderId { @outcomes.has(id) == @offered.any(order => order.id == id) }
  // The book and the answers depend only on the sequence of orders, so any leader gets the same.
  claim identical(book_after(@offered), @book)
  claim every id: OrderId { @outcomes.get(id) == outcome_of(id, @offered) }

// The book that comes of placing each of these orders in turn, and skipping the repeats.
spec fn book_after(orders: [Order]) -> Book? {
  last = orders.last() else return Book()
  earlier = orders[..orders.size - 1]
  book = try book_after(earlier)
  if earlier.any(order => order.id == last.id) { book } else { (try placed(book, last)).0 }
}

// What comes of an order when it's first placed in that book.
pub spec fn outcome_of(id: OrderId, orders: [Order]) -> Outcome? {
  last = try orders.last()
  earlier = orders[..orders.size - 1]
  if last.id != id or earlier.any(order => order.id == id) { return outcome_of(id, earlier) }
  (try placed(try book_after(earlier), last)).1
}

// Later orders don't change an order's outcome.
pub proof fn outcome_is_final(id: OrderId, orders: [Order], later: [Order]) {
  require orders.any(order => order.id == id)
  claim outcome_of(id, orders + later) == outcome_of(id, orders)

  if later.size > 0 { outcome_is_final(id, orders, later[..later.size - 1]) }
}

// This is for claims, which can't edit a book. To them it's none if placing the order panics.
fn placed(take book: Book, order: Order) -> (Book, Outcome)? {
  outcome = apply(edit book, order)
  (book, outcome)
}

fn apply(edit book: Book, order: Order) -> Outcome {
  match order.action {
    :place(side, Terms { quantity, limit }) =>
      :traded(book.place(LimitOrder { id: order.id, side, quantity, limit }))
  }
}

pub fn Matcher.new() -> Matcher { Matcher {} }

pub fn Matcher.offer(edit self, order: Order) -> Outcome {
  claim @offered == old @offered + [order]

  // An order that was offered before leaves the book as it is.
  claim if (old @offered).has(order) { identical(@book, old @book) }

  // An order's answer never changes.
  claim @outcomes.get(order.id) == result
  claim every id, earlier in old @outcomes { @outcomes.get(id) == earlier }

  @offered = proof_only(@offered + [order])
  if @outcomes.get(order.id) is some(earlier) { return earlier }
  outcome = apply(edit @book, order)
  @outcomes[order.id] = outcome
  outcome
}

test "a repeated order gets its first answer, and doesn't trade again" {
  ask = Order { id: 1, action: :place(:sell, Terms { quantity: 10, limit: 5.00 }) }
  bid = Order { id: 2, action: :place(:buy, Terms { quantity: 4, limit: 5.00 }) }
  maker = LimitOrder { id: 1, side: :sell, quantity: 10, limit: 5.00 }
  var matcher = Matcher()
  for _ in 0..2 {
    expect matcher.offer(ask) == :traded([])
    expect matcher.offer(bid) == :traded([Fill { maker, quantity: 4, price: 5.00 }])
    expect matcher.book.queue(:sell).map(resting => resting.left) == [6]
  }
}
