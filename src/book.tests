import ./orders { Price }

test "the best price trades first, and then the earliest order" {
  dear = LimitOrder { id: 1, side: :sell, quantity: 10, limit: 10.10 }
  early = LimitOrder { id: 2, side: :sell, quantity: 10, limit: 10.00 }
  late = LimitOrder { id: 3, side: :sell, quantity: 10, limit: 10.00 }
  var book = Book()
  for order in [dear, early, late] { expect book.place(order).is_empty() }

  expect book.place(LimitOrder { id: 4, side: :buy, quantity: 15, limit: 10.20 }) == [
    Fill { maker: early, quantity: 10, price: 10.00 },
    Fill { maker: late, quantity: 5, price: 10.00 },
  ]
  expect book.queue(:sell).map(ask => (ask.order, ask.left)) == [(late, 5), (dear, 10)]
  expect book.queue(:buy).is_empty()
}

test "the largest quantity and price trade without overflow" {
  most = Int.max_value()
  maker = LimitOrder { id: 1, side: :buy, quantity: most, limit: Price.units(most) }
  var book = Book()
  _ = book.place(maker)
  expect book.place(LimitOrder { id: 2, side: :sell, quantity: most, limit: 0.01 })
    == [Fill { maker, quantity: most, price: maker.limit }]
}

fn ask_for(id: OrderId, quantity: Quantity = 10) -> LimitOrder {
  LimitOrder { id, side: :sell, quantity, limit: 10.00 }
}

// Three asks at one price, of which the first has traded 4 shares.
fn three_asks() -> Book {
  var book = Book()
  for id in 1..=3 { _ = book.place(ask_for(id)) }
  _ = book.place(LimitOrder { id: 4, side: :buy, quantity: 4, limit: 10.00 })
  book
}

// Buys everything, and returns who sold how much.
fn Book.sweep(edit self) -> List<(Int, Int)> {
  fills = @place(LimitOrder { id: 5, side: :buy, quantity: 99, limit: 99.00 })
  fills.map(fill => (fill.maker.id, fill.quantity))
}

test "a withdrawn order doesn't trade, wherever it stood" {
  gone = each(1, 2, 3)
  var book = three_asks()
  book.withdraw(gone)
  expect book.queue(:sell).size == 2
  expect book.sweep() == [(1, 6), (2, 10), (3, 10)].filter(((id, _)) => id != gone)
}

test "an order that's placed again can't use its old ticket" {
  var book = three_asks()
  book.withdraw(1)
  expect book.place(ask_for(1, 11), traded: 4).is_empty()
  expect book.sweep() == [(2, 10), (3, 10), (1, 7)]
}

test "a reduced order keeps its place, and its trades count toward the new quantity" {
  var book = three_asks()
  book.reduce(1, 5)
  expect book.sweep() == [(1, 1), (2, 10), (3, 10)]
}

type Few = Int where 1 <= it <= 4

// The model keeps one item for each resting share, oldest first, and trades a share at a time.
test "the book agrees with a list of single shares" (offers: List<(Side, Few, Few)>) {
  var book = Book(), shares = List<LimitOrder>()
  for id, (side, quantity, cents) in offers {
    order = LimitOrder { id, side, quantity, limit: Price.units(cents) }
    sign = if side is :buy { 1 } else { -1 }
    var expected = List<(LimitOrder, Price)>()
    for _ in 0..quantity {
      willing =
        shares.filter(share => share.side != side and sign * share.limit.units <= sign * cents)
      if willing.min_by(share => (sign * share.limit.units, share.id)) is some(best) {
        expected.push((best, best.limit))
        shares.remove(shares.find(best) else panic("it came from this list"))
      } else {
        shares.push(order)
      }
    }

    fills = book.place(order)
    expect fills.flat_map(fill => List.filled(fill.quantity, (fill.maker, fill.price))) == expected
  }

  resting = (book.queue(:buy) + book.queue(:sell)).sorted_by(each => each.order.id)
  expect resting.flat_map(each => List.filled(each.left, each.order)) == shares
}
