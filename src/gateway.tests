import ./group { View }
import ./samples { order }

// Replica 1 leads this view.
const here = Placement { order: 0, view: View { term: 1 }, slot: 4 }

fn answer(from: Size, placement: Placement = here) -> Answer {
  Answer { from, placement, outcome: if from == 1 { Outcome.of_fills([]) } else { none } }
}

fn waiting_gateway(group_size: GroupSize) -> Gateway {
  var gateway = Gateway(group_size)
  for id in 0..2 { _ = gateway.submit(order(id), 0) }
  gateway
}

test "an order is confirmed once, by exactly the majorities that include the leader" {
  (group_size, needed) = each((2, 2), (3, 2), (4, 3), (5, 3))
  for subset in 0..(1 << group_size) {
    ids = [0, 1, 2, 3, 4].filter(id => ((subset >> id) & 1) == 1)
    var gateway = waiting_gateway(group_size), confirmations = 0
    for id in ids + ids {
      if gateway.receive(answer(id)) is not none { confirmations += 1 }
    }

    expect confirmations == if ids.size >= needed and ids.has(1) { 1 } else { 0 }
  }
}

test "an answer for another order, slot or view doesn't match" {
  elsewhere = each(
    Placement { ..here, order: 1 },
    Placement { ..here, slot: 5 },
    Placement { ..here, view: View { term: 4 } },
    Placement { ..here, view: View { session: 1, term: 1 } },
  )
  var gateway = waiting_gateway(3)
  expect gateway.receive(answer(1)) is none
  expect gateway.receive(answer(2, elsewhere)) is none
  expect gateway.receive(answer(2))?.placement == here
}

test "only unconfirmed orders are sent again, each time that they're overdue" {
  var gateway = waiting_gateway(3)
  for id in [0, 1] { _ = gateway.receive(answer(id)) }

  resend = Request { order: order(1), is_resend: true }
  expect gateway.next_resend(49) is none
  expect gateway.next_resend(50) == resend
  expect gateway.next_resend(99) is none
  expect gateway.next_resend(100) == resend
}

test "an order is sent again up to its timeout, which counts from its first sending" {
  (timeout, resends) = each((0, 0), (49, 0), (50, 1), (99, 1), (100, 2))
  var gateway = Gateway(3), ticks = List<Int>()
  _ = gateway.submit(order(0), 7, timeout)
  for now in 8..300 {
    if gateway.next_resend(now) is not none { ticks.push(now) }
  }

  expect ticks == [57, 107][..resends]
}

test "an order whose time runs out behind another resend isn't sent, and holds up no other" {
  var gateway = Gateway(3)
  for id, timeout in [50, 50, 51] { _ = gateway.submit(order(id), 0, timeout) }
  expect gateway.next_resend(50)?.order == order(0)
  expect gateway.next_resend(51)?.order == order(2)
  expect gateway.next_resend(52) is none
}

test "answers that come after the timeout still confirm the order" {
  var gateway = Gateway(3)
  _ = gateway.submit(order(0), 0, timeout: 10)
  expect gateway.awaits(0, 9) and not gateway.awaits(0, 10)
  expect gateway.receive(answer(1)) is none
  expect gateway.next_resend(50) is none
  expect gateway.receive(answer(2))?.placement == here
}
