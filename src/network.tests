import ./samples { packet }

fn Network.arrivals(edit self, now: Int) -> List<Size> {
  var ids = List<Size>()
  while @next_arrival(now) is some(:packet(id, _)) { ids.push(id) }
  ids
}

fn busy_network(loss: Percent, jitter: Size) -> Network {
  var network = Network(1)
  (network.loss, network.jitter) = (loss, jitter)
  for id in 0..100 { network.send(:packet(id, packet(0)), 0) }
  network
}

const everything: List<Size> = List.filled_by(100, id => id)

test "a sound network delivers everything in order, a tick later" {
  var network = busy_network(loss: 0, jitter: 0)
  expect network.arrivals(0).is_empty()
  expect network.arrivals(1) == everything and network.is_empty()
}

test "jitter reorders deliveries, and loses none" {
  var network = busy_network(loss: 0, jitter: 5)
  ids = network.arrivals(6)
  expect ids != everything and ids.sorted() == everything
}

expect busy_network(loss: 100, jitter: 0).is_empty()

test "loss takes about its share of the deliveries" {
  loss = each(0, 1, 20, 75, 99, 100)
  var network = Network(1)
  network.loss = loss
  for id in 0..10_000 { network.send(:packet(id, packet(0)), 0) }

  // Each margin is about four standard deviations.
  margin = match loss {
    0 | 100 => 0
    1 | 99 => 40
    else => 180
  }

  lost = 10_000 - network.arrivals(1).size
  expect (lost - 100 * loss).abs() <= margin
}
