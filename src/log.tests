import ./samples { order, packet }

const first_gap = Gap { stamp: Stamp {}, slot: 0 }

test "a skipped number leaves a gap, which its packet fills" {
  var log = Log(), events = List<Event>()
  log.receive(packet(1), edit events)
  expect log.entries == [:missing, :order(order(1))]

  for _ in 0..2 { log.receive(packet(0), edit events) }
  expect log.entries == [:order(order(0)), :order(order(1))]
  expect events == [:missed(first_gap), :recovered(first_gap, :switch)]
}

test "a beacon shows that the last packet was lost, and an old one changes nothing" {
  var log = Log(), events = List<Event>()
  for number in [1, 0] { log.receive(:beacon(Stamp { number }), edit events) }
  expect log.entries == [:missing]
  expect events == [:missed(first_gap)]
}

test "an empty slot stays empty when its packet or a copy turns up" {
  var log = Log(), events = List<Event>()
  log.record_empty(0, edit events)
  log.receive(packet(0), edit events)
  log.fill(0, order(0), :replica(2), edit events)
  expect log.entries == [:empty]
  expect events[2..] == [:kept_empty(first_gap, :switch), :kept_empty(first_gap, :replica(2))]
}
