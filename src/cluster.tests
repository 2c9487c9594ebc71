import ./samples { bought_from, order }

test "orders are confirmed once the leader and a follower have answered" {
  var cluster = Cluster(3)
  for number in 0..2 {
    packet = cluster.submit(order(number), 0)
    for id in [0, 2] {
      expect not cluster.confirmations.has(number)
      for answer in cluster.receive_packet(id, packet).answers { cluster.receive_answer(answer) }
    }
  }

  expect cluster.confirmations[1].outcome == bought_from(0)
  expect cluster.last_log().entries == [:order(order(0)), :order(order(1))]
}
