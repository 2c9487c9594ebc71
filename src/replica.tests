import random
import ./samples { answered_slots, order, packet }
import ./sequencer { Request, Stamp }

test "a replica that misses nothing answers at once, and sends no message" {
  var replica = Replica(Seat { id: each(0, 1), group_size: 3 }), out = Outbox {}
  for number in 0..30 {
    replica.receive_packet(packet(number), edit out)
    expect answered_slots(out).last() == number
    replica.on_timer(edit out)
  }

  expect out.messages.is_empty() and out.events.is_empty()
}

type Trio { replicas: List<Replica>, out: Outbox = Outbox {} }

fn Trio.new() -> Trio {
  Trio { replicas: List.filled_by(3, id => Replica(Seat { id, group_size: 3 })) }
}

fn Trio.send(edit self, packet: Packet, ids: [Size]) {
  for id in ids { @replicas[id].receive_packet(packet, edit @out) }
}

// Lets these replicas talk for a while. The others hear nothing.
fn Trio.run(edit self, ids: [Size]) {
  for _ in 0..30 {
    for id in ids { @replicas[id].on_timer(edit @out) }
    while @out.messages.pop() is some(message) {
      if ids.has(message.to) { @replicas[message.to].receive(message, edit @out) }
    }
  }
}

test "a restart keeps what the majority logged, and the packet that announced it" {
  var trio = Trio()
  trio.send(packet(1), [1])
  trio.send(packet(2), [2])
  trio.send(packet(0, session: 1), [0, 1])
  trio.run([0, 1])
  expect answered_slots(trio.out) == [2, 2]

  // The third replica joins late, and then the old session's packets turn up.
  trio.run([0, 1, 2])
  for number in 0..3 { trio.send(packet(number), [0, 1, 2]) }
  for replica in trio.replicas {
    expect replica.log().entries == [:empty, :order(order(1)), :order(order(0))]
    expect replica.is_idle()
  }
}

test "a slot that was voted empty stays empty under a new leader who holds its packet" {
  var trio = Trio()
  trio.send(packet(0), [1])
  trio.send(packet(1), [0, 1, 2])
  trio.run([0, 2])
  expect trio.replicas[1].log().entries[0] == :order(order(0))

  // Replica 2 has a gap, and the leader doesn't answer.
  trio.send(packet(2), [1])
  trio.send(packet(3), [1, 2])
  trio.run([1, 2])
  expect trio.replicas[1].role is :leading(leader) and leader.next == 4
  expect trio.replicas[1].log().entries
    == [:empty, :order(order(1)), :order(order(2)), :order(order(3))]
}

test "a resent order makes the followers replace the leader only if it's silent" {
  is_silent = each(false, true)
  term = if is_silent { 1 } else { 0 }
  var trio = Trio()
  trio.send(:stamped(Stamp {}, Request { order: order(0), is_resend: true }), [1, 2])
  if is_silent { trio.run([1, 2]) } else { trio.run([0, 1, 2]) }
  expect trio.replicas[1..].all(replica => replica.view().term == term and replica.is_idle())
}

test "a copy from an old view can't fill a slot that the new session has reused" {
  var trio = Trio()
  trio.send(packet(1, session: 1), [0, 1, 2])
  trio.send(packet(0, session: 1), [0])
  trio.run([0, 1, 2])
  before = copy trio.replicas[1].log()
  trio.replicas[1].receive(
    Message { from: 0, to: 1, view: View {}, body: :found(2, order(9)) },
    edit trio.out,
  )
  expect trio.replicas[1].log() == before
}

test "a report for an abandoned view doesn't count toward a later one" {
  var replica = Replica(Seat { id: 1, group_size: 5 }), out = Outbox {}
  for (from, term) in [(2, 1), (3, 6), (2, 6)] {
    expect replica.role is not :leading(_)
    replica.receive(Message { from, to: 1, view: View { term }, body: :report(Log()) }, edit out)
  }

  expect replica.role is :leading(_)
}

test "a replaced leader finds out, even if the new one is silent" {
  var trio = Trio()
  trio.send(packet(1), [0, 1, 2])
  trio.run([1, 2])
  trio.run([0, 2])
  expect trio.replicas[0].role is :following(_) and trio.replicas[0].is_idle()
}

// Only timers may keep talk going, or each timer would add to the messages that are going round.
test "replies die out, even while restarts keep making them outdated" (seed: u32) {
  var trio = Trio(), rng = random.new(seed)
  reach = each(0.5, 1.0)
  for session in 1..=30 {
    for id in 0..3 {
      if rng.chance(reach) { trio.send(:beacon(Stamp { session }, 0), [id]) }
    }

    for message in replace(edit trio.out.messages, []) {
      trio.replicas[message.to].receive(message, edit trio.out)
    }

    if session <= 20 { trio.replicas[rng.below(3)].on_timer(edit trio.out) }
  }

  expect trio.out.messages.size == 0
}

type Lag = Int where 1 <= it <= 100

// Unlike jitter, a fixed lag lets no lucky message through early.
test "a handover finishes, however many timers each message takes" (lag: Lag) {
  (group_size, stopped) = each((2, 0), (3, 0), (3, 1), (5, 0), (5, 2))
  var replicas = List.filled_by(group_size, id => Replica(Seat { id, group_size }))
  var on_the_way = List.filled(lag, List<Message>())
  for now in 0..100 * lag {
    var out = Outbox {}
    for message in on_the_way[now % lag] {
      if message.to >= stopped { replicas[message.to].receive(message, edit out) }
    }

    for id in stopped..group_size {
      replicas[id].receive_packet(:beacon(Stamp { session: 1 }, 0), edit out)
      replicas[id].on_timer(edit out)
    }

    on_the_way[now % lag] = out.messages
    if replicas.all(replica => replica.is_idle()) { break }
  }

  expect replicas[stopped..].all(replica => replica.is_idle() and replica.log().view.session == 1)
}
