// One replica. It reacts to packets, messages and a timer, by the rules of its present role.
import ./follower { Follower }
import ./group { Seat }
import ./leader { Leader }
import ./log { Log }
import ./messages { Message, Outbox }
import ./sequencer { Packet }

pub type Role = leading(Leader) | following(Follower)

pub type Replica { pub readonly seat: Seat, pub readonly role: Role }

pub fn Replica.new(seat: Seat) -> Replica {
  log = Log()
  if log.view.leader(seat.group_size) == seat.id {
    Replica { seat, role: :leading(Leader(seat, log)) }
  } else {
    Replica { seat, role: :following(Follower(seat, log)) }
  }
}

pub fn Replica.log(self) -> read Log {
  match @role {
    :leading(leader) => leader.log
    :following(follower) => follower.log
  }
}

pub fn Replica.is_idle(self) -> Bool {
  match @role {
    :leading(leader) => leader.is_idle()
    :following(follower) => follower.is_idle()
  }
}

pub fn Replica.receive_packet(edit self, packet: Packet, edit out: Outbox) {
  match edit @role {
    :leading(leader) => leader.receive_packet(packet, edit out)
    :following(follower) => follower.receive_packet(packet, edit out)
  }
}

pub fn Replica.receive(edit self, message: Message, edit out: Outbox) {
  match edit @role {
    :leading(leader) => leader.receive(message.from, message.body, edit out)
    :following(follower) => follower.receive(message.body, edit out)
  }
}

// Call this regularly, at intervals that are longer than a round trip.
pub fn Replica.on_timer(edit self, edit out: Outbox) {
  match edit @role {
    :leading(leader) => leader.on_timer(edit out)
    :following(follower) => follower.on_timer(edit out)
  }
}
