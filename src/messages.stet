// What replicas send to each other and to the gateway. Any of it may be lost, late or repeated.
import ./events { Event }
import ./group { ReplicaId, Seat, View }
import ./log { Log, Slot }
import ./orders { Order, OrderId, Outcome }

// Where an order was logged. Two answers match if they have the same placement.
pub data Placement { order: OrderId, view: View, slot: Slot }

// Only the leader matches orders, so only its answer has an outcome.
pub data Answer { from: ReplicaId, placement: Placement, outcome: Outcome? = none }

// The answer names the order in that slot of this log, in the log's view, with no gap before it.
pub spec fn Answer.is_true_of(self, log: Log) -> Bool {
  @placement.view == log.view
    and log.has_no_gap_through(@placement.slot)
    and log.at(@placement.slot) is :order(order)
    and order.id == @placement.order
}

pub type Body =
  | seek(Slot)            // Asks for a copy of a missing packet.
  | found(Slot, Order)    // The copy.
  | record_empty(Slot)    // The leader has given up on this slot.
  | recorded_empty(Slot)  // A follower's vote.
  | remind(List<Slot>)    // These slots were voted empty, and the follower hasn't answered.
  | reminded(List<Slot>)  // Its late vote on each of them.
  | probe                 // Asks whether the leader is there.
  | alive                 // The leader is there, but has nothing to tell yet.
  | invite                // A new leader asks for a replica's log.
  | report(Log)           // That log.
  | start(Log)            // The new view's log.
  | joined                // A follower has adopted it.
  | outdated              // Answers a message from a view that the sender has left.

pub spec fn Body.asks_to_empty(self, slot: Slot) -> Bool {
  self == :record_empty(slot) or (self is :remind(slots) and slots.has(slot))
}

pub spec fn Body.is_vote_on(self, slot: Slot) -> Bool {
  self == :recorded_empty(slot) or (self is :reminded(slots) and slots.has(slot))
}

pub data Message {
  from: ReplicaId,
  to: ReplicaId,
  view: View,
  body: Body,
  // A leader says how many lapses it has heard of, which shows that it was running after them.
  lapses_outlasted: Size = 0,
}

// The message is from a replica with this seat, view and log, and says nothing that isn't so.
pub spec fn Message.is_true_of(self, seat: Seat, view: View, log: Log) -> Bool {
  @from == seat.id and @view == view and match @body {
    :found(slot, order) => log.view == view and log.at(slot) == :order(order)
    :record_empty(slot) | :recorded_empty(slot) => log.view == view and log.at(slot) is :empty
    :remind(slots) | :reminded(slots) => log.view == view
      and every slot in slots { log.at(slot) is :empty }
    :report(sent) => log.view < view and sent == log and @to == view.leader(seat.group_size)
    :start(sent) => log.view == view and sent == log
    :joined => log.view == view
    :seek(_) | :probe | :alive | :invite | :outdated => true
  }
}

// The rules use no network. They put what they send here, for the caller to deliver.
pub data Outbox {
  messages: List<Message> = [],
  answers: List<Answer> = [],
  events: List<Event> = [],
}
