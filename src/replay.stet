// Matches the last leader's log afresh, to get the slots, results and book that are printed.
import ./gateway { Confirmation }
import ./leader { orders_in }
import ./log { Log, Slot }
import ./matcher { Matcher }
import ./orders { OrderId }
import ./simulation { Simulation }

pub type Replay {
  pub readonly matcher: Matcher = Matcher(),
  // The slot in which each order was matched, which is the first that holds it.
  pub readonly slots: Map<OrderId, Slot> = Map(),
}

pub spec fn Replay.has_no_trace_of(self, id: OrderId) -> Bool {
  not @slots.has(id) and @matcher.has_no_trace_of(id)
}

pub fn Replay.new(run: Simulation) -> Replay {
  claim every id: OrderId {
    run.cluster.last_log().has_order(id) or result.has_no_trace_of(id)
  }

  claim if run.has_working_leader() {
    result.matcher.offered == orders_in(run.cluster.last_log().entries)
  }

  // The book and the results are a working leader's own. `play` claims that it has matched its log.
  claim if run.has_working_leader()
      and run.cluster.replicas[run.cluster.last_leader()].role is :leading(leader)
      and leader.next == leader.log.entries.size {
    identical(result.matcher.market, leader.matcher.market)
  }

  claim Replay.check returned _

  log = run.cluster.last_log()
  entries = log.entries[..slots_to_print(run)]
  var replay = Replay {}
  for slot, entry in entries {
    invariant replay.matcher.offered == orders_in(entries[..slot])
    invariant every order in replay.matcher.offered { log.has_order(order.id) }
    invariant every id, _ in replay.slots { log.has_order(id) }

    :order(order) = entry else continue
    _ = replay.matcher.offer(order)
    if not replay.slots.has(order.id) { replay.slots[order.id] = slot }
  }

  prove every id: OrderId {
    if not log.has_order(id) { replay.matcher.has_no_trace_of(id) }
  }

  replay.check(log, run.cluster.confirmations)
  replay
}

// All of a working leader's log is printed. Any other stops at the last confirmed order, since a
// handover is likely to come, and could undo the rest.
fn slots_to_print(run: Simulation) -> Size {
  if run.has_working_leader() { return run.cluster.last_log().entries.size }
  run.cluster.confirmations.map((_, confirmation) => confirmation.placement.slot + 1).max() else 0
}

// Panics, so that no report can contradict what a trader was told.
fn Replay.check(self, log: Log, confirmations: Map<OrderId, Confirmation>) {
  for id, confirmation in confirmations {
    is_in_place = log.entries[confirmation.placement.slot] is :order(order) and order.id == id
    if not is_in_place or @matcher.market.outcomes.get(id) != confirmation.outcome {
      panic("a confirmed order has lost its slot or its result")
    }
  }
}
