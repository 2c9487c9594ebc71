// Describes a finished run. Orders, replicas, slots and stamps are shown numbered from 1.
import unicode
import ./group { ReplicaId }
import ./journal { GapOutcome, Repair, Resolution }
import ./log { Slot }
import ./orders { Action, Fill, Order, OrderId, Outcome }
import ./replay { Replay }
import ./simulation { Simulation }

pub fn describe(run: Simulation, orders: [Order], timed_out: Set<OrderId>) -> Text {
  proved require every id: OrderId {
    if timed_out.has(id) { not run.cluster.last_log().has_order(id) }
  }

  replay = Replay(run)
  gaps = run.journal.outcomes(run.cluster.last_log(), run.cluster.replicas)
  sections = [
    section(
      "Orders",
      ["id", "order", "sent", "slot", "confirmed by", "trades"],
      order_rows(run, orders, replay, timed_out),
    ),
    section("Book", ["side", "price", "shares", "order"], book_rows(replay)),
    section("Gaps", ["slot", "stamp", "order", "missed by", "resolution"], gaps.map(gap_row)),
    summary(run, orders.size, timed_out.size, gaps.size),
  ]
  sections.join("\n")
}

fn section(title: Str, take header: List<Text>, take rows: List<List<Text>>) -> Text {
  if rows.is_empty() { return "{title}\n  none\n" }
  rows.insert(0, header)
  var text = "{title}\n"
  for line in unicode.format_table(rows, []).lines() { text.add("  {line}\n") }
  text
}

fn order_rows(
  run: Simulation,
  orders: [Order],
  replay: Replay,
  timed_out: Set<OrderId>,
) -> List<List<Text>> {
  // An order that's shown as timed out has no slot, has traded nothing and isn't in the book.
  proved require every id: OrderId {
    if timed_out.has(id) { replay.has_no_trace_of(id) }
  }

  var times_sent = List.filled(orders.size, 0)
  for _, id in run.journal.stamped { times_sent[id] += 1 }

  orders.map(order => [
    order_name(order.id),
    describe_action(order.action),
    "{times_sent[order.id]}",
    slot_name(replay.slots.get(order.id)),
    match run.cluster.confirmations.get(order.id) {
      some(confirmation) => replica_names(confirmation.votes.voters())
      none => if timed_out.has(order.id) { "timed out" } else { "unconfirmed" }
    },
    replay.matcher.market.outcomes.get(order.id).map(describe_outcome) else "-",
  ])
}

fn describe_action(action: Action) -> Text {
  match action {
    :place(side, terms) => "{side.name} {terms.quantity} at {terms.limit}"
    :cancel(target) => "cancel {order_name(target)}"
    :amend(target, terms) => "amend {order_name(target)} to {terms.quantity} at {terms.limit}"
  }
}

fn describe_outcome(outcome: Outcome) -> Text {
  match outcome {
    :traded(fills) => describe_fills(fills)
    :cancelled_by(cancel) => "cancelled by {order_name(cancel)}"
    :too_late => "too late"
    :superseded => "superseded"
    :cancelled_in_advance => "cancelled in advance"
    :amended_in_advance => "amended in advance"
    :cancelled(shares) => "cancelled {shares}"
    :kept_its_place => "kept its place"
    :lost_its_place => "lost its place"
  }
}

fn describe_fills(fills: [Fill]) -> Text {
  if fills.is_empty() { return "-" }
  fills.map(fill => "{fill.quantity} at {fill.price} with {order_name(fill.maker.id)}").join(", ")
}

// Prices fall down the page, so the next orders to trade are in the middle.
fn book_rows(replay: Replay) -> List<List<Text>> {
  book = replay.matcher.market.book
  (book.queue(:sell).reversed() + book.queue(:buy)).map(resting => {
    order = resting.order
    ["{order.side.name}", "{order.limit}", "{resting.left}", order_name(order.id)]
  })
}

fn gap_row(gap: GapOutcome) -> List<Text> {
  [
    slot_name(gap.slot),
    "{gap.stamp.session + 1}.{gap.stamp.number + 1}",
    order_name(gap.order),
    if gap.missed_by.is_empty() { "-" } else { replica_names(gap.missed_by) },
    describe_resolution(gap.resolution),
  ]
}

fn describe_resolution(resolution: Resolution) -> Text {
  match resolution {
    :recovered(repairs) => "recovered: "
      + repairs.map(((id, repair)) => "{replica_name(id)} {describe_repair(repair)}").join(", ")
    :empty(voters, turned_up_at, held_by) => {
      var text = "voted empty by {replica_names(voters)}"
      if not turned_up_at.is_empty() {
        text.add("; {replica_names(turned_up_at)} ignored the late packet")
      }

      if not held_by.is_empty() { text.add("; still held by {replica_names(held_by)}") }
      text
    }
    :dropped => "dropped when the switch restarted"
    :unresolved => "unresolved: no leader has heard from a majority"
  }
}

fn describe_repair(repair: Repair) -> Text {
  match repair {
    :received(:switch) => "got it late"
    :received(:replica(id)) => "copied it from {replica_name(id)}"
    :received(:handover) => "got it in a handover"
    :still_missing => "still lacks it"
  }
}

fn summary(run: Simulation, order_count: Int, timed_out_count: Int, gap_count: Int) -> Text {
  leader = replica_name(run.cluster.last_leader())
  stopped = run.running.absentees()
  counts = [
    gap_count.with_noun("gap", "gaps"),
    run.journal.handovers.with_noun("handover", "handovers"),
    run.message_count.with_noun("message", "messages"),
  ]
  var text = "{run.cluster.confirmations.size.with_commas()} of {order_count.with_noun("order", "orders")} confirmed"
  if timed_out_count > 0 { text.add(", {timed_out_count.with_commas()} timed out") }
  text.add(". {counts.join(", ")} between replicas.\nLast leader: {leader}.")
  if not stopped.is_empty() { text.add(" Stopped: {replica_names(stopped)}.") }
  text + "\n"
}

fn order_name(id: OrderId) -> Text { "#{id + 1}" }

fn slot_name(slot: Slot?) -> Text { slot.map(number => "{number + 1}") else "-" }

fn replica_name(id: ReplicaId) -> Text { "r{id + 1}" }

fn replica_names(ids: [ReplicaId]) -> Text { ids.map(replica_name).join(" ") }
