// The group's rules follow from a sound history.
part of history

// In this view, a majority of the replicas have had this entry in the slot.
pub spec fn History.is_held(self, holders: Votes, view: View, slot: Slot, entry: Entry) -> Bool {
  holders.flags.size == @group_size and holders.is_majority() and every id in 0..@group_size {
    if holders.flags[id] { @has_logged(id, view, slot, entry) }
  }
}

pub spec fn History.is_agreed_empty(self, view: View, slot: Slot) -> Bool {
  any voters: Votes { @is_held(voters, view, slot, :empty) }
}

// The log is the leader's in this view, or anyone's in a later one.
pub spec fn History.is_heir(self, log: Log, view: View) -> Bool {
  @fits(log) and (log.view > view or (@leaders.get(view) is some(leader) and leader.log == log))
}

// Where the leader has an order, no other replica of its view has anything else.
proof fn follows_leader(history: History, leader: Leader, log: Log, slot: Slot) {
  require history.is_sound(), history.fits(log)
  require history.leaders.get(log.view) is some(known) and identical(known, leader)
  require leader.log.at(slot) is :order(_)
  claim log.at(slot) is :missing or log.at(slot) == leader.log.at(slot)

  prove history.fits(leader.log)
}

// What a majority held in one view, with the leader among them, is in every log of a later one.
proof fn survives(
  history: History,
  holders: Votes,
  view: View,
  slot: Slot,
  entry: Entry,
  later: Log,
) {
  require history.is_sound(), history.is_held(holders, view, slot, entry)
  require entry is not :missing
  require history.leaders.get(view) is some(leader) and leader.log.at(slot) == entry
  require history.fits(later), later.view > view
  decreases (later.view.session, later.view.term)
  claim later.at(slot) == entry

  origin = history.origins[later.view]
  reports = origin.reports
  prove history.is_founded(origin)

  // A holder reported, and it had the entry already, since it did nothing more in that view.
  majorities_overlap(holders, reporters(reports))
  prove every id in 0..history.group_size {
    if reports[id] is some(log) {
      history.fits(log)
        and log.view < later.view
        and if holders.flags[id] {
          log.view > view or (log.view == view and log.at(slot) == entry)
        }
    }
  }

  if is_newest(reports, view) {
    if entry is :order(order) {
      prove every report in reports {
        if report is some(log) and log.view == view {
          log.at(slot) is :missing or log.at(slot) == entry
        }
      } by {
        if report is some(log) { follows_leader(history, history.leaders[view], log, slot) }
      }

      logged_order_survives(reports, holders, view, slot, order, origin.log)
    } else {
      // One reporter's vote outweighs any copy of the order.
      agreed_empty_survives(reports, holders, view, slot, origin.log)
    }
  } else {
    // The merge takes the logs of a view in between, and those have the entry by induction.
    prove every report in reports {
      if report is some(log) and log.view > view { log.at(slot) == entry }
    } by {
      if report is some(log) { survives(history, holders, view, slot, entry, log) }
    }
  }
}

// A slot that a majority recorded as empty stays empty.
pub proof fn empty_stays_empty(history: History, view: View, slot: Slot, heir: Log) {
  require history.is_sound(), history.is_agreed_empty(view, slot), history.is_heir(heir, view)
  claim heir.at(slot) is :empty

  prove every voters: Votes {
    if history.is_held(voters, view, slot, :empty) { heir.at(slot) is :empty }
  } by {
    majorities_overlap(voters, voters)
    prove history.allows(view, slot, :empty)
    prove history.leaders.get(view) is some(leader)
      and leader.log.view == view
      and history.has_counted_fairly(leader)
    prove history.leaders.get(view) is some(leader)
      and history.fits(leader.log)
      and leader.log.at(slot) is :empty
    if heir.view > view { survives(history, voters, view, slot, :empty, heir) }
  }
}

// A leader only passes a slot that has an order, or that a majority really recorded as empty.
pub proof fn passes_no_gap(history: History, view: View, slot: Slot) {
  require history.is_sound()
  require history.leaders.get(view) is some(leader) and slot < leader.next
  claim history.leaders[view].log.at(slot) is :order(_) or history.is_agreed_empty(view, slot)

  leader = history.leaders[view]
  prove history.has_counted_fairly(leader) and history.fits(leader.log)
  if leader.log.at(slot) is :empty {
    prove history.is_held(leader.voters(slot), view, slot, :empty)
  }
}

// The confirmation is this group's, and rests on answers that its replicas really sent.
pub spec fn History.backs(self, confirmation: Confirmation) -> Bool {
  confirmation.group_size == @group_size
    and every answer in confirmation.answers { @answers.has(answer) }
}

// The log has the order in its confirmed slot, and matching the log gives it its confirmed outcome.
pub spec fn keeps(log: Log, confirmation: Confirmation) -> Bool {
  placement = confirmation.placement
  log.has_no_gap_through(placement.slot)
    and log.at(placement.slot) is :order(order)
    and order.id == placement.order
    and outcome_of(order.id, orders_in(log.entries[..=placement.slot])) == confirmation.outcome
}

// The view's leader gave the answer that was confirmed.
proof fn leader_keeps(history: History, confirmation: Confirmation) {
  require history.is_sound(), history.backs(confirmation)
  claim history.leaders.get(confirmation.placement.view) is some(leader)
    and confirmation.placement.slot < leader.next
    and keeps(leader.log, confirmation)

  prove every answer in confirmation.answers {
    if answer.placement == confirmation.placement
        and answer.from == answer.placement.view.leader(history.group_size)
        and answer.outcome == confirmation.outcome {
      history.leaders.get(confirmation.placement.view) is some(leader)
        and confirmation.placement.slot < leader.next
        and keeps(leader.log, confirmation)
    }
  } by {
    answer_follows_from_log(history.leaders[answer.placement.view], answer)
  }
}

// Each slot up to a confirmed one is the same in every later view.
proof fn slot_is_settled(history: History, confirmation: Confirmation, slot: Slot, later: Log) {
  require history.is_sound(), history.backs(confirmation), slot <= confirmation.placement.slot
  require history.fits(later), later.view > confirmation.placement.view
  claim history.leaders.get(confirmation.placement.view) is some(leader)
    and later.at(slot) == leader.log.at(slot)

  view = confirmation.placement.view
  leader_keeps(history, confirmation)
  leader = history.leaders[view]
  entry = leader.log.at(slot)
  if entry is :order(_) {
    // Each replica that answered had no gap here, and so had the leader's order.
    prove every id in 0..history.group_size {
      if confirmation.votes.flags[id] { history.has_logged(id, view, slot, entry) }
    } by {
      prove history.logs.get((view, id)) is some(log)
        and log.has_no_gap_through(confirmation.placement.slot)
      follows_leader(history, leader, history.logs[(view, id)], slot)
    }

    survives(history, confirmation.votes, view, slot, entry, later)
  } else {
    passes_no_gap(history, view, slot)
    empty_stays_empty(history, view, slot, later)
  }
}

// A confirmed order keeps its slot and its trades.
pub proof fn confirmed_stays_confirmed(history: History, confirmation: Confirmation, heir: Log) {
  require history.is_sound(), history.backs(confirmation)
  require history.is_heir(heir, confirmation.placement.view)
  claim keeps(heir, confirmation)

  Placement { view, slot: last, .. } = confirmation.placement
  leader_keeps(history, confirmation)
  log = history.leaders[view].log
  if heir.view > view {
    prove every slot in 0..=last { heir.at(slot) == log.at(slot) } by {
      slot_is_settled(history, confirmation, slot, heir)
    }

    // The outcome depends on nothing else.
    prove heir.entries[..=last] == log.entries[..=last]
  }
}

// Of the replicas with a log from the latest view, one is its leader, and is heir to every view.
pub proof fn latest_is_heir(history: History, replicas: [Replica], latest: View) {
  require history.is_sound(), history.knows_all(replicas)
  require every replica in replicas { replica.log().view <= latest }
  require any replica in replicas { replica.log().view == latest }

  spec log = replicas[latest.leader(history.group_size)].log()
  claim every view: View {
    every id: ReplicaId {
      if history.logs.has((view, id)) { history.is_heir(log, view) }
    }
  }

  prove history.has_counted_fairly(history.leaders[latest])
  prove every view: View {
    every id: ReplicaId {
      if history.logs.has((view, id)) { view <= latest }
    }
  } by {
    prove history.knows(replicas[id])
  }
}

// Each order in a log was stamped by the switch.
pub proof fn has_only_stamped_orders(history: History, log: Log, slot: Slot, order: Order) {
  require history.is_sound(), history.fits(log), log.at(slot) == :order(order)
  decreases (log.view.session, log.view.term)
  claim any packet in history.packets { packet is :stamped(_, request) and request.order == order }

  origin = history.origins[log.view]
  if slot < log.inherited {
    prove every id, report in origin.reports {
      if report is some(earlier) and earlier.at(slot) == :order(order) {
        any packet in history.packets { packet is :stamped(_, request) and request.order == order }
      }
    } by {
      if report is some(earlier) { has_only_stamped_orders(history, earlier, slot, order) }
    }
  }
}
