// What a proof remembers about a whole group: all that was sent, and each replica's last log in
// each view. None of this is built into the program.
//
// This file has the invariant. history_steps shows that each step keeps it, and history_rules that
// the group's rules follow from it.
part history_rules, history_steps

import ./gateway { Confirmation }
import ./group { GroupSize, ReplicaId, Seat, View, Votes, majorities_overlap }
import ./leader { Leader, answer_follows_from_log, orders_in }
import ./log {
  Entry, Log, Slot, agreed_empty_survives, is_newest, logged_order_survives, reporters, was_held,
}
import ./matcher { outcome_of }
import ./messages { Answer, Message, Outbox, Placement }
import ./orders { Order }
import ./replica { Origin, Replica, Transition }
import ./sequencer { Packet }

pub spec data History {
  group_size: GroupSize,
  packets: List<Packet> = [],
  messages: List<Message> = [],
  answers: List<Answer> = [],
  // The view that each replica is in now.
  views: List<View>,
  logs: SpecMap<(View, ReplicaId), Log>,
  // For each view that has begun, how it began, and the last state of its leader.
  origins: SpecMap<View, Origin>,
  leaders: SpecMap<View, Leader>,
}

// The invariant. It's true at the start and after each step, and the group's rules follow from it.
pub spec fn History.is_sound(self) -> Bool {
  @views.size == @group_size
    and @has_unique_stamps()
    and @has_sound_origins()
    and @has_sound_logs()
    and @has_sound_leaders()
    and @has_sound_traffic()
}

spec fn History.has_unique_stamps(self) -> Bool {
  every one in @packets {
    every other in @packets {
      if one is :stamped(stamp, _) and other is :stamped(other_stamp, _) and stamp == other_stamp {
        one == other
      }
    }
  }
}

spec fn History.has_sound_origins(self) -> Bool {
  every view, origin in @origins {
    origin.log.view == view
      and @leaders.has(view)
      and (if view == View {} { origin.log.inherited == 0 } else { @is_founded(origin) })
  }
}

// The view began with a merge of what a majority really reported for it.
spec fn History.is_founded(self, origin: Origin) -> Bool {
  origin.log.is_merge_of(origin.reports) and @are_reports(origin.reports, origin.log.view)
}

spec fn History.are_reports(self, reports: [Log?], view: View) -> Bool {
  reports.size == @group_size and every id in 0..@group_size {
    if reports[id] is some(log) { @is_report(id, view, log) }
  }
}

// The replica has reached this view, and that's the last log it had before it did.
spec fn History.is_report(self, id: ReplicaId, view: View, log: Log) -> Bool {
  @views.get(id) is some(reached)
    and log.view < view <= reached
    and @logs.get((log.view, id)) == log
    and every other: View {
      if @logs.has((other, id)) { other <= log.view or other >= view }
    }
}

spec fn History.has_sound_logs(self) -> Bool {
  every view: View {
    every id: ReplicaId {
      if @logs.get((view, id)) is some(log) { id < @group_size and log.view == view and @fits(log) }
    }
  }
}

spec fn History.fits(self, log: Log) -> Bool {
  @origins.get(log.view) is some(origin)
    and log.is_laid_out_like(origin.log)
    and every slot, entry in log.entries { @allows(log.view, slot, entry) }
}

// In a view, a slot has what the view began with, or else the order that was stamped for it. It's
// only empty instead if the leader has made it so.
spec fn History.allows(self, view: View, slot: Int, entry: Entry) -> Bool {
  origin = @origins.get(view) else return false
  if slot < origin.log.inherited { return entry == origin.log.at(slot) }
  match entry {
    :missing => true
    :order(_) => any packet in @packets { origin.log.may_take(packet, slot, entry) }
    :empty => @leaders.get(view) is some(leader) and leader.log.at(slot) is :empty
  }
}

spec fn History.has_sound_leaders(self) -> Bool {
  every view, leader in @leaders { leader.log.view == view and @has_counted_fairly(leader) }
}

// Each member really adopted the view's log, and each voter really recorded the slot as empty.
spec fn History.has_counted_fairly(self, leader: Leader) -> Bool {
  view = leader.log.view
  leader.seat.id == view.leader(@group_size)
    and leader.seat.group_size == @group_size
    and @logs.get((view, leader.seat.id)) == leader.log
    and (every id in 0..@group_size {
      if leader.members.flags.get(id) == true { @logs.has((view, id)) }
    })
    and every slot: Slot {
      every id: ReplicaId {
        if leader.has_vote(slot, id) { @has_logged(id, view, slot, :empty) }
      }
    }
}

pub spec fn History.has_logged(self, id: ReplicaId, view: View, slot: Slot, entry: Entry) -> Bool {
  @logs.get((view, id)) is some(log) and log.at(slot) == entry
}

spec fn History.has_sound_traffic(self) -> Bool {
  (every message in @messages { @bears_out_message(message) })
    and every answer in @answers { @bears_out_answer(answer) }
}

spec fn History.bears_out_message(self, message: Message) -> Bool {
  view = message.view
  match message.body {
    :found(slot, order) => @allows(view, slot, :order(order))
    :record_empty(slot) => @allows(view, slot, :empty)
    :recorded_empty(slot) => @has_logged(message.from, view, slot, :empty)
    :remind(slots) => every slot in slots { @allows(view, slot, :empty) }
    :reminded(slots) => every slot in slots { @has_logged(message.from, view, slot, :empty) }
    :report(log) => message.to == view.leader(@group_size) and @is_report(message.from, view, log)
    :start(log) => log.view == view and @fits(log)
    :joined => @logs.has((view, message.from))
    :seek(_) | :probe | :alive | :invite | :outdated => true
  }
}

// A follower's order may be emptied after it has answered, so only the leader's is still there.
spec fn History.bears_out_answer(self, answer: Answer) -> Bool {
  view = answer.placement.view
  @logs.get((view, answer.from)) is some(log)
    and log.has_no_gap_through(answer.placement.slot)
    and if answer.from == view.leader(@group_size) {
      @leaders.get(view) is some(leader) and leader.stands_by(answer)
    }
}

// The history is up to date with this replica.
pub spec fn History.knows(self, replica: Replica) -> Bool {
  id = replica.seat.id
  log = replica.log()
  replica.seat.group_size == @group_size
    and @views.get(id) == replica.view()
    and @logs.get((log.view, id)) == log
    and (every view: View {
      if @logs.has((view, id)) { view <= log.view }
    })
    and match replica.role {
      :leading(leader) => @leaders.get(log.view) is some(known) and identical(known, leader)
      :following(_) => true
      :changing(handover) => @are_reports(handover.reports, handover.view)
        and every packet in handover.held { @packets.has(packet) }
    }
}

pub spec fn History.knows_all(self, replicas: [Replica]) -> Bool {
  replicas.size == @group_size
    and every id, replica in replicas { replica.seat.id == id and @knows(replica) }
}

pub spec fn History.has_sent(self, out: Outbox) -> Bool {
  (every message in out.messages { @messages.has(message) })
    and every answer in out.answers { @answers.has(answer) }
}

// All that had been sent, and each slot that a replica had recorded as empty, is still on record.
pub spec fn History.remembers(self, earlier: History) -> Bool {
  @group_size == earlier.group_size
    and (every packet in earlier.packets { @packets.has(packet) })
    and (every message in earlier.messages { @messages.has(message) })
    and (every answer in earlier.answers { @answers.has(answer) })
    and every id: ReplicaId {
      every view: View {
        every slot: Slot {
          if earlier.has_logged(id, view, slot, :empty) { @has_logged(id, view, slot, :empty) }
        }
      }
    }
}
