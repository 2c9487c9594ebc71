// The history is sound at the start, and stays so whatever the switch and the replicas do.
part of history

// Nothing that `earlier` recorded has been taken back.
spec fn History.extends(self, earlier: History) -> Bool {
  @group_size == earlier.group_size
    and @views.size == earlier.views.size
    and (every id, view in earlier.views { @views[id] >= view })
    and (every packet in earlier.packets { @packets.has(packet) })
    and (every view, origin in earlier.origins { @origins.get(view) == origin })
    and (every view, leader in earlier.leaders {
      @leaders.get(view) is some(now) and now.carries_on(leader)
    })
    and @has_extended_logs(earlier)
}

// Logs only grow, and a replica does nothing more in a view that it has left.
spec fn History.has_extended_logs(self, earlier: History) -> Bool {
  every view: View {
    every id: ReplicaId {
      (if earlier.logs.get((view, id)) is some(log) {
        @logs.get((view, id)) is some(now) and now.grew_from(log)
      })
        and if earlier.views.get(id) is some(reached) and view < reached {
          @logs.get((view, id)) == earlier.logs.get((view, id))
        }
    }
  }
}

// Each `still_` lemma says that a part of the invariant stays true as the history is extended.
proof fn still_allows(earlier: History, now: History) {
  require now.extends(earlier)
  claim every view: View {
    every slot: Slot {
      every entry: Entry {
        if earlier.allows(view, slot, entry) { now.allows(view, slot, entry) }
      }
    }
  }
}

proof fn still_fits(earlier: History, now: History, log: Log) {
  require now.extends(earlier), earlier.fits(log)
  claim now.fits(log)

  still_allows(earlier, now)
}

proof fn still_report(earlier: History, now: History, id: ReplicaId, view: View, log: Log) {
  require now.extends(earlier), earlier.is_report(id, view, log)
  claim now.is_report(id, view, log)
}

proof fn still_reports(earlier: History, now: History, reports: [Log?], view: View) {
  require now.extends(earlier), earlier.are_reports(reports, view)
  claim now.are_reports(reports, view)
}

proof fn still_bears_out(earlier: History, now: History) {
  require now.extends(earlier), earlier.has_sound_traffic()
  require now.messages == earlier.messages, now.answers == earlier.answers
  claim now.has_sound_traffic()

  still_allows(earlier, now)
  prove every message in now.messages { now.bears_out_message(message) } by {
    prove earlier.bears_out_message(message)
    if message.body is :start(log) { still_fits(earlier, now, log) }
    if message.body is :report(log) { still_report(earlier, now, message.from, message.view, log) }
  }

  prove every answer in now.answers { now.bears_out_answer(answer) } by {
    prove earlier.bears_out_answer(answer)
  }
}

// Records a replica's new state.
spec fn History.with_replica(self, replica: Replica) -> History {
  id = replica.seat.id
  log = replica.log()
  History {
    ..self,
    views: if id < @views.size { @views.with_item_at(id, replica.view()) } else { @views },
    logs: @logs.with_entry((log.view, id), log),
    origins: if @origins.has(log.view) {
      @origins
    } else {
      @origins.with_entry(log.view, replica.origin)
    },
    leaders: if replica.role is :leading(leader) {
      @leaders.with_entry(log.view, leader)
    } else {
      @leaders
    },
  }
}

// The step is lawful, starts from a replica's present state, and is on something that was sent to
// it.
pub spec fn History.permits(self, step: Transition) -> Bool {
  @is_sound()
    and @knows(step.before)
    and step.is_lawful()
    and (if step.packet is some(packet) { @packets.has(packet) })
    and if step.message is some(message) {
      @messages.has(message) and message.to == step.before.seat.id
    }
}

// A view is only begun once, by its leader. Each follower adopts a log that the leader had.
proof fn adopts_soundly(history: History, step: Transition) {
  require history.permits(step), step.adopts()
  claim step.after.role is not :changing(_) and step.after.view() > step.before.log().view
  claim step.after.origin.log.view == step.after.view()
  claim if step.after.role is :leading(_) {
    not history.origins.has(step.after.view())
      and not history.leaders.has(step.after.view())
      and history.with_replica(step.after).is_founded(step.after.origin)
  } else {
    history.fits(step.after.origin.log)
  }

  view = step.after.view()
  if step.message is some(message) { prove history.bears_out_message(message) }
  if step.after.role is :leading(_) {
    prove not history.logs.has((view, step.after.seat.id))
    prove not history.leaders.has(view)
    prove not history.origins.has(view)
    prove not step.is_told(:start(step.after.origin.log))
    prove history.with_replica(step.after).extends(history)
    gathers_soundly(history, step, step.after.origin.reports)
  }
}

// The reports that a replica holds after its step are real ones.
proof fn gathers_soundly(history: History, step: Transition, reports: [Log?]) {
  require history.permits(step), history.with_replica(step.after).extends(history)
  require step.has_gathered(reports), step.after.view() > step.before.log().view
  require step.adopts() or step.after.log() == step.before.log()
  require step.after.log().view == step.after.view() or step.after.log() == step.before.log()
  claim history.with_replica(step.after).are_reports(reports, step.after.view())

  if step.message is some(message) { prove history.bears_out_message(message) }
}

proof fn step_extends(history: History, step: Transition) {
  require history.permits(step)
  claim history.with_replica(step.after).extends(history)

  now = history.with_replica(step.after)
  if step.adopts() {
    adopts_soundly(history, step)
    prove not history.logs.has((step.after.log().view, step.after.seat.id))
  }

  prove now.has_extended_logs(history)
}

proof fn new_log_fits(history: History, step: Transition) {
  require history.permits(step)
  claim history.with_replica(step.after).fits(step.after.log())

  now = history.with_replica(step.after)
  log = step.after.log()
  step_extends(history, step)
  still_allows(history, now)
  if step.adopts() { adopts_soundly(history, step) } else { prove history.fits(step.before.log()) }
  if history.fits(step.base()) { still_fits(history, now, step.base()) }
  prove now.fits(step.base())
  if step.message is some(message) { prove history.bears_out_message(message) }
  prove every packet in step.packets() { now.packets.has(packet) }
  prove every slot, entry in log.entries { now.allows(log.view, slot, entry) } by {
    prove now.allows(log.view, slot, step.base().at(slot))
  }
}

proof fn still_counted_fairly(earlier: History, now: History, leader: Leader) {
  require now.extends(earlier), earlier.has_counted_fairly(leader)
  require now.logs.get((leader.log.view, leader.seat.id)) == leader.log
  claim now.has_counted_fairly(leader)
}

proof fn counts_fairly(history: History, step: Transition, leader: Leader) {
  require history.permits(step), step.after.role is :leading(role) and identical(role, leader)
  claim history.with_replica(step.after).has_counted_fairly(leader)

  step_extends(history, step)
  if step.message is some(message) { prove history.bears_out_message(message) }
  if not step.adopts() and step.before.role is :leading(earlier) {
    prove history.has_counted_fairly(earlier)
  }
}

proof fn step_is_sound(history: History, step: Transition) {
  require history.permits(step)

  spec now = history.with_replica(step.after)
  claim now.is_sound() and now.extends(history) and now.knows(step.after)

  step_extends(history, step)
  new_log_fits(history, step)
  still_bears_out(history, now)
  if step.adopts() { adopts_soundly(history, step) } else { prove history.fits(step.before.log()) }

  prove now.has_sound_origins() by {
    prove every view, origin in history.origins { view == View {} or now.is_founded(origin) } by {
      if view != View {} { still_reports(history, now, origin.reports, origin.log.view) }
    }
  }

  prove now.has_sound_logs() by {
    prove every log: Log {
      if history.fits(log) { now.fits(log) }
    } by {
      still_fits(history, now, log)
    }
  }

  prove every view, leader in now.leaders {
    leader.log.view == view and now.has_counted_fairly(leader)
  } by {
    if step.after.role is :leading(_) and view == step.after.log().view {
      counts_fairly(history, step, leader)
    } else {
      prove history.has_counted_fairly(leader)
      still_counted_fairly(history, now, leader)
    }
  }

  if step.after.role is :changing(handover) { gathers_soundly(history, step, handover.reports) }
}

// A step of one replica leaves what's known of the others true.
proof fn still_knows(history: History, step: Transition, other: Replica) {
  require history.permits(step), history.knows(other), other.seat.id != step.after.seat.id
  claim history.with_replica(step.after).knows(other)
}

// Every replica starts with an empty log, which needs no handover.
pub spec fn History.new(group_size: GroupSize, leader: Leader) -> History {
  History {
    group_size,
    views: range_list(0, group_size).map(_ => View {}),
    logs: empty_logs(group_size),
    origins: SpecMap<View, Origin>().with_entry(View {}, Origin { log: Log(), reports: [] }),
    leaders: SpecMap<View, Leader>().with_entry(View {}, leader),
  }
}

spec fn empty_logs(count: Size) -> SpecMap<(View, ReplicaId), Log> {
  claim every view: View {
    every id: ReplicaId {
      result.get((view, id)) == if view == View {} and id < count { Log() } else { none }
    }
  }

  if count == 0 { return SpecMap() }
  empty_logs(count - 1).with_entry((View {}, count - 1), Log())
}

pub proof fn starts_sound(group_size: GroupSize, leader: Leader) {
  require leader.seat == Seat { id: 0, group_size }, leader.log == Log()
  require every slot: Slot {
    every id: ReplicaId { not leader.has_vote(slot, id) }
  }

  claim History(group_size, leader).is_sound()
}

// Records that the switch has sent a packet.
pub spec fn History.with_packet(self, packet: Packet) -> History {
  History { ..self, packets: @packets + [packet] }
}

pub proof fn stamping_is_sound(history: History, replicas: [Replica], packet: Packet) {
  require history.is_sound(), every replica in replicas { history.knows(replica) }
  require every earlier in history.packets {
    earlier is :beacon(_, _) or packet is :beacon(_, _) or earlier.stamp() != packet.stamp()
  }

  spec now = history.with_packet(packet)
  claim now.is_sound() and now.extends(history)
  claim every replica in replicas { now.knows(replica) }

  still_bears_out(history, now)
  prove every log: Log {
    if history.fits(log) { now.fits(log) }
  }
}

// Records what a replica has sent.
spec fn History.with_sent(self, out: Outbox) -> History {
  History { ..self, messages: @messages + out.messages, answers: @answers + out.answers }
}

proof fn sending_is_sound(history: History, replicas: [Replica], sender: Replica, out: Outbox) {
  require history.is_sound(),
    history.knows(sender),
    every replica in replicas { history.knows(replica) }
  require every message in out.messages { sender.means(message) }
  require every answer in out.answers { sender.stands_by(answer) }

  spec now = history.with_sent(out)
  claim now.is_sound()
  claim every replica in replicas { now.knows(replica) }

  prove history.fits(sender.log())
  prove every message in out.messages { history.bears_out_message(message) }
  prove every answer in out.answers { history.bears_out_answer(answer) }
}

// Records a replica's step, and what it sent.
pub spec fn History.with_turn(self, replica: Replica, out: Outbox) -> History {
  @with_replica(replica).with_sent(out)
}

// This is the induction step that the cluster uses.
pub proof fn turn_is_sound(history: History, replicas: [Replica], step: Transition, out: Outbox) {
  spec id = step.before.seat.id

  require history.permits(step), history.knows_all(replicas), id < replicas.size
  require every message in out.messages { step.after.means(message) }
  require every answer in out.answers { step.after.stands_by(answer) }

  spec now = history.with_turn(step.after, out)
  claim now.is_sound() and now.knows_all(replicas.with_item_at(id, step.after))
  claim now.remembers(history) and now.has_sent(out) and now.packets == history.packets

  stepped = history.with_replica(step.after)
  after = replicas.with_item_at(id, step.after)
  step_is_sound(history, step)

  // The other replicas haven't changed.
  prove every other, replica in after { replica.seat.id == other and stepped.knows(replica) } by {
    // The step only adds to the history, so their logs and reports are still on record.
    if other != id { still_knows(history, step, replica) }
  }

  sending_is_sound(stepped, after, step.after, out)
}
