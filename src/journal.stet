// Watches a run from outside, and works out how each gap was resolved.
import ./events { Event, Source }
import ./group { GroupSize, ReplicaId, View }
import ./log { Entry, Log, Slot }
import ./orders { OrderId }
import ./replica { Replica }
import ./sequencer { Packet, Stamp }

// How a replica that lacked a packet came by it.
pub type Repair = received(Source) | handed_over | still_missing

pub type Resolution =
  | recovered(List<(ReplicaId, Repair)>)
  | empty(voters: List<ReplicaId>, turned_up_at: List<ReplicaId>, held_by: List<ReplicaId>)
  // Its session was closed before it, so the stamp has no slot.
  | dropped
  | unresolved

pub data GapOutcome {
  stamp: Stamp,
  slot: Slot?,
  order: OrderId,
  missed_by: List<ReplicaId>,
  resolution: Resolution,
}

type GapHistory {
  // Each replica that knew of a later packet, or had a gap here, before this packet reached it.
  missed_by: Set<ReplicaId> = Set(),
  // For each replica that has had a gap here, who sent it the copy that it has now. That may be one
  // that didn't miss the packet, since a handover can take a packet out of a log.
  sources: Map<ReplicaId, Source?> = Map(),
  voters: List<ReplicaId>? = none,
  turned_up_at: Set<ReplicaId> = Set(),
}

// Gaps are known by their stamps, since a restart can give a dropped gap's slot to another packet.
pub type Journal {
  pub readonly stamped: Map<Stamp, OrderId> = Map(),
  pub readonly handovers: Size = 0,
  // The latest view that a majority has joined.
  established: View = View {},
  gaps: Map<Stamp, GapHistory> = Map(),
  // For each replica, the stamp that follows all that it has heard from the switch. Its log can't
  // show that, because a handover freezes the log and then replaces it.
  awaited: List<Stamp>,
}

pub fn Journal.new(group_size: GroupSize) -> Journal {
  Journal { awaited: List.filled(group_size, Stamp {}) }
}

pub fn Journal.note_stamp(edit self, stamp: Stamp, order: OrderId) { @stamped[stamp] = order }

// Call this as a packet reaches a replica, before noting what the replica did with it.
pub fn Journal.note_arrival(edit self, replica: ReplicaId, packet: Packet) {
  var stamp = @awaited[replica]
  while stamp < packet.stamp() {
    if @stamped.has(stamp) {
      @history(stamp).missed_by.add(replica)
      stamp.number += 1
    } else {
      stamp = Stamp { session: stamp.session + 1 }
    }
  }

  if packet is :stamped(arrived, _) and arrived == stamp { stamp.number += 1 }
  @awaited[replica] = stamp
}

pub fn Journal.note(edit self, replica: ReplicaId, event: Event) {
  match event {
    :missed(stamp) => @note_gap(replica, stamp, none)
    // A packet that was held during a handover is logged late, though it came on time.
    :recovered(stamp, :switch) | :appended(stamp, :switch) | :kept_empty(stamp)
      if @came_on_time(replica, stamp) => {}
    :recovered(stamp, source) | :appended(stamp, source) => @note_gap(replica, stamp, source)
    :gave_up(stamp) => if edit @gaps.get(stamp) is some(history) and history.sources.has(replica) {
      history.sources[replica] = none
    }
    :kept_empty(stamp) => @history(stamp).turned_up_at.add(replica)
    // Every later view agrees again, but the first vote is the one that decided.
    :agreed_empty(stamp, voters) => if @history(stamp).voters is none {
      @history(stamp).voters = voters
    }
    :established(view) => {
      @handovers += 1
      if view > @established { @established = view }
    }
  }
}

fn Journal.note_gap(edit self, replica: ReplicaId, stamp: Stamp, source: Source?) {
  if not @came_on_time(replica, stamp) { @history(stamp).missed_by.add(replica) }
  @history(stamp).sources[replica] = source
}

fn Journal.came_on_time(self, replica: ReplicaId, stamp: Stamp) -> Bool {
  is_missed = @gaps.get(stamp) is some(history) and history.missed_by.has(replica)
  stamp < @awaited[replica] and not is_missed
}

fn Journal.history(edit self, stamp: Stamp) -> edit GapHistory {
  @gaps.get_or_insert(stamp, GapHistory {})
}

// `log` is the last leader's.
pub fn Journal.outcomes(self, log: Log, replicas: [Replica]) -> List<GapOutcome> {
  @gaps.keys().sorted().map(stamp => GapOutcome {
    stamp,
    slot: log.slot_of(stamp),
    order: @stamped[stamp],
    missed_by: @gaps[stamp].missed_by.keys().sorted(),
    resolution: @resolution(stamp, log, replicas),
  })
}

fn Journal.resolution(self, stamp: Stamp, log: Log, replicas: [Replica]) -> Resolution {
  history = @gaps[stamp]
  if history.voters is some(voters) {
    if entry_for(log, stamp) != :empty { panic("a slot that was agreed to be empty no longer is") }
    return :empty(voters, history.turned_up_at.keys().sorted(), holders(stamp, log, replicas))
  }

  if entry_for(log, stamp) is some(:order(_)) {
    ids = history.missed_by.union(Set.of(history.sources.keys())).keys().sorted()
    return :recovered(ids.map(id => (id, history.repair(replicas[id], stamp))))
  }

  if @is_dropped(stamp, log) { :dropped } else { :unresolved }
}

pub fn Journal.is_agreed_empty(self, stamp: Stamp) -> Bool {
  @gaps.get(stamp) is some(history) and history.voters is not none
}

// Until a majority has joined the view that closed a session, a handover could reopen it.
pub fn Journal.is_dropped(self, stamp: Stamp, log: Log) -> Bool {
  log.slot_of(stamp) is none and stamp.session < @established.session
}

// Who has the packet in the slot that `log` gives it. An outdated log may use that for another.
fn holders(stamp: Stamp, log: Log, replicas: [Replica]) -> List<ReplicaId> {
  var ids = List<ReplicaId>()
  for id, replica in replicas {
    own = replica.log()
    if own.slot_of(stamp) == log.slot_of(stamp) and entry_for(own, stamp) is some(:order(_)) {
      ids.push(id)
    }
  }

  ids
}

fn GapHistory.repair(self, replica: Replica, stamp: Stamp) -> Repair {
  if @sources.get(replica.seat.id) is some(some(source)) { return :received(source) }
  if entry_for(replica.log(), stamp) is some(:order(_)) { :handed_over } else { :still_missing }
}

fn entry_for(log: Log, stamp: Stamp) -> Entry? { log.entries.get(try log.slot_of(stamp)) }
