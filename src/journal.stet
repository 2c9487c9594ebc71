// Watches a run from outside, and works out how each gap was resolved.
import ./events { Event, Source }
import ./group { GroupSize, ReplicaId, View }
import ./log { Entry, Log, Slot }
import ./orders { OrderId }
import ./replica { Replica }
import ./sequencer { Packet, Stamp }

// How a replica that lacked a packet came by the copy that it has now, if it has one.
pub type Repair = received(Source) | still_missing

pub type Resolution =
  | recovered(List<(ReplicaId, Repair)>)
  | empty(voters: List<ReplicaId>, turned_up_at: List<ReplicaId>, held_by: List<ReplicaId>)
  // Its session was closed before it, so the stamp has no slot.
  | dropped
  | unresolved

pub data GapOutcome {
  stamp: Stamp,
  slot: Slot?,
  order: OrderId,
  missed_by: List<ReplicaId>,
  resolution: Resolution,
}

// One replica's want of a packet.
type Lack {
  // It knew of a later packet, or had a gap here, before this packet reached it. One that didn't
  // miss the packet can still come to have a gap, since a handover can take a packet out of a log.
  is_missed: Bool,
  repair: Repair,
}

type GapHistory {
  lacks: Map<ReplicaId, Lack> = Map(),
  voters: List<ReplicaId>? = none,
  turned_up_at: Set<ReplicaId> = Set(),
}

// Gaps are known by their stamps, since a restart can give a dropped gap's slot to another packet.
pub type Journal {
  pub readonly stamped: Map<Stamp, OrderId> = Map(),
  pub readonly handovers: Size = 0,
  // The latest view that a majority has joined.
  established: View = View {},
  gaps: Map<Stamp, GapHistory> = Map(),
  // For each replica, the stamp that follows all that it has heard from the switch. Its log can't
  // show that, because a handover freezes the log and then replaces it.
  awaited: List<Stamp>,
}

pub fn Journal.new(group_size: GroupSize) -> Journal {
  Journal { awaited: List.filled(group_size, Stamp {}) }
}

pub fn Journal.note_stamp(edit self, stamp: Stamp, order: OrderId) { @stamped[stamp] = order }

// Call this as a packet reaches a replica, before noting what the replica did with it.
pub fn Journal.note_arrival(edit self, replica: Replica, packet: Packet) {
  id = replica.seat.id
  var stamp = @awaited[id]
  while stamp < packet.stamp() {
    if @stamped.has(stamp) {
      @note_miss(replica, stamp)
      stamp.number += 1
    } else {
      stamp = Stamp { session: stamp.session + 1 }
    }
  }

  if packet is :stamped(arrived, _) and arrived == stamp { stamp.number += 1 }
  @awaited[id] = stamp
}

pub fn Journal.note(edit self, replica: ReplicaId, event: Event) {
  match event {
    :missed(stamp) => @note_gap(replica, stamp, :still_missing)
    :gained(stamp, :handover) => @revise_repair(replica, stamp, :received(:handover))
    // A packet that was held during a handover is logged late, though it came on time.
    :gained(stamp, :switch) | :kept_empty(stamp) if @came_on_time(replica, stamp) => {}
    :gained(stamp, source) => @note_gap(replica, stamp, :received(source))
    :gave_up(stamp) => @revise_repair(replica, stamp, :still_missing)
    :kept_empty(stamp) => @history(stamp).turned_up_at.add(replica)
    // Every later view agrees again, but the first vote is the one that decided.
    :agreed_empty(stamp, voters) => if @history(stamp).voters is none {
      @history(stamp).voters = voters
    }
    :established(view) => {
      @handovers += 1
      if view > @established { @established = view }
    }
  }
}

fn Journal.note_gap(edit self, replica: ReplicaId, stamp: Stamp, repair: Repair) {
  lack = Lack { is_missed: not @came_on_time(replica, stamp), repair }
  @history(stamp).lacks[replica] = lack
}

// Unlike `note_gap`, this leaves out a replica that hasn't been known to lack the packet.
fn Journal.revise_repair(edit self, replica: ReplicaId, stamp: Stamp, repair: Repair) {
  edit history = @gaps.get(stamp) else return
  if edit history.lacks.get(replica) is some(lack) { lack.repair = repair }
}

// A handover may have brought the packet before the switch showed that the replica had missed it.
fn Journal.note_miss(edit self, replica: Replica, stamp: Stamp) {
  is_logged = entry_for(replica.log(), stamp) is some(:order(_))
  repair: Repair = if is_logged { :received(:handover) } else { :still_missing }
  _ = @history(stamp).lacks.get_or_insert(replica.seat.id, Lack { is_missed: true, repair })
}

fn Journal.came_on_time(self, replica: ReplicaId, stamp: Stamp) -> Bool {
  is_missed = @gaps.get(stamp) is some(history) and history.lacks.get(replica)?.is_missed == true
  stamp < @awaited[replica] and not is_missed
}

fn Journal.history(edit self, stamp: Stamp) -> edit GapHistory {
  @gaps.get_or_insert(stamp, GapHistory {})
}

// `log` is the last leader's.
pub fn Journal.outcomes(self, log: Log, replicas: [Replica]) -> List<GapOutcome> {
  @gaps.keys().sorted().map(stamp => GapOutcome {
    stamp,
    slot: log.slot_of(stamp),
    order: @stamped[stamp],
    missed_by: @gaps[stamp].missed_by(),
    resolution: @resolution(stamp, log, replicas),
  })
}

fn Journal.resolution(self, stamp: Stamp, log: Log, replicas: [Replica]) -> Resolution {
  history = @gaps[stamp]
  if history.voters is some(voters) {
    if entry_for(log, stamp) != :empty { panic("a slot that was agreed to be empty no longer is") }
    return :empty(voters, history.turned_up_at.keys().sorted(), holders(stamp, log, replicas))
  }

  if entry_for(log, stamp) is some(:order(_)) {
    return :recovered(history.lacks.keys().sorted().map(id => (id, history.lacks[id].repair)))
  }

  if @is_dropped(stamp, log) { :dropped } else { :unresolved }
}

pub fn Journal.is_agreed_empty(self, stamp: Stamp) -> Bool {
  @gaps.get(stamp) is some(history) and history.voters is not none
}

// Until a majority has joined the view that closed a session, a handover could reopen it.
pub fn Journal.is_dropped(self, stamp: Stamp, log: Log) -> Bool {
  log.slot_of(stamp) is none and stamp.session < @established.session
}

// Who has the packet in the slot that `log` gives it. An outdated log may use that for another.
fn holders(stamp: Stamp, log: Log, replicas: [Replica]) -> List<ReplicaId> {
  var ids = List<ReplicaId>()
  for id, replica in replicas {
    own = replica.log()
    if own.slot_of(stamp) == log.slot_of(stamp) and entry_for(own, stamp) is some(:order(_)) {
      ids.push(id)
    }
  }

  ids
}

fn GapHistory.missed_by(self) -> List<ReplicaId> {
  @lacks.filter_map((id, lack) => if lack.is_missed { id } else { none }).sorted()
}

fn entry_for(log: Log, stamp: Stamp) -> Entry? { log.entries.get(try log.slot_of(stamp)) }
