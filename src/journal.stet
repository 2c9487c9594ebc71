// Watches a run from outside, and works out how each gap was resolved.
import ./events { Event, Source }
import ./group { ReplicaId, View }
import ./log { Entry, Log, Slot }
import ./orders { OrderId }
import ./replica { Replica }
import ./sequencer { Stamp }

// How a replica that missed a packet came by it.
pub type Repair = received(Source) | handed_over | still_missing

pub type Resolution =
  | recovered(List<(ReplicaId, Repair)>)
  | empty(voters: List<ReplicaId>, turned_up_at: List<ReplicaId>)
  // Its session was closed before it, so the stamp has no slot.
  | dropped
  | unresolved

pub data GapOutcome {
  stamp: Stamp,
  slot: Slot?,
  order: OrderId,
  missed_by: List<ReplicaId>,
  resolution: Resolution,
}

type GapHistory {
  // Each replica that missed the packet, and where it got it from later.
  missed_by: Map<ReplicaId, Source?> = Map(),
  voters: List<ReplicaId>? = none,
  turned_up_at: Set<ReplicaId> = Set(),
}

// Gaps are known by their stamps, since a restart can give a dropped gap's slot to another packet.
pub type Journal {
  pub readonly stamped: Map<Stamp, OrderId> = Map(),
  pub readonly handovers: Size = 0,
  // The latest view that a majority has joined.
  established: View = View {},
  gaps: Map<Stamp, GapHistory> = Map(),
}

pub fn Journal.new() -> Journal { Journal {} }

pub fn Journal.note_stamp(edit self, stamp: Stamp, order: OrderId) { @stamped[stamp] = order }

pub fn Journal.note(edit self, replica: ReplicaId, event: Event) {
  match event {
    :missed(stamp) => @history(stamp).missed_by[replica] = none
    :recovered(stamp, source) => @history(stamp).missed_by[replica] = source
    :kept_empty(stamp) => @history(stamp).turned_up_at.add(replica)
    // Every later view agrees again, but the first vote is the one that decided.
    :agreed_empty(stamp, voters) => if @history(stamp).voters is none {
      @history(stamp).voters = voters
    }
    :established(view) => {
      @handovers += 1
      if view > @established { @established = view }
    }
  }
}

fn Journal.history(edit self, stamp: Stamp) -> edit GapHistory {
  @gaps.get_or_insert(stamp, GapHistory {})
}

// `log` is the latest leader's.
pub fn Journal.outcomes(self, log: Log, replicas: [Replica]) -> List<GapOutcome> {
  @gaps.keys().sorted().map(stamp => GapOutcome {
    stamp,
    slot: log.slot_of(stamp),
    order: @stamped[stamp],
    missed_by: @gaps[stamp].missed_by.keys().sorted(),
    resolution: @resolution(stamp, log, replicas),
  })
}

fn Journal.resolution(self, stamp: Stamp, log: Log, replicas: [Replica]) -> Resolution {
  history = @gaps[stamp]
  if history.voters is some(voters) {
    if entry_for(log, stamp) != :empty { panic("a slot that was agreed to be empty no longer is") }
    return :empty(voters, history.turned_up_at.keys().sorted())
  }

  if entry_for(log, stamp) is some(:order(_)) {
    ids = history.missed_by.keys().sorted()
    return :recovered(ids.map(id => (id, repair(history.missed_by[id], replicas[id].log(), stamp))))
  }

  if log.slot_of(stamp) is none and stamp.session < @established.session {
    :dropped
  } else {
    :unresolved
  }
}

fn repair(source: Source?, log: Log, stamp: Stamp) -> Repair {
  if source is some(known) { return :received(known) }
  if entry_for(log, stamp) is some(:order(_)) { :handed_over } else { :still_missing }
}

fn entry_for(log: Log, stamp: Stamp) -> Entry? { log.entries.get(try log.slot_of(stamp)) }
