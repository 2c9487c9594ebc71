// One replica's log, which has a slot for each stamp.
part log_merge

import ./events { Event, Source }
import ./group { Session, View, Votes, majorities_overlap }
import ./orders { Order, OrderId }
import ./sequencer { Packet, Sending, Stamp }

// How many slots a replica works on at once, so that a long outage doesn't flood the network.
pub const repair_window = 256

// Slots are numbered from 0, and run on from one session to the next.
pub type Slot = Size

pub type Entry = missing | order(Order) | empty

pub type Log {
  // The view whose leader began this log.
  pub readonly view: View = View {},
  // How many slots that leader took over from earlier views.
  pub readonly inherited: Size = 0,
  pub readonly entries: List<Entry> = [],
  // The first slot of each session.
  starts: List<Slot> = [0],
}
  claim @inherited <= @entries.size
  claim every slot in 0..@inherited { @entries[slot] is not :missing }
  // Every session but the last was closed by a handover.
  claim @starts.size > 0 and every start in @starts { start <= @inherited }
  // A slot that's recorded as empty stays empty.
  claim every method { keeps_empties((old self).entries, @entries) }
  claim every method { @grew_from(old self) }

pub spec fn Log.at(self, slot: Int) -> Entry { @entries.get(slot) else :missing }

pub spec fn Log.has_order(self, id: OrderId) -> Bool {
  any entry in @entries { entry is :order(order) and order.id == id }
}

// Both logs were begun by the same handover, so they give each stamp the same slot.
pub spec fn Log.is_laid_out_like(self, other: Log) -> Bool {
  @view == other.view and @inherited == other.inherited and @starts == other.starts
}

// Since `before`, no empty slot has been filled, and no settled slot has become a gap.
pub spec fn Log.grew_from(self, before: Log) -> Bool {
  @is_laid_out_like(before)
    and keeps_empties(before.entries, @entries)
    and every slot, entry in before.entries { entry is :missing or @at(slot) is not :missing }
}

pub spec fn Log.has_no_gap_through(self, last: Slot) -> Bool {
  last < @entries.size and every slot in 0..=last { @entries[slot] is not :missing }
}

pub spec fn keeps_empties(before: [Entry], after: [Entry]) -> Bool {
  before.size <= after.size and every slot in 0..before.size {
    if before[slot] is :empty { after[slot] is :empty }
  }
}

pub spec fn only_fills_gaps(before: [Entry], after: [Entry]) -> Bool {
  before.size <= after.size
    and every slot in 0..before.size { before[slot] is :missing or after[slot] == before[slot] }
}

// The packet is the one for this slot, which the log didn't inherit, and the entry is its order.
pub spec fn Log.may_take(self, packet: Packet, slot: Int, entry: Entry) -> Bool {
  packet is :stamped(stamp, request)
    and entry == :order(request.order)
    and slot >= @inherited
    and stamp.session == @starts.size - 1
    and slot == @starts[stamp.session] + stamp.number
}

pub fn Log.new() -> Log { Log {} }

pub fn Log.receive(edit self, packet: Packet, edit events: List<Event>) {
  claim if (old self).ends_at(packet.stamp()) {
    @entries.size <= old @entries.size + 1
      and every slot in old @entries.size..@entries.size { @entries[slot] is :order(_) }
  }

  claim only_fills_gaps(old @entries, @entries)
  claim every slot, entry in @entries {
    entry == (old self).at(slot) or @may_take(packet, slot, entry)
  }

  slot = @slot_of(packet.stamp()) else return
  match packet {
    :stamped(_, request) => @fill(slot, request.order, :switch, edit events)
    :beacon(_, _) => @extend_to(slot, edit events)
  }
}

// Takes note that there are at least `size` slots.
pub fn Log.extend_to(edit self, size: Size, edit events: List<Event>) {
  claim @entries.size >= size and every slot, entry in @entries { entry == (old self).at(slot) }

  for slot in @entries.size..size { events.push(:missed(@stamp_of(slot))) }
  @entries.grow_to(size, :missing)
}

pub fn Log.fill(edit self, slot: Slot, order: Order, source: Source, edit events: List<Event>) {
  claim every other, entry in @entries { other == slot or entry == (old self).at(other) }
  claim only_fills_gaps(old @entries, @entries)
  claim if (old @entries).get(slot) is none | some(:missing) { @entries[slot] == :order(order) }

  @extend_to(slot, edit events)
  match @entries.get(slot) {
    none | some(:missing) => {
      if @may_have_missed(slot) { events.push(:gained(@stamp_of(slot), source)) }
      if slot == @entries.size {
        @entries.push(:order(order))
      } else {
        @entries[slot] = :order(order)
      }
    }
    some(:empty) => events.push(:kept_empty(@stamp_of(slot)))
    some(:order(_)) => {}
  }
}

// The slot is a gap, or a handover may have cut a gap there off the end of the log. This only saves
// time. The journal ignores a packet that came on time, but telling it of each would cost 3%.
fn Log.may_have_missed(self, slot: Slot) -> Bool { slot < @entries.size or @view != View {} }

// This overwrites an order, since a follower may hold one that the leader never got.
pub fn Log.record_empty(edit self, slot: Slot, edit events: List<Event>) {
  claim every other, entry in @entries { other == slot or entry == (old self).at(other) }
  claim @entries.get(slot) == :empty

  @extend_to(slot + 1, edit events)
  if @entries[slot] is :order(_) { events.push(:gave_up(@stamp_of(slot))) }
  @entries[slot] = :empty
}

// Tells of each packet that a replica gives up or gains by adopting `next` in place of this log.
pub fn Log.note_replacement(self, next: Log, edit events: List<Event>) {
  for session in 0..next.starts.size {
    before = @entries_of(session)
    after = next.entries_of(session)
    for number, entry in after {
      had = before.get(number) is some(:order(_))
      if had == (entry is :order(_)) { continue }

      stamp = Stamp { session, number }
      events.push(if had { :gave_up(stamp) } else { :gained(stamp, :handover) })
    }

    for number in after.size..before.size {
      if before[number] is :order(_) { events.push(:gave_up(Stamp { session, number })) }
    }
  }
}

fn Log.entries_of(self, session: Session) -> [Entry] {
  @entries[(@starts.get(session) else @entries.size)..(@starts.get(session + 1) else @entries.size)]
}

pub fn Log.sendings(self) -> List<Sending> {
  var sendings = List<Sending>()
  for slot, entry in @entries {
    if entry is :order(order) {
      sendings.push(Sending { stamp: @stamp_of(slot), order: order.id })
    }
  }

  sendings
}

pub fn Log.lacks_empty_slot_of(self, other: Log) -> Bool {
  for slot, entry in other.entries {
    if entry is :empty and @entries.get(slot) != :empty { return true }
  }

  false
}

// Returns none if the stamp's session hasn't begun in this log, or was closed without it.
pub fn Log.slot_of(self, stamp: Stamp) -> Slot? {
  slot = (try @starts.get(stamp.session)) + stamp.number
  if @starts.get(stamp.session + 1) is some(end) and slot >= end { return none }
  slot
}

pub spec fn Log.ends_at(self, stamp: Stamp) -> Bool {
  @starts.get(stamp.session) is some(start) and start + stamp.number == @entries.size
}

pub fn Log.stamp_of(self, slot: Slot) -> Stamp {
  session = @starts.partition_point(start => start <= slot) - 1
  Stamp { session, number: slot - @starts[session] }
}

// Where the repairs stop for now, if the first unresolved slot is `first`.
pub fn Log.window_end(self, first: Slot) -> Size { min(first + repair_window, @entries.size) }
