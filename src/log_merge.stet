// How a new view's log is made from the logs that replicas report.
part of log

// `reports` has a place for each replica. Returns none until a majority have reported.
pub fn Log.merge(view: View, reports: [Log?]) -> Log? {
  claim (result is not none) == reporters(reports).is_majority()
  claim if result is some(merged) {
    merged.view == view
      and merged.inherited == merged.entries.size
      and not merged.entries.has(:missing)
  }

  claim if result is some(merged) { merged.is_merge_of(reports) }

  if not reporters(reports).is_majority() { return none }

  // A log from an older view may hold orders and votes that a later leader has overruled.
  newest = newest_and_longest(reports) else panic("a majority isn't empty")
  size = newest.entries.size
  entries = List.filled_by(size, slot => merged_entry(reports, newest.view, slot))
  var starts = copy newest.starts
  starts.grow_to(view.session + 1, size)
  Log { view, inherited: size, entries, starts }
}

// A majority reported. The log has no order but theirs, and has all that may have been agreed in
// the latest of their views.
pub spec fn Log.is_merge_of(self, reports: [Log?]) -> Bool {
  reporters(reports).is_majority()
    and @inherited == @entries.size
    and (every slot, entry in @entries {
      entry is :empty or any report in reports { report is some(log) and log.at(slot) == entry }
    })
    and (any report in reports { report is some(log) and is_newest(reports, log.view) })
    and every report in reports {
      if report is some(log) and is_newest(reports, log.view) {
        every slot, entry in log.entries {
          if entry is :empty
              or (entry is :order(_) and is_uncontested(reports, log.view, slot, entry)) {
            @at(slot) == entry
          }
        }
      }
    }
}

pub spec fn is_newest(reports: [Log?], view: View) -> Bool {
  every report in reports {
    if report is some(log) { log.view <= view }
  }
}

// No reporter from this view has something else in the slot.
pub spec fn is_uncontested(reports: [Log?], view: View, slot: Int, entry: Entry) -> Bool {
  every report in reports {
    if report is some(log) and log.view == view {
      log.at(slot) is :missing or log.at(slot) == entry
    }
  }
}

pub fn reporters(reports: [Log?]) -> Votes {
  Votes { flags: reports.map(report => report is not none) }
}

fn newest_and_longest(reports: [Log?]) -> read Log? {
  claim if result is some(best) { reports.has(best) }
  claim every report in reports {
    if report is some(log) { result is some(best) and not log.is_ahead_of(best) }
  }

  var best: read Log? = none
  for report in reports {
    log = report else continue
    if best is some(rival) and not log.is_ahead_of(rival) { continue }
    best = log
  }

  best
}

fn Log.is_ahead_of(self, other: Log) -> Bool {
  if @view == other.view { @entries.size > other.entries.size } else { @view > other.view }
}

// One vote for empty beats any number of copies, since that voter may be the only one of a majority
// to have reported. A slot that no reporter has can't have been confirmed, so it's empty too.
fn merged_entry(reports: [Log?], newest: View, slot: Slot) -> Entry {
  claim result is not :missing
  claim if is_reported(reports, newest, slot, :empty) { result is :empty }
  claim result is :empty or is_reported(reports, newest, slot, result)
  claim every order: Order {
    if result is :empty and is_reported(reports, newest, slot, :order(order)) {
      is_reported(reports, newest, slot, :empty)
    }
  }

  var merged = Entry.empty
  for report in reports {
    log = report else continue
    if log.view != newest { continue }
    match log.entries.get(slot) {
      some(:empty) => return :empty
      some(:order(order)) => merged = :order(order)
      some(:missing) | none => {}
    }
  }

  merged
}

spec fn is_reported(reports: [Log?], view: View, slot: Slot, entry: Entry) -> Bool {
  any report in reports {
    report is some(log) and log.view == view and log.entries.get(slot) == entry
  }
}

// A majority had this entry in `view`, those of them who reported still have it, and no reporter
// has been in a later view.
pub spec fn was_held(
  reports: [Log?],
  holders: Votes,
  view: View,
  slot: Slot,
  entry: Entry,
) -> Bool {
  holders.flags.size == reports.size and holders.is_majority() and every id, report in reports {
    if report is some(log) {
      log.view <= view
        and if holders.flags[id] { log.view == view and log.entries.get(slot) == entry }
    }
  }
}

// A slot that a majority recorded as empty is empty in the next view, whoever reports.
pub proof fn agreed_empty_survives(
  reports: [Log?],
  voters: Votes,
  view: View,
  slot: Slot,
  merged: Log,
) {
  require merged.is_merge_of(reports), was_held(reports, voters, view, slot, :empty)
  claim merged.entries.get(slot) == :empty

  // At least one voter is among those who reported.
  majorities_overlap(voters, reporters(reports))
}

// An order that a majority logged is in the next view, if nobody in its view has anything else
// there.
pub proof fn logged_order_survives(
  reports: [Log?],
  holders: Votes,
  view: View,
  slot: Slot,
  order: Order,
  merged: Log,
) {
  require merged.is_merge_of(reports), was_held(reports, holders, view, slot, :order(order))
  require is_uncontested(reports, view, slot, :order(order))
  claim merged.entries.get(slot) == :order(order)

  // At least one holder is among those who reported.
  majorities_overlap(holders, reporters(reports))
}
