// Checks the account of who missed each packet against what the script did to that packet.
import random
import ./group { ReplicaId }
import ./journal { GapOutcome }
import ./random_scripts { Few, draw_missed_packets }
import ./runs { gaps_of }
import ./script { Script }
import ./simulation { play }

type Fate = on_time | lost | delayed(ticks: Size)

// What happens to each order's first packet on its way to this replica.
fn fates(script: Script, id: ReplicaId) -> List<Fate> {
  var result = List<Fate>(), is_stopped = false, loses_all = false
  for step in script.steps {
    match step {
      :stop(ids) => if ids.has(id) { is_stopped = true }
      :resume(ids) => if ids.has(id) { is_stopped = false }
      :loss(percent) => loses_all = percent == 100
      :submit(_, faults, _) => result.push(match faults.get(id) {
        some(:delayed(ticks)) if not loses_all => :delayed(ticks)
        none if not loses_all and not is_stopped => :on_time
        else => :lost
      })
      :wait(_) | :restart | :jitter(_) => {}
    }
  }

  result
}

// Every beacon and every resend reaches this replica.
fn is_always_reached(script: Script, id: ReplicaId) -> Bool {
  not script.steps.any(step => step == :loss(100) or (step is :stop(ids) and ids.has(id)))
}

fn is_called_late(gap: GapOutcome, id: ReplicaId) -> Bool {
  match gap.resolution {
    :recovered(repairs) => repairs.has((id, :received(:switch)))
    :empty(_, turned_up_at, _) => turned_up_at.has(id)
    :dropped | :unresolved => false
  }
}

test "a replica is said to have missed each packet that it lost, and none that came on time" (
  seed: u64,
  group_size: Few,
) {
  var rng = random.new(seed)
  script = draw_missed_packets(edit rng, group_size)
  run = play(script, seed: 1)
  gaps = gaps_of(run)

  for id in 0..group_size {
    first_fates = fates(script, id)
    is_reached = is_always_reached(script, id)
    var sent = Set<Size>()
    for stamp, order in run.journal.stamped {
      is_resend = sent.has(order)
      sent.add(order)
      if is_resend and not is_reached { continue }

      gap = gaps.first_where(candidate => candidate.stamp == stamp)
      is_listed = gap is some(row) and row.missed_by.has(id)
      match if is_resend { Fate.on_time } else { first_fates[order] } {
        :on_time => expect not is_listed and not (gap is some(row) and is_called_late(row, id))
        :lost => if run.running.flags[id] { expect is_listed }
        // A beacon overtakes a packet that's delayed for more than a timer's 4 ticks.
        :delayed(ticks) => if ticks > 4 and is_reached { expect is_listed }
      }
    }
  }
}
