// Checks each replica's log after random scripts in which replicas miss votes.
import random
import ./random_scripts { draw_missed_votes }
import ./simulation { play }

test "if the leader and a majority run, every running replica ends with each agreed slot empty" (
  seed: u64,
) {
  group_size = each(3, 4, 5)
  var rng = random.new(seed)
  run = play(draw_missed_votes(edit rng, group_size), seed: 1)
  log = run.cluster.last_log()
  if not run.running.is_majority() or not run.running.flags[log.view.leader(group_size)] { return }

  for slot, entry in log.entries {
    if entry is not :empty { continue }
    for id in run.running.voters() {
      expect run.cluster.replicas[id].log().entries[slot] is :empty
    }
  }
}
