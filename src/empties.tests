// Checks each replica's log after random scripts in which replicas miss votes.
import random
import ./runs { finished }
import ./simulation { Simulation }

fn draw_order(edit rng: random.Rng, group_size: Int) -> Text {
  var line = "buy 1 at 1"
  for number in 1..=group_size {
    if rng.chance(0.6) {
      line.add(", lose r{number}")
    } else if rng.chance(0.3) {
      line.add(", delay r{number} by {rng.below(90)}")
    }
  }

  line
}

// In each round, most packets go astray, and some replicas are away while that's resolved.
fn draw_run(seed: u64, group_size: Int) -> Simulation {
  var rng = random.new(seed), text = "replicas {group_size}\n"
  for _ in 0..rng.between(1, 3) {
    if rng.chance(0.2) { text.add("restart\n") }
    text.add("loss {if rng.chance(0.2) { 40 } else { 0 }}%\n")
    for _ in 0..rng.between(1, 6) { text.add("{draw_order(edit rng, group_size)}\n") }
    for _ in 0..rng.between(1, 2) { text.add("stop r{rng.between(1, group_size)}\n") }
    text.add("wait {rng.below(200)}\n")
    text.add(
      if rng.chance(0.5) { "resume all\n" } else { "resume r{rng.between(1, group_size)}\n" }
    )
  }

  finished(text)
}

test "if the leader and a majority run, every running replica ends with each agreed slot empty" (
  seed: u64,
) {
  group_size = each(3, 4, 5)
  run = draw_run(seed, group_size)
  log = run.cluster.latest_log()
  if not run.running.is_majority() or not run.running.flags[log.view.leader(group_size)] { return }

  for slot, entry in log.entries {
    if entry is not :empty { continue }
    for id in run.running.voters() {
      expect run.cluster.replicas[id].log().entries[slot] is :empty
    }
  }
}
