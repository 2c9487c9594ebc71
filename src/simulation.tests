import ./journal { Resolution }
import ./report
import ./script as scripts

// Plays lines that are separated by semicolons.
fn resolutions(lines: Str) -> List<Resolution> {
  run = play(scripts.parse(lines.replace(";", "\n")), seed: 1)
  run.journal.outcomes(run.latest_log(), run.replicas).map(gap => gap.resolution)
}

test "a gap is recovered if any replica that's asked has the packet" {
  expect resolutions("buy 1 at 1, lose r2") == [:recovered([(1, :received(:replica(0)))])]
  expect resolutions("buy 1 at 1, lose r1 r2")
    == [:recovered([(0, :received(:replica(2))), (1, :received(:replica(0)))])]
  expect resolutions("buy 1 at 1, delay r1 by 2; buy 1 at 1")
    == [:recovered([(0, :received(:switch))])]
  expect resolutions("buy 1 at 1, lose r1; buy 1 at 1; restart; buy 1 at 1")
    == [:recovered([(0, :handed_over)])]
  expect resolutions("buy 1 at 1, lose r3; buy 1 at 1; stop r3")
    == [:recovered([(2, :still_missing)])]
}

test "a gap is voted empty if no copy is found" {
  expect resolutions("buy 1 at 1, lose all") == [:empty([0, 1], [])]
  expect resolutions("replicas 1; buy 1 at 1, lose all") == [:empty([0], [])]
  expect resolutions("buy 1 at 1, lose r1 r3; stop r2") == [:empty([0, 2], [])]
}

test "an empty slot outlasts its late packet, a restart and a change of leader" {
  expect resolutions("buy 1 at 1, delay all by 30") == [:empty([0, 1], [0, 1, 2])]
  expect resolutions("buy 1 at 1, delay all by 500; wait 30; restart; stop r1")
    == [:empty([0, 1], [1, 2])]
}

test "a gap is dropped if its session is closed by replicas that never heard of it" {
  expect resolutions("buy 1 at 1, lose all; buy 1 at 1, lose r1 r2; restart; stop r3") == [:dropped]
}

test "a gap stays unresolved without a majority" {
  expect resolutions("stop r2 r3; buy 1 at 1, lose all") == [:unresolved]
  expect resolutions("stop r2 r3; buy 1 at 1, lose all; wait 20; restart") == [:unresolved]
}

type Few = Int where 1 <= it <= 5
type Pause = Int where 0 <= it <= 60

type Action =
  | order(is_buy: Bool, shares: Few, price: Few, delays: [Pause?; 5])
  | wait(Pause)
  | restart
  | stop(Few)
  | resume(Few)
  | loss(Pause)
  | jitter(Few)

fn line_for(action: Action, group_size: Few) -> Text {
  match action {
    :order(is_buy, shares, price, delays) => {
      var line = "{if is_buy { "buy" } else { "sell" }} {shares} at {price}"
      for id, delay in delays[..group_size] {
        line.add(delay.map(ticks => ", delay r{id + 1} by {ticks}") else ", lose r{id + 1}")
      }

      line
    }
    :wait(ticks) => "wait {ticks}"
    :restart => "restart"
    :stop(number) => "stop r{min(number, group_size)}"
    :resume(number) => "resume r{min(number, group_size)}"
    :loss(percent) => "loss {percent}%"
    :jitter(ticks) => "jitter {ticks}"
  }
}

test "any script ends, with every order confirmed if a majority is running" (
  group_size: Few,
  actions: List<Action>,
) {
  lines = actions.map(action => line_for(action, group_size))
  script = scripts.parse("replicas {group_size}\n{lines.join("\n")}")
  run = play(script, seed: 1)

  // This panics if a confirmation or an agreed slot was undone.
  _ = report.describe(run, script.orders)
  if run.running.is_majority() { expect run.confirmations.size == script.orders.size }
}
