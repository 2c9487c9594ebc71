import ./journal { Resolution }
import ./script as scripts

// Plays lines that are separated by semicolons.
fn resolutions(lines: Str) -> List<Resolution> {
  run = play(scripts.parse(lines.replace(";", "\n")), seed: 1)
  run.journal.outcomes(run.latest_log(), run.replicas).map(gap => gap.resolution)
}

test "a gap is recovered if any replica that's asked has the packet" {
  expect resolutions("buy 1 at 1, lose r2") == [:recovered([(1, :received(:replica(0)))])]
  expect resolutions("buy 1 at 1, lose r1 r2")
    == [:recovered([(0, :received(:replica(2))), (1, :received(:replica(0)))])]
  expect resolutions("buy 1 at 1, delay r1 by 2; buy 1 at 1")
    == [:recovered([(0, :received(:switch))])]
  expect resolutions("buy 1 at 1, lose r1; buy 1 at 1; restart; buy 1 at 1")
    == [:recovered([(0, :handed_over)])]
  expect resolutions("buy 1 at 1, lose r3; buy 1 at 1; stop r3")
    == [:recovered([(2, :still_missing)])]
}

test "a gap is voted empty if no copy is found" {
  expect resolutions("buy 1 at 1, lose all") == [:empty([0, 1], [])]
  expect resolutions("replicas 1; buy 1 at 1, lose all") == [:empty([0], [])]
  expect resolutions("buy 1 at 1, lose r1 r3; stop r2") == [:empty([0, 2], [])]
}

test "an empty slot outlasts its late packet, a restart and a change of leader" {
  expect resolutions("buy 1 at 1, delay all by 30") == [:empty([0, 1], [0, 1, 2])]
  expect resolutions("buy 1 at 1, delay all by 500; wait 30; restart; stop r1")
    == [:empty([0, 1], [1, 2])]
}

test "a gap is dropped if its session is closed by replicas that never heard of it" {
  expect resolutions("buy 1 at 1, lose all; buy 1 at 1, lose r1 r2; restart; stop r3") == [:dropped]
}

test "a gap stays unresolved without a majority" {
  expect resolutions("stop r2 r3; buy 1 at 1, lose all") == [:unresolved]
  expect resolutions("stop r2 r3; buy 1 at 1, lose all; wait 20; restart") == [:unresolved]
}
