import ./runs { finished, printed }

test "an order that only followers hold hasn't timed out" {
  expect printed("Orders", "stop r1; buy 1 at 1, timeout 10").contains("unconfirmed")
}

test "an order hasn't timed out while a log that was gathered for a handover has its packet" {
  // Only r4 gets the packet. r2 gathers r4's log, and is stopped before it has a majority's.
  gathered = "stop r1 r3 r5; buy 1 at 1, lose r2, timeout 0; wait 60; stop r2"

  // r3 then merges three other logs. r4 adopts the result, but no majority does.
  merged = "wait 27; resume r3; wait 4; stop r4; resume r1 r5; wait 5"
  adopted = "stop r1 r5; resume r4; wait 8; stop all"

  run = finished("replicas 5; {gathered}; {merged}; {adopted}")
  expect run.cluster.replicas.all(replica => replica.log().sendings().is_empty())
  expect expired(run.cluster, run.now).has(0) and timed_out(run).is_empty()
}

test "a stopped replica's packet counts until a majority has dropped it or agreed its slot empty" {
  (lines, status) = each(
    ("restart; wait 20", "timed out"),
    ("restart; wait 9", "unconfirmed"),
    ("wait 20", "timed out"),
    ("wait 15", "unconfirmed"),
  )
  expect printed("Orders", "buy 1 at 1, lose r1 r2, timeout 0; stop r3; {lines}; stop all")
    .contains(status)
}

test "an order has timed out if its last tick is the run's last" {
  (ticks, status) = each((201, "timed out"), (202, "unconfirmed"))
  expect printed("Orders", "stop all; buy 1 at 1, timeout {ticks}").contains(status)
}
