test "every kind of line is read" {
  script = parse("""
    replicas 5  # a comment

    sell 7 at 10.5, lose r1 r5 ,delay r2 by 20
      wait 3\r
    restart
    stop r2
    resume all
    loss 15%
    jitter 2
    buy 1 at 3
    """)
  ask = Order { id: 0, action: :place(:sell, Terms { quantity: 7, limit: 10.50 }) }
  bid = Order { id: 1, action: :place(:buy, Terms { quantity: 1, limit: 3.00 }) }
  expect script.group_size == 5 and script.orders == [ask, bid]
  expect script.steps == [
    :submit(ask, Map.of_pairs([(0, :lost), (4, :lost), (1, :delayed(20))]), none),
    :wait(3),
    :restart,
    :stop([1]),
    :resume([0, 1, 2, 3, 4]),
    :loss(15),
    :jitter(2),
    :submit(bid, Map(), none),
  ]
}

test "a cancel takes the next id, and may have faults" {
  script = parse("buy 1 at 2\nwait 1\ncancel 1, lose r2 # a comment\nsell 1 at 3\ncancel 3")
  expect script.steps[2]
    == :submit(Order { id: 1, action: :cancel(0) }, Map.of_pairs([(1, :lost)]), none)
  expect script.orders[3] == Order { id: 3, action: :cancel(2) }
}

test "an amend takes the next id, and may have faults" {
  amend = Order { id: 1, action: :amend(0, Terms { quantity: 60, limit: 10.05 }) }
  expect parse("buy 1 at 2\namend 1 to 60 at 10.05, delay r1 by 3").steps[1]
    == :submit(amend, Map.of_pairs([(0, :delayed(3))]), none)
}

test "a timeout may stand anywhere among the faults" {
  clauses = each(
    "timeout 80, lose r1, delay r2 by 3",
    "lose r1, timeout 80, delay r2 by 3",
    "lose r1, delay r2 by 3,timeout  80 # a comment",
  )
  script = parse("{each("buy", "sell")} 1 at 2, {clauses}")
  faults: Map<ReplicaId, Fault> = Map.of_pairs([(0, :lost), (1, :delayed(3))])
  expect script.steps == [:submit(script.orders[0], faults, 80)]
}

fn problem_with(text: Str) -> Problem? {
  _ = parse(text) catch bad { return bad.problem }
  none
}

test problem_with {
  ""                                    => none
  "hold 1 at 2"                         => :unknown_step
  "buy"                                 => :bad_order
  "buy 1 at 2 lose r1"                  => :bad_order
  "buy 0 at 2"                          => :bad_quantity
  "buy 9223372036854775808 at 2"        => :bad_quantity
  "buy 1 at 0"                          => :bad_price
  "buy 1 at -1"                         => :bad_price
  "buy 1 at 1.005"                      => :bad_price
  "buy 1 at 92233720368547758.08"       => :bad_price
  "buy 1 at 2,"                         => :bad_fault
  "buy 1 at 2, delay r1"                => :bad_fault
  "buy 1 at 2, delay by 3"              => :bad_replica
  "buy 1 at 2, lose r4"                 => :bad_replica
  "buy 1 at 2, lose all, delay r1 by 3" => :two_faults
  "buy 1 at 2\ncancel #1"               => :bad_cancel
  "buy 1 at 2\ncancel all"              => :bad_cancel
  "buy 1 at 2\ncancel 1 1"              => :bad_cancel
  "cancel 2\nbuy 1 at 2"                => :bad_target
  "buy 1 at 2\ncancel 0"                => :bad_target
  "buy 1 at 2\ncancel 2"                => :bad_target
  "buy 1 at 2\ncancel 1\ncancel 2"      => :bad_target
  "buy 1 at 2\namend #1 to 1 at 2"      => :bad_amend
  "buy 1 at 2\namend 1 to 1"            => :bad_amend
  "buy 1 at 2\namend 2 to 1 at 2"       => :bad_target
  "buy 1 at 2\namend 1 to 0 at 2"       => :bad_quantity
  "buy 1 at 2\namend 1 to 1 at 0"       => :bad_price
  "stop r0"                             => :bad_replica
  "wait -1"                             => :bad_ticks
  "wait 1000001"                        => :bad_ticks
  "loss 5"                              => :bad_percent
  "loss 101%"                           => :bad_percent
  "restart r1"                          => :bad_restart
  "replicas 0"                          => :bad_group_size
  "replicas 1000"                       => :bad_group_size
}

test "a timeout is one number of ticks, on a buy or sell" {
  (line, problem) = each(
    ("buy 1 at 2, timeout", Problem.bad_timeout),
    ("buy 1 at 2, timeout 1 2", :bad_timeout),
    ("buy 1 at 2, timeout -1", :bad_ticks),
    ("buy 1 at 2, timeout 1.5", :bad_ticks),
    ("buy 1 at 2, timeout 1000001", :bad_ticks),
    ("buy 1 at 2, timeout 0, timeout 0", :two_timeouts),
    ("cancel 1, timeout 5", :stray_timeout),
    ("amend 1 to 2 at 2, lose r1, timeout 5", :stray_timeout),
  )
  expect parse("sell 1 at 2, timeout 1000000\n{line}") fails BadLine { number: 2, problem }
}

expect parse("stop r3\n\nreplicas 2") fails BadLine { number: 3, problem: :late_group_size }

test "no number in a script is read if a letter has slipped into it" {
  line = each(
    "replicas N",
    "wait N",
    "jitter N",
    "loss N%",
    "buy N at 1",
    "buy 1 at N",
    "sell 1 at N",
    "sell 1 at 1.N",
    "buy 1 at 1, timeout N",
    "buy 1 at 1, delay r1 by N",
    "buy 1 at 1\ncancel N",
    "buy 1 at 1\namend 1 to N at 1",
    "buy 1 at 1\namend 1 to 1 at N",
  )
  expect problem_with(line.replace("N", "1")) is none
  for letter in "abcdefghijklmnopqrstuvwxyzABCDEFGHIJKLMNOPQRSTUVWXYZ".chars {
    for rest in ["", "0", "2", "+1", "-1"] {
      expect problem_with(line.replace("N", "1{letter}{rest}")) is not none
    }
  }
}

test "a `replicas` line is a slip after anything but blanks and comments" {
  lines = ["", "# replicas 2", "replicas 1", "replicas 3", "replicas 5", "wait 0"]
  (first, second) = (lines[each(0..6)], lines[each(0..6)])
  expect (problem_with("{first}\n{second}\nreplicas {each(3, 5)}") is none)
    == (lines[..2].has(first) and lines[..2].has(second))
}
