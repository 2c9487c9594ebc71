Orders
  id  order              sent  slot  confirmed by  trades
  #1  sell 100 at 10.10  1     1     r1 r2         -
  #2  buy 40 at 10.10    2     2     r1 r2         40 at 10.10 with #1
  #3  buy 25 at 10.00    2     7     r1 r2         10 at 10.00 with #4
  #4  sell 10 at 10.00   2     4     r1 r2         -
  #5  buy 5 at 9.90      1     5     r1 r3         -

Book
  side  price  shares  order
  sell  10.10  60      #1
  buy   10.00  15      #3
  buy   9.90   5       #5

Gaps
  slot  stamp  order  missed by  resolution
  2     1.2    #2     r1 r3      recovered: r1 got it in a handover, r3 got it in a handover
  3     1.3    #3     r1 r2 r3   voted empty by r1 r3

5 of 5 orders confirmed. 2 gaps, 1 handover, 37 messages between replicas.
Last leader: r1.
