Orders
  id  order             sent  slot  confirmed by  trades
  #1  sell 50 at 10.00  1     1     r1 r2         -
  #2  buy 20 at 10.00   1     -     timed out     -
  #3  buy 5 at 10.00    1     3     r1 r2 r3      5 at 10.00 with #1

Book
  side  price  shares  order
  sell  10.00  45      #1

Gaps
  slot  stamp  order  missed by  resolution
  2     1.2    #2     r1 r2 r3   voted empty by r1 r2

2 of 3 orders confirmed, 1 timed out. 1 gap, 0 handovers, 22 messages between replicas.
Last leader: r1.
