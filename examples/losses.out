Orders
  id  order              sent  slot  confirmed by  trades
  #1  sell 100 at 10.10  1     1     r1 r2         -
  #2  sell 50 at 10.05   1     2     r1 r2         -
  #3  buy 80 at 9.95     1     3     r1 r2 r3      -
  #4  buy 60 at 10.05    2     6     r1 r2         20 at 10.05 with #2
  #5  buy 30 at 10.10    1     5     r1 r2 r3      30 at 10.05 with #2

Book
  side  price  shares  order
  sell  10.10  100     #1
  buy   10.05  40      #4
  buy   9.95   80      #3

Gaps
  slot  stamp  order  missed by  resolution
  2     1.2    #2     r3         recovered: r3 copied it from r1
  3     1.3    #3     r1         recovered: r1 copied it from r2
  4     1.4    #4     r1 r2 r3   voted empty by r1 r2; r1 r2 r3 ignored the late packet

5 of 5 orders confirmed. 3 gaps, 0 handovers, 32 messages between replicas.
Last leader: r1.
