Orders
  id  order                    sent  slot  confirmed by  trades
  #1  sell 50 at 10.00         1     1     r1 r2         -
  #2  buy 20 at 10.00          2     6     r1 r2         cancelled by #3
  #3  cancel #2                1     3     r1 r2 r3      cancelled in advance
  #4  amend #1 to 40 at 10.00  1     4     r1 r2 r3      kept its place
  #5  buy 5 at 10.00           1     5     r1 r2 r3      5 at 10.00 with #1

Book
  side  price  shares  order
  sell  10.00  35      #1

Gaps
  slot  stamp  order  missed by  resolution
  2     1.2    #2     r1 r2 r3   voted empty by r1 r2; r1 r2 r3 ignored the late packet

5 of 5 orders confirmed. 1 gap, 0 handovers, 26 messages between replicas.
Last leader: r1.
