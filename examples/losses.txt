# Each way that a packet can go missing. r1 is the leader.
sell 100 at 10.10
sell 50 at 10.05, lose r3         # a follower asks the leader
buy 80 at 9.95, lose r1           # the leader asks the followers
buy 60 at 10.05, delay all by 30  # voted empty before it turns up, so it's sent again
buy 30 at 10.10                   # waits for that vote, and then trades first
