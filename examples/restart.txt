# The switch restarts while gaps are open.
sell 100 at 10.10
buy 40 at 10.10, lose r1 r3  # only r2 has it
buy 25 at 10.00, lose all    # nobody has it
sell 10 at 10.00
restart
buy 5 at 9.90
