sell 50 at 10
buy 20 at 10, delay all by 30  # voted empty, so it's sent again
cancel 2                       # overtakes it
amend 1 to 40 at 10
buy 5 at 10
