sell 50 at 10
buy 20 at 10, lose all, timeout 49  # one tick too few for a resend
buy 5 at 10
