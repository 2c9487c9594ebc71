# A slot is voted empty while the only replica with its packet is stopped. Then that one takes over.
replicas 5
sell 100 at 10.10
buy 100 at 10.10, lose r1 r3 r4 r5
stop r2
buy 70 at 10.10
wait 20
stop r1
resume r2
