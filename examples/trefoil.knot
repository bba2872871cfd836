title: Trefoil
# Each line lists the four strand ends around a crossing, counterclockwise.
# The starred strand lies on top.
A: a e* b d*
B: c a* d f*
C: e c* f b*
