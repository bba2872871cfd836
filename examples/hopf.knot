title: Hopf link
A: a c* b d*
B: c a* d b*
