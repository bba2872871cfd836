title: Solomon's knot
A: f a* g b*
B: h c* e d*
C: b e* c f*
D: d g* a h*
