title: Figure-eight knot
A: d b* e a*
B: h f* a e*
C: f c* g d*
D: b g* c h*
