title: A Hopf link in disguise
A: a b* c d
B: e f* g h
C: i* f e j
D: k l* m h
E: n c* o p
F: q q* k g
G: o* b r s
H: r* t u s
I: v* d w l
J: u* t x y
K: x* a v y
L: z* p i j
M: w* n z m
