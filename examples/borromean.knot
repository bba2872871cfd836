title: Borromean rings
A: f a* g b*
B: l h* i g*
C: d l* a k*
D: j e* k f*
E: h d* e c*
F: b i* c j*
