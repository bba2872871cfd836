title: Whitehead link
A: f a* g b*
B: j g* e h*
C: d e* a f*
D: b j* c i*
E: h d* i c*
