title: Interlocked loops
input: r
output: y

e = r - y
a = e + H1*d
b = G1*a
c = b - H2*y
d = G2*c
y = G3*d
