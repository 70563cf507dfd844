title: A PI controller on a first-order plant
input: r, d
output: y
keep: e

e = r - H*y
u = C*e
y = P*(u + d)

values: P = 10/(s + 1), H = 0.5
values: C = K*(1 + 1/(T1*s))
