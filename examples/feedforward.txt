title: Feedforward, with a filtered sensor
input: r
output: y

e = r - m
u = 4*e + 2/s*e + 0.5*r
v = 1/(s + 3) * u
y = 1/s * v
raw = y + 0.2*v
m = 10/(s + 10) * raw
