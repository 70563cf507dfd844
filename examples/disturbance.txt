title: A load disturbance and sensor noise
input: r, d, n
output: y
keep: u  # the control effort

e = r - m
u = C*e
y = P*(u + d)
m = H*(y + n)
