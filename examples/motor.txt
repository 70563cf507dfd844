title: Speed control of a DC motor
input: ω_ref
output: ω
keep: i  # the armature current

e = ω_ref - K_s*ω
v = (K_p + K_i/s) * e
i = (v - K_e*ω) / (L*s + R)
τ = K_t * i
ω = τ / (J*s + b)
