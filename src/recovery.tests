const pace = Pace { hold: 30s, ramp: 99s }

expect pace.stage(0s) == :waiting(30s)
expect pace.stage(30s - 1us) == :waiting(1us)
expect pace.stage(30s) == :ramping(1, 99s)
expect pace.stage(79s) == :ramping(50, 50s)
expect pace.stage(129s - 1us) == :ramping(99, 1us)
expect pace.stage(129s) == :recovered

expect Pace { hold: 0s, ramp: 0s }.stage(0s) == :recovered
expect Pace { hold: 0s, ramp: forever }.stage(forever / 2).share() == 50
