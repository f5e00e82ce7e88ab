# The plant is still hot, and its speed wobbles once on the way up.
at 0s set rotor_temp 420
at 0s set gas_temp 90
at 13m set speed 3040 for 5s
