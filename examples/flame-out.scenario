# The flame goes out while the plant is taking load.
at 1h40m set flame 0 for 10s
