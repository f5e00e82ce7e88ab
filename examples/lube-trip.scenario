# The lube pump trips while the plant is taking load.
at 1h40m trip lube_pump
