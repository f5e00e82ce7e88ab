at 45s set flame 0 for 5m
