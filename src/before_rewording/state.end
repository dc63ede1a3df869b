
1584604750 26128 24 3 14161
