9 0
17.2 1.6
17.2 13.6
17.2 1.6
