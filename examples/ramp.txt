wall 0 0 8 0          # a floor in two pieces
wall 8 0 16 0
wall 16 0 24 4        # a ramp
platform 14 8 24 8    # solid from above
box 0 1 2 2
move 9 -3             # land, and slide over the seam
move 9 -1             # run up the ramp
move 0 12             # jump through the platform
move 0 -1000000       # and fall back on it
