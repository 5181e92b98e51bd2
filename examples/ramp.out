start at (0, 1)
move 1 by (9, -3)
  t=1/3 at (3, 0) hits wall 1 facing (0, 1), with (6, 0) left
  ends at (9, 0)
move 2 by (9, -1)
  t=0 at (9, 0) hits wall 2 facing (0, 1), with (9, 0) left
  t=5/9 at (14, 0) hits wall 3 facing (-1, 2), with (16/5, 8/5) left
  ends at (86/5, 8/5)
move 3 by (0, 12)
  ends at (86/5, 68/5)
move 4 by (0, -1000000)
  t=7/1250000 at (86/5, 8) hits platform 4 facing (0, 1), with (0, 0) left
  ends at (86/5, 8)
  LOG DISAGREES: its line 4 has (17.2, 1.6), which is off by about (0, -6.4)
the log first disagrees at move 4
