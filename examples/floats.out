move 4 by (0, -1000000) from (17200001/1000000, 68/5)
  t=7/1250000 at (17200001/1000000, 8) hits platform 4 facing (0, 1), with (0, 0) left
  ends at (17200001/1000000, 8)
  LOG DISAGREES (past platform 4): its line 4 has (17.200001, 1.5999999), which is off by about (0, -6.4000001)
3 good, 1 bad, 0 unchecked
