9 0
17.200001 1.5999999
17.200001 13.6
17.200001 1.5999999
