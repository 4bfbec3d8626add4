# A diamond on a ground of 0.
0 1 0
1 2 1
0 1 0
