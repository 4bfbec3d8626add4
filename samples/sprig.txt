# A sprig: 0 is the ground, 1 the stem, 2 the petals and 3 the flower's eye.
0 0 0 0 2 2 2 0
0 0 0 2 2 3 2 2
0 0 0 2 3 3 3 2
0 0 0 2 2 3 2 2
1 0 0 0 2 2 2 0
1 1 0 1 0 0 0 0
0 1 1 0 0 0 0 0
0 1 0 1 1 1 0 0
