# An L of apples round a pond. One is gone, and a willow grows in the pond.
0 0
5 0
10 0
15 0
20 0
25 0
0 6
15 6
25 6
0 12
5 12
10 12
15 12
20 12
25 12
0 18
5 18
10 18
0 24
5 24
10 24
10 6
