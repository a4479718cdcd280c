# Three rows of pears. Two are gone, and one was replanted by eye.
19 28
10 20
23 35
17 33
25 23
9 26
15 21
13 33
24 29
8 32
20 22
