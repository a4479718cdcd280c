# The fence round the pears. It has room for a fifth tree in each row.
9 18
32 22
29 38
6 34
