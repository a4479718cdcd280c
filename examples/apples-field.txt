# An L, with its corners in order.
-2 -2
27 -2
27 14
12 14
12 26
-2 26

# The pond.
3 4
12 4
12 8
3 8
