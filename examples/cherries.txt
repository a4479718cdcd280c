A-01 0 0
A-02 5 0
A-03 10 0
B-01 0 6
B-03 10 6
seedling 4 7
