Fractions: set 7, worksheet 1

Name: ______________________________


            1                                       1
 1)   1  −  ─  =                         2)   1  −  ─  =
            3                                       4


            2                                       1
 3)   4  −  ─  =                         4)   6  −  ─  =
            5                                       5


            4                                       3
 5)   8  −  ─  =                         6)   4  −  ─  =
            5                                       8


            3                                        1
 7)   5  −  ─  =                         8)   3  −  ──  =
            8                                       12


             1                                       7
 9)   4  −  ──  =                       10)   8  −  ──  =
            12                                      12

Fractions: set 7, worksheet 1, answer key

 1)  1 − 1/3  = 2/3
 2)  1 − 1/4  = 3/4
 3)  4 − 2/5  = 3 3/5
 4)  6 − 1/5  = 5 4/5
 5)  8 − 4/5  = 7 1/5
 6)  4 − 3/8  = 3 5/8
 7)  5 − 3/8  = 4 5/8
 8)  3 − 1/12 = 2 11/12
 9)  4 − 1/12 = 3 11/12
10)  8 − 7/12 = 7 5/12
