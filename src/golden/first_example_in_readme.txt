Fractions: set 7, worksheet 1

Name: ______________________________


           1                                       1
1)   9  −  ─  =                         2)   1  −  ─  =
           4                                       5


           1                                        7
3)   9  −  ─  =                         4)   4  −  ──  =
           8                                       12

Fractions: set 7, worksheet 1, answer key

1)    9 − 1/4
    = 8 4/4 − 1/4     borrow one whole
    = 8 3/4           subtract

2)    1 − 1/5
    = 5/5 − 1/5       borrow one whole
    = 4/5             subtract

3)    9 − 1/8
    = 8 8/8 − 1/8     borrow one whole
    = 8 7/8           subtract

4)    4 − 7/12
    = 3 12/12 − 7/12  borrow one whole
    = 3 5/12          subtract
