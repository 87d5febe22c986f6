Fractions: set 1, worksheet 1

Name: ______________________________


           3                                       1
1)   1  −  ─  =                         2)   1  −  ─  =
           4                                       4


       1     2                                 2     3
3)   1 ─  −  ─  =                       4)   1 ─  −  ─  =
       4     4                                 4     4


       1      9                                1      7
5)   1 ─  −  ──  =                      6)   1 ─  −  ──  =
       4     10                                4     10

Fractions: set 1, worksheet 1, answer key

1)  1 − 3/4      = 1/4
2)  1 − 1/4      = 3/4
3)  1 1/4 − 2/4  = 3/4
4)  1 2/4 − 3/4  = 3/4
5)  1 1/4 − 9/10 = 7/20
6)  1 1/4 − 7/10 = 11/20
