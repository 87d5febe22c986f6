Fractions: set 12, worksheet 1

Name: ______________________________


             1                                 3       1
1)   9  −  7 ─  =                       2)   7 ─  −  3 ─  =
             4                                 8       2

Fractions: set 12, worksheet 2

Name: ______________________________


             1                                 1       3
1)   8  −  5 ─  =                       2)   5 ─  −  3 ─  =
             4                                 8       4

Fractions: set 12, worksheet 1, answer key

1)  9 − 7 1/4     = 1 3/4
2)  7 3/8 − 3 1/2 = 3 7/8
Fractions: set 12, worksheet 2, answer key

1)  8 − 5 1/4     = 2 3/4
2)  5 1/8 − 3 3/4 = 1 3/8
