Fractions: set 2, worksheet 1

Name: ______________________________


     1     1                                 3     3
1)   ─  ×  ─  =                         2)   ─  ×  ─  =
     2     2                                 4     4


     1      5
3)   ─  ×  ──  =
     3     12

Fractions: set 2, worksheet 1, answer key

1)    1/2 × 1/2
    = 1/4         multiply

2)    3/4 × 3/4
    = 9/16        multiply

3)    1/3 × 5/12
    = 5/36        multiply
