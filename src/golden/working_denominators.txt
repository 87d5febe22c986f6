Fractions: set 8, worksheet 1

Name: ______________________________


     1     1                                 1     2
1)   ─  ÷  ─  =                         2)   ─  ÷  ─  =
     4     3                                 4     3

Fractions: set 8, worksheet 1, answer key

1)    1/4 ÷ 1/3
    = 1/4 × 3/1  flip the divisor
    = 3/4        multiply

2)    1/4 ÷ 2/3
    = 1/4 × 3/2  flip the divisor
    = 3/8        multiply
