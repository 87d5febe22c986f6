Fractions: set 3, worksheet 1

Name: ______________________________


     1     1                                 2     1
1)   ─  ÷  ─  =                         2)   ─  ÷  ─  =
     3     3                                 3     3


           1
3)   2  ÷  ─  =
           3

Fractions: set 3, worksheet 1, answer key

1)    1/3 ÷ 1/3
    = 1/3 × 3/1  flip the divisor
    = 3/3        multiply
    = 1          take out the wholes
    Check the working for: first_flipped

2)    2/3 ÷ 1/3
    = 2/3 × 3/1  flip the divisor
    = 6/3        multiply
    = 2          take out the wholes

3)    2 ÷ 1/3
    = 2/1 ÷ 1/3  write as fractions
    = 2/1 × 3/1  flip the divisor
    = 6/1        multiply
    = 6          take out the wholes
