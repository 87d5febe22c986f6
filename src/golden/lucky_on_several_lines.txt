Fractions: set 4, worksheet 1

Name: ______________________________


           1
1)   1  ÷  ─  =
           2

Fractions: set 4, worksheet 1, answer key

1)    1 ÷ 1/2
    = 1/1 ÷ 1/2  write as fractions
    = 1/1 × 2/1  flip the divisor
    = 2/1        multiply
    = 2          take out the wholes
    Check the working for: wrong_operation
