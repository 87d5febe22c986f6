Fractions: set 3, worksheet 1

Name: ______________________________


     1     1                                 2     1
1)   ─  ÷  ─  =                         2)   ─  ÷  ─  =
     3     3                                 3     3


           1
3)   2  ÷  ─  =
           3

Fractions: set 3, worksheet 1, answer key

1)  1/3 ÷ 1/3 = 1
              Check the working for: first_flipped
2)  2/3 ÷ 1/3 = 2
3)  2 ÷ 1/3   = 6
