Fractions: set 5, worksheet 1

Name: ______________________________


     1     2                                 2     1
1)   ─  ÷  ─  =                         2)   ─  ÷  ─  =
     3     5                                 5     5


     4     1                                 5     1
3)   ─  ÷  ─  =                         4)   ─  ÷  ─  =
     5     6                                 6     8

Fractions: set 5, worksheet 1, answer key

1)  1/3 ÷ 2/5 = 5/6
2)  2/5 ÷ 1/5 = 2
3)  4/5 ÷ 1/6 = 4 4/5
4)  5/6 ÷ 1/8 = 6 2/3
