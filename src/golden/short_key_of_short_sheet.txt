Fractions: set 1, worksheet 1

Name: ______________________________


     2     1
1)   ─  −  ─  =
     3     3

Fractions: set 1, worksheet 1, answer key

1)  2/3 − 1/3 = 1/3
