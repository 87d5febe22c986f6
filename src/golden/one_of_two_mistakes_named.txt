Fractions: set 2, worksheet 1

Name: ______________________________


           1
1)   2  −  ─  =
           2

Fractions: set 2, worksheet 1, answer key

1)    2 − 1/2
    = 1 2/2 − 1/2  borrow one whole
    = 1 1/2        subtract
    Check the working for: borrowed_and_turned
