Fractions: set 1, worksheet 1

Name: ______________________________


           1
1)   1  −  ─  =
           2

Fractions: set 1, worksheet 1, answer key

1)    1 − 1/2
    = 2/2 − 1/2  borrow one whole
    = 1/2        subtract
    Check the working for: wholes_ignored, borrowed_and_turned, wrong_operation
