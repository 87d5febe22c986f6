Fractions: set 2, worksheet 1

Name: ______________________________


           3                                        1
1)   1  −  ─  =                         2)   1  −  ──  =
           4                                       10


       2     3                                  1      2
3)   1 ─  −  ─  =                       4)   1 ──  −  ──  =
       4     4                                 10     10


        1     3                                 3     3
5)   1 ──  −  ─  =                      6)   1 ──  −  ─  =
       10     4                                10     4

Fractions: set 2, worksheet 1, answer key

1)    1 − 3/4
    = 4/4 − 3/4       borrow one whole
    = 1/4             subtract

2)    1 − 1/10
    = 10/10 − 1/10    borrow one whole
    = 9/10            subtract
    Check the working for: ten_borrowed

3)    1 2/4 − 3/4
    = 6/4 − 3/4       borrow one whole
    = 3/4             subtract

4)    1 1/10 − 2/10
    = 11/10 − 2/10    borrow one whole
    = 9/10            subtract
    Check the working for: ten_borrowed

5)    1 1/10 − 3/4
    = 1 2/20 − 15/20  rename both fractions
    = 22/20 − 15/20   borrow one whole
    = 7/20            subtract
    Check the working for: ten_borrowed

6)    1 3/10 − 3/4
    = 1 6/20 − 15/20  rename both fractions
    = 26/20 − 15/20   borrow one whole
    = 11/20           subtract
    Check the working for: ten_borrowed
