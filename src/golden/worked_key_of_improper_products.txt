Fractions: set 33, worksheet 1

Name: ______________________________


           1                                 1
1)   2  ×  ─  =                         2)   ─  ×  4  =
           5                                 6


           2                                   1       3
3)   9  ×  ─  =                         4)   1 ─  ×  1 ─  =
           5                                   2       4


       1
5)   1 ─  ×  2  =
       8

Fractions: set 33, worksheet 1, answer key

1)    2 × 1/5
    = 2/1 × 1/5      write as fractions
    = 2/5            multiply

2)    1/6 × 4
    = 1/6 × 4/1      write as fractions
    = 4/6            multiply
    = 2/3            simplify

3)    9 × 2/5
    = 9/1 × 2/5      write as fractions
    = 18/5           multiply
    = 3 3/5          take out the wholes

4)    1 1/2 × 1 3/4
    = 3/2 × 7/4      write as fractions
    = 21/8           multiply
    = 2 5/8          take out the wholes

5)    1 1/8 × 2
    = 9/8 × 2/1      write as fractions
    = 18/8           multiply
    = 2 2/8          take out the wholes
    = 2 1/4          simplify
