Fractions: set 31, worksheet 1

Name: ______________________________


     3     3                                   4       4
1)   ─  +  ─  =                         2)   2 ─  +  5 ─  =
     5     5                                   5       5


        7        5                              7       1
3)   3 ──  +  3 ──  =                   4)   3 ──  +  7 ─  =
       12       12                             12       2

Fractions: set 31, worksheet 2

Name: ______________________________


     3     2                                   3       3
1)   ─  +  ─  =                         2)   7 ─  +  1 ─  =
     5     5                                   6       6


       10        3                              5       11
3)   2 ──  +  7 ──  =                   4)   8 ──  +  2 ──  =
       12       12                             12       12

Fractions: set 31, worksheet 1, answer key

1)    3/5 + 3/5
    = 6/5              add
    = 1 1/5            take out the wholes

2)    2 4/5 + 5 4/5
    = 7 8/5            add
    = 8 3/5            take out the wholes

3)    3 7/12 + 3 5/12
    = 6 12/12          add
    = 7                take out the wholes

4)    3 7/12 + 7 1/2
    = 3 7/12 + 7 6/12  rename one fraction
    = 10 13/12         add
    = 11 1/12          take out the wholes
Fractions: set 31, worksheet 2, answer key

1)    3/5 + 2/5
    = 5/5               add
    = 1                 take out the wholes

2)    7 3/6 + 1 3/6
    = 8 6/6             add
    = 9                 take out the wholes

3)    2 10/12 + 7 3/12
    = 9 13/12           add
    = 10 1/12           take out the wholes

4)    8 5/12 + 2 11/12
    = 10 16/12          add
    = 11 4/12           take out the wholes
    = 11 1/3            simplify
