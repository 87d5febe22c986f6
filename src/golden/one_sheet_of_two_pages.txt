Fractions: set 6, worksheet 1

Name: ______________________________


      1     1                                 1     1
 1)   ─  −  ─  =                         2)   ─  −  ─  =
      2     4                                 3     6


      7     1                                 3     5
 3)   ─  −  ─  =                         4)   ─  −  ─  =
      8     4                                 4     8


       7     3                                 9     3
 5)   ──  −  ─  =                        6)   ──  −  ─  =
      10     5                                10     5


      1     1                                 5     1
 7)   ─  −  ─  =                         8)   ─  −  ─  =
      2     8                                 8     2


      4      7                                5     1
 9)   ─  −  ──  =                       10)   ─  −  ─  =
      5     10                                8     4


       9     1                                1      1
11)   ──  −  ─  =                       12)   ─  −  ──  =
      10     5                                5     10


      4      1                                2      1
13)   ─  −  ──  =                       14)   ─  −  ──  =
      5     10                                5     10


      3     1                                 3      3
15)   ─  −  ─  =                        16)   ─  −  ──  =
      8     4                                 5     10


      1     1                                 3     3
17)   ─  −  ─  =                        18)   ─  −  ─  =
      4     8                                 4     8


      3     1                                  7     2
19)   ─  −  ─  =                        20)   ──  −  ─  =
      4     8                                 10     5

Fractions: set 6, worksheet 1

Name: ______________________________


       5     1                                2      7
21)   ──  −  ─  =                       22)   ─  −  ──  =
      12     3                                3     12


      1      1                                5      5
23)   ─  −  ──  =                       24)   ─  −  ──  =
      2     12                                6     12


       7     1                                1      1
25)   ──  −  ─  =                       26)   ─  −  ──  =
      12     6                                6     12


      2      1                                1      5
27)   ─  −  ──  =                       28)   ─  −  ──  =
      3     12                                2     12


       7     1                                11     1
29)   ──  −  ─  =                       30)   ──  −  ─  =
      12     2                                12     3

Fractions: set 6, worksheet 1, answer key

 1)  1/2 − 1/4   = 1/4
                 Check the working for: renamed_by_adding
 2)  1/3 − 1/6   = 1/6
                 Check the working for: renamed_by_adding
 3)  7/8 − 1/4   = 5/8
 4)  3/4 − 5/8   = 1/8
 5)  7/10 − 3/5  = 1/10
                 Check the working for: renamed_by_adding
 6)  9/10 − 3/5  = 3/10
 7)  1/2 − 1/8   = 3/8
                 Check the working for: renamed_by_adding
 8)  5/8 − 1/2   = 1/8
                 Check the working for: renamed_by_adding
 9)  4/5 − 7/10  = 1/10
10)  5/8 − 1/4   = 3/8
11)  9/10 − 1/5  = 7/10
12)  1/5 − 1/10  = 1/10
                 Check the working for: renamed_by_adding
13)  4/5 − 1/10  = 7/10
14)  2/5 − 1/10  = 3/10
15)  3/8 − 1/4   = 1/8
16)  3/5 − 3/10  = 3/10
17)  1/4 − 1/8   = 1/8
                 Check the working for: renamed_by_adding
18)  3/4 − 3/8   = 3/8
19)  3/4 − 1/8   = 5/8
20)  7/10 − 2/5  = 3/10
21)  5/12 − 1/3  = 1/12
22)  2/3 − 7/12  = 1/12
23)  1/2 − 1/12  = 5/12
                 Check the working for: renamed_by_adding
24)  5/6 − 5/12  = 5/12
25)  7/12 − 1/6  = 5/12
26)  1/6 − 1/12  = 1/12
                 Check the working for: renamed_by_adding
27)  2/3 − 1/12  = 7/12
28)  1/2 − 5/12  = 1/12
29)  7/12 − 1/2  = 1/12
30)  11/12 − 1/3 = 7/12
