Fractions: set 5, worksheet 1

Name: ______________________________


        1     1                                 1
 1)   1 ─  ×  ─  =                       2)   1 ─  ÷  2  =
        2     2                                 2


              1                                 1
 3)   2  ÷  2 ─  =                       4)   2 ─  ÷  3  =
              2                                 2


        1                                             1
 5)   1 ─  ÷  4  =                       6)   2  ÷  4 ─  =
        2                                             2


        1                                       1
 7)   4 ─  ÷  5  =                       8)   1 ─  ÷  5  =
        2                                       2


        1                                             1
 9)   3 ─  ÷  5  =                      10)   3  ÷  3 ─  =
        2                                             2


        1                                       1
11)   2 ─  ÷  4  =                      12)   3 ─  ÷  4  =
        2                                       2


              1                                       1
13)   4  ÷  4 ─  =                      14)   2  ÷  3 ─  =
              2                                       2


      1       1                                 1
15)   ─  ÷  1 ─  =                      16)   1 ─  ÷  3  =
      2       2                                 2


        1       1                             1       1
17)   1 ─  ÷  2 ─  =                    18)   ─  ÷  2 ─  =
        2       2                             2       2


              1                                 1
19)   3  ÷  4 ─  =                      20)   2 ─  ÷  5  =
              2                                 2

Fractions: set 5, worksheet 1, answer key

 1)  1 1/2 × 1/2   = 3/4
 2)  1 1/2 ÷ 2     = 3/4
 3)  2 ÷ 2 1/2     = 4/5
 4)  2 1/2 ÷ 3     = 5/6
 5)  1 1/2 ÷ 4     = 3/8
 6)  2 ÷ 4 1/2     = 4/9
 7)  4 1/2 ÷ 5     = 9/10
 8)  1 1/2 ÷ 5     = 3/10
 9)  3 1/2 ÷ 5     = 7/10
10)  3 ÷ 3 1/2     = 6/7
11)  2 1/2 ÷ 4     = 5/8
12)  3 1/2 ÷ 4     = 7/8
13)  4 ÷ 4 1/2     = 8/9
14)  2 ÷ 3 1/2     = 4/7
15)  1/2 ÷ 1 1/2   = 1/3
16)  1 1/2 ÷ 3     = 1/2
                   Check the working for: wholes_ignored
17)  1 1/2 ÷ 2 1/2 = 3/5
18)  1/2 ÷ 2 1/2   = 1/5
19)  3 ÷ 4 1/2     = 2/3
20)  2 1/2 ÷ 5     = 1/2
                   Check the working for: wholes_ignored
