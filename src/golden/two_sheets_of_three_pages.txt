Fractions: set 8, worksheet 1

Name: ______________________________


            1                                       1
 1)   5  −  ─  =                         2)   8  −  ─  =
            3                                       4


            1                                       1
 3)   9  −  ─  =                         4)   1  −  ─  =
            3                                       3


            2                                       1
 5)   1  −  ─  =                         6)   7  −  ─  =
            3                                       3


            1                                       1
 7)   4  −  ─  =                         8)   3  −  ─  =
            3                                       3


            3                                       1
 9)   9  −  ─  =                        10)   7  −  ─  =
            4                                       4


            4                                       2
11)   5  −  ─  =                        12)   8  −  ─  =
            5                                       5


            1                                       3
13)   1  −  ─  =                        14)   6  −  ─  =
            5                                       5


            1                                       5
15)   6  −  ─  =                        16)   7  −  ─  =
            6                                       6


            4                                       1
17)   8  −  ─  =                        18)   2  −  ─  =
            5                                       5


            2                                       4
19)   2  −  ─  =                        20)   6  −  ─  =
            5                                       5

Fractions: set 8, worksheet 1

Name: ______________________________


            1                                       7
21)   1  −  ─  =                        22)   3  −  ─  =
            8                                       8


            5                                       3
23)   6  −  ─  =                        24)   1  −  ─  =
            8                                       8


            3                                       3
25)   8  −  ─  =                        26)   2  −  ─  =
            8                                       8


            1                                       7
27)   7  −  ─  =                        28)   1  −  ─  =
            8                                       8


            5                                       7
29)   7  −  ─  =                        30)   2  −  ─  =
            8                                       8


            5                                        1
31)   8  −  ─  =                        32)   7  −  ──  =
            8                                       12


             1                                       7
33)   6  −  ──  =                       34)   1  −  ──  =
            12                                      12


             7                                       1
35)   7  −  ──  =                       36)   5  −  ──  =
            12                                      12


             5                                       7
37)   2  −  ──  =                       38)   8  −  ──  =
            12                                      12


             5                                       1
39)   7  −  ──  =                       40)   4  −  ──  =
            12                                      12

Fractions: set 8, worksheet 1

Name: ______________________________


             1
41)   1  −  ──  =
            12

Fractions: set 8, worksheet 2

Name: ______________________________


            2                                       1
 1)   4  −  ─  =                         2)   6  −  ─  =
            3                                       4


            2                                       1
 3)   5  −  ─  =                         4)   9  −  ─  =
            3                                       4


            3                                       3
 5)   5  −  ─  =                         6)   4  −  ─  =
            4                                       4


            2                                       3
 7)   6  −  ─  =                         8)   8  −  ─  =
            3                                       4


            2                                       3
 9)   8  −  ─  =                        10)   7  −  ─  =
            3                                       4


            5                                       4
11)   3  −  ─  =                        12)   2  −  ─  =
            6                                       5


            2                                       1
13)   3  −  ─  =                        14)   6  −  ─  =
            5                                       5


            3                                       5
15)   1  −  ─  =                        16)   8  −  ─  =
            5                                       6


            1                                       1
17)   4  −  ─  =                        18)   7  −  ─  =
            6                                       5


            1                                       1
19)   1  −  ─  =                        20)   5  −  ─  =
            6                                       6

Fractions: set 8, worksheet 2

Name: ______________________________


            3                                       5
21)   3  −  ─  =                        22)   9  −  ─  =
            8                                       8


            7                                       5
23)   8  −  ─  =                        24)   3  −  ─  =
            8                                       8


            7                                       1
25)   5  −  ─  =                        26)   2  −  ─  =
            8                                       8


            7                                       3
27)   9  −  ─  =                        28)   9  −  ─  =
            8                                       8


            1                                       5
29)   8  −  ─  =                        30)   2  −  ─  =
            8                                       8


            3                                        7
31)   7  −  ─  =                        32)   5  −  ──  =
            8                                       12


             1                                       1
33)   2  −  ──  =                       34)   3  −  ──  =
            12                                      12


             5                                       5
35)   3  −  ──  =                       36)   1  −  ──  =
            12                                      12


             1                                       5
37)   8  −  ──  =                       38)   4  −  ──  =
            12                                      12


             7                                       1
39)   9  −  ──  =                       40)   9  −  ──  =
            12                                      12

Fractions: set 8, worksheet 2

Name: ______________________________


             5
41)   5  −  ──  =
            12

Fractions: set 8, worksheet 1, answer key

 1)  5 − 1/3  = 4 2/3
 2)  8 − 1/4  = 7 3/4
 3)  9 − 1/3  = 8 2/3
 4)  1 − 1/3  = 2/3
 5)  1 − 2/3  = 1/3
 6)  7 − 1/3  = 6 2/3
 7)  4 − 1/3  = 3 2/3
 8)  3 − 1/3  = 2 2/3
 9)  9 − 3/4  = 8 1/4
10)  7 − 1/4  = 6 3/4
11)  5 − 4/5  = 4 1/5
12)  8 − 2/5  = 7 3/5
13)  1 − 1/5  = 4/5
14)  6 − 3/5  = 5 2/5
15)  6 − 1/6  = 5 5/6
16)  7 − 5/6  = 6 1/6
17)  8 − 4/5  = 7 1/5
18)  2 − 1/5  = 1 4/5
19)  2 − 2/5  = 1 3/5
20)  6 − 4/5  = 5 1/5
21)  1 − 1/8  = 7/8
22)  3 − 7/8  = 2 1/8
23)  6 − 5/8  = 5 3/8
24)  1 − 3/8  = 5/8
25)  8 − 3/8  = 7 5/8
26)  2 − 3/8  = 1 5/8
27)  7 − 1/8  = 6 7/8
28)  1 − 7/8  = 1/8
29)  7 − 5/8  = 6 3/8
30)  2 − 7/8  = 1 1/8
31)  8 − 5/8  = 7 3/8
32)  7 − 1/12 = 6 11/12
33)  6 − 1/12 = 5 11/12
34)  1 − 7/12 = 5/12
35)  7 − 7/12 = 6 5/12
36)  5 − 1/12 = 4 11/12
37)  2 − 5/12 = 1 7/12
38)  8 − 7/12 = 7 5/12
39)  7 − 5/12 = 6 7/12
40)  4 − 1/12 = 3 11/12
41)  1 − 1/12 = 11/12
Fractions: set 8, worksheet 2, answer key

 1)  4 − 2/3  = 3 1/3
 2)  6 − 1/4  = 5 3/4
 3)  5 − 2/3  = 4 1/3
 4)  9 − 1/4  = 8 3/4
 5)  5 − 3/4  = 4 1/4
 6)  4 − 3/4  = 3 1/4
 7)  6 − 2/3  = 5 1/3
 8)  8 − 3/4  = 7 1/4
 9)  8 − 2/3  = 7 1/3
10)  7 − 3/4  = 6 1/4
11)  3 − 5/6  = 2 1/6
12)  2 − 4/5  = 1 1/5
13)  3 − 2/5  = 2 3/5
14)  6 − 1/5  = 5 4/5
15)  1 − 3/5  = 2/5
16)  8 − 5/6  = 7 1/6
17)  4 − 1/6  = 3 5/6
18)  7 − 1/5  = 6 4/5
19)  1 − 1/6  = 5/6
20)  5 − 1/6  = 4 5/6
21)  3 − 3/8  = 2 5/8
22)  9 − 5/8  = 8 3/8
23)  8 − 7/8  = 7 1/8
24)  3 − 5/8  = 2 3/8
25)  5 − 7/8  = 4 1/8
26)  2 − 1/8  = 1 7/8
27)  9 − 7/8  = 8 1/8
28)  9 − 3/8  = 8 5/8
29)  8 − 1/8  = 7 7/8
30)  2 − 5/8  = 1 3/8
31)  7 − 3/8  = 6 5/8
32)  5 − 7/12 = 4 5/12
33)  2 − 1/12 = 1 11/12
34)  3 − 1/12 = 2 11/12
35)  3 − 5/12 = 2 7/12
36)  1 − 5/12 = 7/12
37)  8 − 1/12 = 7 11/12
38)  4 − 5/12 = 3 7/12
39)  9 − 7/12 = 8 5/12
40)  9 − 1/12 = 8 11/12
41)  5 − 5/12 = 4 7/12
