Fractions: set 32, worksheet 1

Name: ______________________________


     4     3                                 4     1
1)   ─  +  ─  =                         2)   ─  +  ─  =
     5     5                                 5     5


      4      9                                3      7
3)   ──  +  ──  =                       4)   ──  +  ──  =
     10     10                               10     10


      1      9
5)   ──  +  ──  =
     10     10

Fractions: set 32, worksheet 1, answer key

1)    4/5 + 3/5
    = 7/5          add
    = 1 2/5        take out the wholes

2)    4/5 + 1/5
    = 5/5          add
    = 1            take out the wholes

3)    4/10 + 9/10
    = 13/10        add
    = 1 3/10       take out the wholes
    Check the working for: ten_carried

4)    3/10 + 7/10
    = 10/10        add
    = 1            take out the wholes
    Check the working for: ten_carried

5)    1/10 + 9/10
    = 10/10        add
    = 1            take out the wholes
    Check the working for: ten_carried
