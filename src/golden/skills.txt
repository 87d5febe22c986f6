add        add with a common denominator: 1/5 + 2/5
subtract   subtract with a common denominator: 4/5 − 1/5
multiply   multiply the tops and the bottoms: 1/2 × 3/5 = 3/10
divide     flip a divisor, which then needs multiply: 1/3 ÷ 1/2 = 1/3 × 2/1
mixed      work with questions that have a mixed number: 2 4/5 − 1 1/5
related    rename one fraction to match the other: 1/2 + 1/8 = 4/8 + 1/8
unrelated  rename both fractions: 1/3 + 1/4 = 4/12 + 3/12
borrow     borrow from a whole number: 5 − 2/3 = 4 3/3 − 2/3
carry      take the wholes out of an improper answer: 7/5 = 1 2/5
improper   write a whole or mixed number as a fraction, to multiply or divide: 1 2/3 = 5/3
simplify   put an answer in lowest terms: 6/8 = 3/4
