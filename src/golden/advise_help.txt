usage: worksheets advise [options]
list the changes that would make short sheets longer. --seed and --key have no effect
  --skills LIST                the skills that the class has learned, as in subtract,borrow (required)
  --focus SKILL                the skill that every question practices (one of add, subtract, multiply, divide, mixed, related, unrelated, borrow, carry, improper, simplify) (required)
  --questions N                on each worksheet (20 by default)
  --sheets N                   how many worksheets to print (3 by default)
  --denominators LIST          those allowed in a question and in its working, as in 2-6,8 (2,3,4,5,6,8,10,12 by default)
  --working-denominators LIST  those also allowed after the question, in the working and the answer, as in 2-36
  --max-whole N                the largest whole number in a question (9 by default)
  --seed N                     the set number of worksheets to print again
  --ignore-mistakes LIST       the mistakes that may get a question right, as in ten_borrowed,ten_carried. The key says where
  --key STYLE                  a worked key has every step, and --key short has just the answers, as in 6 − 3/4 = 5 1/4 (one of worked, short) (worked by default)
  -h, --help
