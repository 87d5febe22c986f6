expect Skills.read("subtract, borrow") == Skills { list: [:subtract, :borrow] }
expect Skills.read(each("", "subtract,", "subtraction")) is none

expect Denominators.read("2-4, 100,3") == Denominators { list: [2, 3, 4, 100] }
expect Denominators.read(each("", "1", "101", "2-101", "4-2", "2-", "-2", "2-3-4", "2,,3")) is none
