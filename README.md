# Fraction Worksheet Maker
Builds fraction exercises that need only the skills a class has learned.
