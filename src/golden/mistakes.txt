bottoms_combined     adds or subtracts the bottoms too: 1/2 + 1/3 = 2/5
bottoms_multiplied   multiplies the bottoms, but leaves the tops: 1/4 + 1/6 = 2/24
tops_unchanged       finds the common denominator, but leaves the tops: 1/4 + 1/6 = 2/12
larger_bottom_kept   keeps the larger bottom: 1/4 + 1/6 = 2/6
renamed_by_adding    renames by adding the same to top and bottom: 1/2 + 1/8 = 7/8 + 1/8
wholes_ignored       ignores the wholes: 3 4/5 − 1 1/5 = 3/5
smaller_from_larger  turns the fractions around instead of borrowing: 4 1/5 − 2/5 = 4 1/5
borrowed_and_turned  takes one from the whole, but turns the fractions around: 5 − 2/3 = 4 2/3
whole_not_reduced    borrows without reducing the whole: 5 − 2/3 = 5 3/3 − 2/3
ten_borrowed         borrows ten, as in column subtraction: 4 1/5 − 2/5 = 3 11/5 − 2/5
ten_carried          carries ten, as in column addition: 7/8 + 6/8 = 13/8 = 1 3/8
bottom_kept          keeps a common denominator when multiplying or dividing: 2/5 × 2/5 = 4/5
parts_multiplied     multiplies wholes and fractions separately: 2 1/2 × 3 1/3 = 6 1/6
whole_added_to_top   makes a mixed number improper by adding: 2 1/3 × 1/2 = 3/3 × 1/2
first_flipped        flips the first fraction instead of the divisor: 2/3 ÷ 1/4 = 3/2 × 1/4
wrong_operation      uses another operation, as by forgetting to flip: 2/3 ÷ 1/4 = 2/3 × 1/4
