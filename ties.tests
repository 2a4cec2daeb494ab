expect first_largest([1.0, 2.0, 2.000001, 2.0]) == 1
expect first_largest([1.0, 2.0, 2.000003, 2.0]) == 2
