expect compared_bands(1) == [0]
expect compared_bands(3) == [0, 1, 2]
expect compared_bands(320) == [20, 60, 100, 140, 180, 220, 260, 300]
