expect calculate(:divide, -7, 2) == -3 and calculate(:remainder, -7, 2) == -1
expect calculate(:remainder, 1, 0) fails :divide_by_zero
expect calculate(:remainder, Int.min_value(), -1) == 0
expect calculate(:divide, Int.min_value(), -1) fails :overflow
expect calculate(:add, Int.max_value(), 1) fails :overflow
expect calculate(:subtract, Int.min_value(), 1) fails :overflow
expect calculate(:multiply, 1 << 32, 1 << 31) fails :overflow
