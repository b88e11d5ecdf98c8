expect flags(100, []).is_empty()
expect flags(100, [60, 40]) == [false, false]
expect flags(100, [60, 40, 0.001, 0, 5]) == [false, false, true, false, true]
expect flags(0, [0, 1]) == [false, true]
