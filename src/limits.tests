expect flags(100, []).is_empty()
expect flags(100, [60, 40]) == [false, false]
expect flags(100, [60, 40, 0.001, 0, 5]) == [false, false, true, false, true]
expect flags(0, [0, 1]) == [false, true]

expect due_warnings(100, 79.999, [0.8, 1], []).is_empty()
expect due_warnings(100, 80, [0.8, 1], []) == [0.8]
expect due_warnings(100, 99, [0.8, 1], [0.8]).is_empty()
expect due_warnings(100, 500, [1, 0.8, 0.8], []) == [1, 0.8]
expect due_warnings(0, 0, [0.8, 1], []).is_empty()
expect due_warnings(0, 0.001, [0.8, 1], []) == [0.8, 1]

// Four fifths of a gram isn't rounded down to nothing, nor 1.6 grams to one.
expect due_warnings(0.001, 0, [0.8], []).is_empty()
expect due_warnings(0.002, 0.001, [0.8], []).is_empty()

expect not is_over(100, 60, 40) and is_over(100, 60, 40.001) and not is_over(100, 101, 0)
