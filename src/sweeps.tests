expect peaks([3.0, 1.0, 2.0, 2.0, 0.0, 1.0]) == [0, 2, 5]
expect peaks([0.0, 0.0, 0.0]) == [0] and peaks([]) == []
