expect sustained([]) == []
expect sustained([9.0, 1.0]) == [1.0, 1.0]
expect sustained([9.0, 9.0, 1.0, 1.0]) == [1.0, 1.0, 1.0, 1.0]
expect sustained([1.0, 9.0, 1.0, 9.0, 1.0]) == [1.0, 1.0, 1.0, 1.0, 1.0]
expect sustained([1.0, 7.0, 9.0, 8.0, 1.0]) == [1.0, 7.0, 7.0, 7.0, 1.0]
expect sustained([1.0, 2.0, 3.0, 3.0, 3.0]) == [1.0, 2.0, 3.0, 3.0, 3.0]
