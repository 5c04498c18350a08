expect List.filled_by(11, slot => Layout(11, 3).key_in(slot)) == [0, 3, 6, 1, 4, 7, 2, 5, 8, 9, 10]
expect List.filled_by(6, key => Layout(6, 2).slot_of(key)) == [0, 2, 4, 1, 3, 5]
expect List.filled_by(4, slot => Layout(4, 1).key_in(slot)) == [0, 1, 2, 3]
