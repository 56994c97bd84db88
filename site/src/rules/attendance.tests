import ./samples { all_rounders }

expect who_handles(all_rounders(), :river) == [1, 3]
expect who_handles(all_rounders(), :river, absent: [1, 2]) == [3]
