import ../helpers { piloted }

test "each of the ghost's fish counts from the tick when it was landed" {
  ghost = Record(piloted().0)
  expect [0s, 26.54s, 26.55s, 90s, 303.03s, 6m].map(time => grams_by(ghost, time))
    == [0, 0, 500, 1500, 15_300, 15_300]
}

// A heavier catch wins, however long it took.
expect verdict(Score { grams: 600, time: 5m }, Score { grams: 500, time: 1m }) == :won(:grams(100))
