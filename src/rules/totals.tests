import ./samples { missing, verified }

test "only verified stations add votes, and only the others add missing voters" {
  stations = [verified("A", [10, 20]), missing("B", 300), verified("C", [1, 2]), missing("D", 40)]
  expect add_up(stations, 2) == Totals {
    votes: [11, 22],
    unverified_stations: 2,
    unverified_voters: 340,
    ballots_at_stake: 340,
  }
}

test "a lead that the missing voters could tie isn't safe" {
  counted = verified("A", [5, 300, 200])
  expect add_up([counted, missing("B", 100)], 3).lead()
    == Lead { leader: 1, margin: 100, is_safe: false }
  expect add_up([counted, missing("B", 99)], 3).lead()
    == Lead { leader: 1, margin: 100, is_safe: true }
}

test "a tie has no leader, and nor does a count that hasn't begun" {
  station = each(verified("A", [7, 3, 7]), missing("A", 0), missing("A", 500))
  expect add_up([station], 3).lead() == Lead { leader: none, margin: 0, is_safe: false }
}

test "one vote is a safe lead once every station is verified" {
  expect add_up([verified("A", [7, 7, 8])], 3).lead()
    == Lead { leader: 2, margin: 1, is_safe: true }
}
