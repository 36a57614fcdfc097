import ./totals
import ./verification { Pending }

fn listed(code: Str) -> Listed { Listed { code, name: code, registered_voters: 100 } }

fn filed(station: Str, sheet_id: Int, clerk_id: Int, take votes: List<Count>) -> Filed {
  entry = Entry { sheet_id, clerk_id, figures: Figures { votes, rejected: 0 } }
  Filed { station, named: station, entry }
}

// A has two agreed sheets, B has one entry, and C has no sheet. D isn't in the register.
fn sample() -> Register {
  Register(
    [listed("A"), listed("B"), listed("A"), listed("C")],
    ["A", "B", "A", "D"],
    [
      filed("A", 1, 1, [60, 30]),
      filed("B", 2, 2, [60, 30]),
      filed("A", 3, 1, [60, 30]),
      filed("D", 4, 1, [5, 5]),
      filed("A", 1, 2, [60, 30]),
      filed("D", 4, 2, [5, 5]),
      filed("A", 3, 3, [60, 30]),
    ],
  )
}

test "a station counts once, however its rows repeat or mix with others" {
  stations = sample().stations
  expect stations.map(station => station.code) == ["A", "B", "C"]
  expect stations[1].standing == :unverified(Pending { reason: :awaiting_entries })
  expect stations[2].standing == :unverified(Pending { reason: :no_sheet })
  expect totals.add_up(stations, 2).votes == [60, 30]
}

test "a batch has a station once, even if it's named twice" {
  expect sample().batch(["C", "A", "C"]).map(station => station.code) == ["A", "C"]
}

test "stations are located in the register's order, and only if it has them all" {
  expect sample().locate(["C", "A", "C"]) == [0, 2]
  expect sample().locate(["A", "D"]) is none
}
