import ./samples { stations_in }

// Numbers these from 1, as if they were added in this order.
fn numbered(batches: [Positions]) -> List<Announced> {
  List.filled_by(batches.size, at => Announced { id: at + 1, stations: batches[at], votes: [] })
}

// Returns the ids of the parts, and the direct stations.
fn broken_down(whole: Positions, current: [Positions]) -> (List<Int>, List<Size>) {
  found =
    Collation(6, numbered(current)).break_down(Announced { id: 0, stations: whole, votes: [] })
  (found.parts.map(each => each.id), found.direct)
}

test "a part covers some of the stations, but not all, and no others" {
  expect broken_down([1, 2, 3], []) == ([], [1, 2, 3])
  expect broken_down([1, 2, 3], [[1, 2, 3], [0, 1], [3, 4], [5], [1, 2, 3, 4]]) == ([], [1, 2, 3])
  expect broken_down([1, 2, 3], [[1, 3]]) == ([1], [2])
  expect broken_down([1], [[1]]) == ([], [1])
}

test "the largest is taken first, even if smaller ones would leave no station direct" {
  expect broken_down([0, 1, 2, 3], [[0, 1, 2], [0, 1], [2, 3]]) == ([1], [3])
}

test "the newest among equals is taken first, and parts are listed by id" {
  expect broken_down([0, 1, 2], [[0], [0, 1], [1, 2], [1, 2]]) == ([1, 4], [])
}

test "one that's skipped doesn't stand in the way of another" {
  expect broken_down([0, 1, 2, 3], [[0, 1], [1, 2], [2, 3], [0, 1, 5]]) == ([1, 3], [])
}

// Each bit says whether one of six stations is covered.
type Cover = Int where 1 <= it < 64

test "parts are those of a plain search" (whole: Cover, current: List<Cover>) {
  var ids = List<Int>(), left = Int(whole)
  for size in reverse 1..=6 {
    for at, cover in reverse current {
      if stations_in(cover).size == size and cover != whole and (cover & left) == cover {
        ids.push(at + 1)
        left -= cover
      }
    }
  }

  expect broken_down(stations_in(whole), current.map(cover => stations_in(cover)))
    == (ids.sorted(), stations_in(left))
}
