import ./samples { missing, verified }
import ./verification { Count }

// They add up to 563, 398, 17.
fn batch() -> List<Station> { [verified("A", [152, 98, 4]), verified("B", [411, 300, 13])] }

test "the same total doesn't match if the candidates' figures differ" {
  expect compare([563, 398, 17], batch()).verdict == :matches
  moved = compare([513, 448, 17], batch())
  expect moved.verdict == :unexplained and moved.differences == [-50, 50, 0]
  expect moved.is_gap == [true, true, false]
}

test "slips in different rows explain an announcement together" {
  found = compare([398, 563, 71], batch())
  expect found.verdict == :possible_copying_error and found.differences == [-165, 165, 54]
  expect found.suggestions.map(each => each.slip) == [:swapped_rows(0, 1), :swapped_digits(2)]
}

test "a slip in one row doesn't excuse a gap in another" {
  found = compare([653, 398, 18], batch())
  expect found.verdict == :unexplained and found.is_gap == [false, false, true]
}

test "one row can't have been swapped with two others" {
  found = compare([15, 10, 10], [verified("A", [10, 15, 15])])
  expect found.suggestions.map(each => each.slip) == [:swapped_rows(0, 1), :swapped_rows(0, 2)]
  expect found.verdict == :unexplained
}

// A's 12 was copied as 21, and B's 49 and 40 changed places. Swapping A's 12 and 21 fits too.
test "a slip that fits by chance doesn't keep the real ones from explaining an announcement" {
  found = compare([321, 61, 49], [verified("A", [12, 21, 0]), verified("B", [300, 49, 40])])
  expect found.verdict == :possible_copying_error and found.is_gap == [false, false, false]

  reversed = compare([49, 61, 321], [verified("A", [0, 21, 12]), verified("B", [40, 49, 300])])
  expect reversed.verdict == :possible_copying_error
}

// Swapping the digits of B's 12 fits too, but would leave the other row unexplained.
test "a repeated station is listed first, and explains every row" {
  found = compare([30, 50], [verified("A", [9, 5]), verified("B", [12, 40])])
  expect found.suggestions.map(each => each.slip) == [:repeated_station, :swapped_digits(0)]
  expect found.verdict == :possible_copying_error and found.is_gap == [false, false]
}

test "an unverified station can supply as many votes as it has voters, and no more" {
  stations = batch() + [missing("C", 100)]
  expect compare([623, 438, 17], stations).verdict == :incomplete
  found = compare([623, 438, 18], stations)
  expect found.verdict == :unexplained and found.excess_votes == 1
  expect compare([664, 498, 17], stations).is_gap == [true, false, false]
}

test "an unverified station can't take votes away" {
  found = compare([562, 420, 17], batch() + [missing("C", 100)])
  expect found.verdict == :unexplained and found.is_gap == [true, false, false]
}

test "an announcement that adds nothing for an unverified station may have omitted it" {
  stations = batch() + [missing("C", 100)]
  expect compare([563, 398, 17], stations).may_omit_unverified()
  expect not compare([564, 398, 17], stations).may_omit_unverified()
  expect not compare([563, 398, 17], batch()).may_omit_unverified()
}

fn part_with(id: Int, take votes: List<Int>) -> Announced {
  Announced { id, stations: [id], votes }
}

test "a part's votes are expected, but never verified" {
  found = compare([663, 448, 18], batch(), [part_with(1, [100, 50, 1])])
  expect found.expected == [663, 448, 18] and found.verified.votes == [563, 398, 17]
}

test "a slip may fit at a part that has more votes than any station could" {
  parts = [part_with(7, [98_000_000_000, 5, 0]), part_with(9, [100_000_000_000, 0, 0])]
  [found] = compare([189_000_000_563, 403, 17], batch(), parts).suggestions else panic("one fits")
  expect found.slip == :swapped_digits(0) and found.part_ids == [7]
  expect found.fits_expected and found.station_count == 0
}

test "parts and stations that a slip fits are counted apart, and twenty parts are named" {
  parts = List.filled_by(30, at => part_with(at + 1, [152, 98, 4]))
  found = compare([563 + 29 * 152, 398 + 29 * 98, 17 + 29 * 4], batch(), parts).suggestions[0]
  expect found.slip == :omitted_station
    and found.station_count == 1
    and found.station_positions == [0]
  expect found.part_count == 30 and found.part_ids == List.filled_by(20, at => at + 1)
}

type Votes = Int where 0 <= it <= 999
type Position = Int where 0 <= it < 3
type Mistake = omit | repeat | swap_rows(Position, Position) | swap_last_digits(Position)

test "an official's one mistake is traced to its station" (
  sheets: [[Votes; 3]; 3],
  at: Position,
  mistake: Mistake,
) {
  var copied = sheets.map(sheet => sheet.map(votes => Int(votes)))
  slip: Slip = match mistake {
    :omit => {
      copied[at] = [0, 0, 0]
      :omitted_station
    }
    :repeat => {
      for edit votes in copied[at] { votes *= 2 }
      :repeated_station
    }
    :swap_rows(first, second) => {
      copied[at].swap(first, second)
      :swapped_rows(min(first, second), max(first, second))
    }
    :swap_last_digits(row) => {
      var digits = copied[at][row].zero_pad(3).into_bytes()
      digits.swap(1, 2)
      copied[at][row] = digits.to_int() else panic("it has only digits")
      :swapped_digits(row)
    }
  }

  stations = sheets.map(sheet => verified("A", sheet.map(votes => Count(votes))))
  announced = List.filled_by(3, row => copied.sum(sheet => sheet[row]))
  found = compare(announced, stations)
  if every row in 0..3 { copied[at][row] == sheets[at][row] } {
    expect found.verdict == :matches and found.suggestions.is_empty()
  } else {
    expect found.verdict == :possible_copying_error
    expect found.suggestions.any(each => each.slip == slip and each.station_positions.has(at))
  }

  // It's judged just the same if the sheets are parts.
  parts = List.filled_by(3, id => part_with(id, sheets[id].map(votes => Int(votes))))
  traced = compare(announced, [], parts)
  expect traced.verdict == found.verdict and traced.is_gap == found.is_gap
  expect traced.suggestions.map(each => (each.slip, each.fits_expected, each.part_count))
    == found.suggestions.map(each => (each.slip, each.fits_expected, each.station_count))
}

// Returns the most differing rows, from `row` on, that some of these slips account for without
// sharing one. It tries every choice.
fn most_explained(suggested: [Slip], differences: [Int], row: Int = 0, used: [Int] = []) -> Int {
  if row == differences.size { return used.count(at => differences[at] != 0) }

  var most = most_explained(suggested, differences, row + 1, used)
  for slip in suggested {
    rows: List<Int> = match slip {
      :omitted_station | :repeated_station => List.filled_by(differences.size, at => at)
      :swapped_rows(first, second) => [first, second]
      :swapped_digits(only) => [only]
    }

    if rows[0] == row and not rows.any(at => used.has(at)) {
      most = max(most, most_explained(suggested, differences, row + 1, used + rows))
    }
  }

  most
}

// Each of the first four rows is 9 up and each of the others 9 down, and a station can be made to
// fit any one slip. So this draws every way in which slips can compete for rows.
test "no other choice of slips would leave fewer gaps" (
  rows_fit: [[Bool; 4]; 4],
  digits_fit: [Bool; 8],
  places: [u8; 8],
) {
  var sheets = List<List<Count>>()
  for up in 0..4 {
    for down in 0..4 {
      if rows_fit[up][down] { sheets.push(sheet_with([(up, 40), (4 + down, 49)])) }
    }
  }

  for row in 0..8 {
    if digits_fit[row] {
      sheets.push(sheet_with([(row, if row < 4 { 12 } else { 21 })]))
    }
  }

  ballot = List.filled_by(8, row => row).sorted_by(row => places[row])
  stations =
    List.filled_by(sheets.size, at => verified("S{at}", ballot.map(row => sheets[at][row])))
  announced = ballot.map(row => sheets.sum(sheet => Int(sheet[row])) + if row < 4 { 9 } else { -9 })

  found = compare(announced, stations)
  expect found.is_gap.count(is_gap => not is_gap)
    == most_explained(found.suggestions.map(each => each.slip), found.differences)
}

// The other rows have 500 votes.
fn sheet_with(figures: [(Int, Count)]) -> List<Count> {
  var votes = List.filled(8, Count(500))
  for (row, figure) in figures { votes[row] = figure }
  votes
}
