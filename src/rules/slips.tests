import ./samples { verified }

// Every other number that exchanging two characters of the written figure can make.
fn swaps_by_hand(figure: Int) -> Set<Int> {
  written = figure.zero_pad(2)
  var found = Set<Int>()
  for left in 0..written.size {
    for right in 0..left {
      var digits = copy written.bytes
      digits.swap(left, right)
      if digits[left] != digits[right] {
        found.add(digits.to_int() else panic("it has only digits"))
      }
    }
  }

  found
}

test "digit swaps are just those that can be made by hand" {
  for recorded in 0..1_100 {
    by_hand = swaps_by_hand(recorded)
    for copied in -20..1_100 {
      expect is_digit_swap(recorded, copied) == by_hand.has(copied)
    }
  }
}

test "every digit swap in a large figure is found" (recorded: u32) {
  for copied in swaps_by_hand(recorded) { expect is_digit_swap(recorded, copied) }
}

// The stations add up to 563, 398, 17.
fn suggestions_for(announced: [Int]) -> List<Suggestion> {
  stations = [verified("A", [152, 98, 4]), verified("B", [411, 300, 13])]
  expected = [563, 398, 17]
  suggest(stations, [], expected, List.filled_by(3, row => announced[row] - expected[row]))
}

fn in_expected(slip: Slip) -> Suggestion {
  Suggestion { slip, fits_expected: true, station_count: 0, station_positions: [] }
}

fn at_station(slip: Slip, at: Size) -> Suggestion {
  Suggestion { slip, fits_expected: false, station_count: 1, station_positions: [at] }
}

test "swapped digits are found in the expected figures, or in one station's figure" {
  expect suggestions_for([563, 938, 17]) == [in_expected(:swapped_digits(1))]
  expect suggestions_for([512 + 411, 398, 17]) == [at_station(:swapped_digits(0), 0)]
}

test "swapped rows are found in the expected figures, or on one station's sheet" {
  expect suggestions_for([17, 398, 563]) == [in_expected(:swapped_rows(0, 2))]
  expect suggestions_for([152 + 300, 98 + 411, 17]) == [at_station(:swapped_rows(0, 1), 1)]
}

test "an omitted station has to account for every candidate's difference" {
  expect suggestions_for([411, 300, 13]) == [at_station(:omitted_station, 0)]
  expect suggestions_for([411, 300, 17]) == []
}

test "a repeated station has to account for every difference, and can't be the whole batch" {
  expect suggestions_for([715, 496, 21]) == [at_station(:repeated_station, 0)]
  expect suggestions_for([715, 496, 17]) == []
  expect suggestions_for([1_126, 796, 34]) == []
}

test "a station with no votes is never suggested as omitted or repeated" {
  expect suggest([verified("A", [0, 0])], [], [0, 0], [0, 0]) == []
}

test "nothing is suggested for a match, or for votes that were moved" {
  expect suggestions_for([563, 398, 17]) == []
  expect suggestions_for([563 - 50, 398 + 50, 17]) == []
}

test "a slip that fits many stations counts them all, and names the first twenty" {
  stations = List.filled_by(30, at => verified("S{at}", [12, 5]))
  [found] = suggest(stations, [], [360, 150], [9, 0]) else panic("one slip fits")
  expect found.station_count == 30 and found.station_positions.size == 20
}
