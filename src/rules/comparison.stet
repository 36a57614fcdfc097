// Compares an official announcement with the stations that it covers, candidate by candidate.
import json { Json }
import ./collation { Announced }
import ./pairing
import ./slips { Slip, Suggestion }
import ./totals { Station, Totals, outside_ranges, unverified_voters, verified_votes }

pub type Verdict =
  | matches
  | incomplete              // The unverified stations could make up the differences.
  | possible_copying_error  // Slips account for every difference.
  | unexplained

pub Verdict is Json

pub data Comparison {
  verified: Totals,
  // The verified votes, and those of any parts. A difference is an announced figure less this.
  expected: List<Int>,
  differences: List<Int>,
  verdict: Verdict,
  suggestions: List<Suggestion>,
  // The suggested slips that the verdict rests on, no two of which share a row.
  chosen: List<Slip>,
  // For each row, whether it has a difference that nothing accounts for.
  is_gap: List<Bool>,
  // How many of the extra votes the unverified stations have no voters for. It's none if all the
  // stations are verified.
  excess_votes: Int?,
  // The total by which the differences lie outside the unverified stations' ranges, if there are
  // any.
  outside_votes: Int = 0,
}

pub spec fn announced_votes(parts: [Announced], row: Int) -> Int {
  parts.sum(each => slips.figure(each.votes, row))
}

pub spec fn expected_votes(stations: [Station], parts: [Announced], row: Int) -> Int {
  verified_votes(stations, row) + announced_votes(parts, row)
}

// Returns true if more votes at the unverified stations could bring us to the announced figures.
pub spec fn is_reachable(
  announced: [Int],
  stations: [Station],
  parts: [Announced],
  differences: [Int],
) -> Bool {
  every row in 0..announced.size { announced[row] >= expected_votes(stations, parts, row) }
    and differences.sum(difference => max(difference, 0)) <= unverified_voters(stations)
    and every row in 0..differences.size { outside_ranges(differences[row], stations, row) == 0 }
}

pub spec fn share_a_row(one: Slip, other: Slip, rows: Int) -> Bool {
  any row in 0..rows { one.bears_on(row) and other.bears_on(row) }
}

// Returns true if `chosen` are suggested slips that could all have been made together, and no other
// suggestion could join them.
pub spec fn is_fair_choice(chosen: [Slip], suggestions: [Suggestion], rows: Int) -> Bool {
  every slip in chosen { suggestions.any(found => found.slip == slip) }
    and every at in 0..chosen.size {
      every earlier in 0..at { not share_a_row(chosen[earlier], chosen[at], rows) }
    }
    and every found in suggestions {
      chosen.has(found.slip) or chosen.any(slip => share_a_row(slip, found.slip, rows))
    }
}

// A trace passes its direct stations, and `parts` for the others. Each of those stands as one
// verified station that has its announced votes.
pub fn compare(announced: [Int], stations: [Station], parts: [Announced] = []) -> Comparison {
  proved require totals.is_each_once(stations)

  // The figures that are reported are the recorded ones, whatever is suggested.
  claim result.differences.size == announced.size and result.verified.votes.size == announced.size
  claim result.expected.size == announced.size
  claim every row in 0..announced.size {
    result.verified.votes[row] == verified_votes(stations, row)
      and result.expected[row] == expected_votes(stations, parts, row)
      and result.differences[row] == announced[row] - expected_votes(stations, parts, row)
  }

  claim (result.verdict == :matches)
    == (stations.all(station => station.standing is :verified(_))
      and every row in 0..announced.size { announced[row] == expected_votes(stations, parts, row) })

  // A missing station is no excuse for votes that have vanished, that it has no voters for, or that
  // its agreed sheets rule out.
  claim (result.verdict == :incomplete)
    == (stations.any(station => station.standing is :unverified(_))
      and is_reachable(announced, stations, parts, result.differences))

  claim result.verified.unverified_voters == unverified_voters(stations)
  claim result.is_gap.size == announced.size

  spec is_complete = stations.all(station => station.standing is :verified(_))

  // Once every station is verified, the suggestions are just the slips that fit. A difference is a
  // gap unless one of the chosen slips gives it exactly.
  claim every found in result.suggestions {
    is_complete and found.is_true(stations, parts, result.expected, result.differences)
  }

  claim every slip: Slip {
    if is_complete and slip.fits_somewhere(stations, parts, result.expected, result.differences) {
      result.suggestions.any(found => found.slip == slip)
    }
  }

  claim is_fair_choice(result.chosen, result.suggestions, announced.size)
  claim if is_complete {
    result.excess_votes is none and every row in 0..announced.size {
      result.is_gap[row]
        == (result.differences[row] != 0 and not result.chosen.any(slip => slip.bears_on(row)))
    }
  }

  // Until then, it's a gap if it's beyond what the unverified stations could add.
  claim if not is_complete {
    result.excess_votes is some(excess)
      and excess == max(
        result.differences.sum(difference => max(difference, 0)) - unverified_voters(stations),
        0,
      )
      and every row in 0..announced.size {
        result.is_gap[row]
          == (not (0 <= result.differences[row] <= unverified_voters(stations))
            or outside_ranges(result.differences[row], stations, row) > 0)
      }
  }

  claim result.outside_votes
    == if is_complete {
      0
    } else {
      range_list(0, announced.size)
        .sum(row => outside_ranges(result.differences[row], stations, row))
    }

  claim (result.verdict == :possible_copying_error)
    == (is_complete
      and result.differences.any(difference => difference != 0)
      and not result.is_gap.has(true))
  claim (result.verdict == :unexplained)
    == (result.is_gap.has(true) or (result.excess_votes else 0) > 0)

  verified = totals.add_up(stations, announced.size)
  expected =
    List.filled_by(announced.size, row => verified.votes[row] + parts.sum(each => each.votes[row]))
  differences = List.filled_by(announced.size, row => announced[row] - expected[row])
  if verified.unverified_stations > 0 {
    compare_partial(verified, expected, differences, stations)
  } else {
    compare_complete(verified, expected, differences, stations, parts)
  }
}

// The true differences aren't known yet, so they can't be tested for slips.
fn compare_partial(
  take verified: Totals,
  take expected: List<Int>,
  take differences: List<Int>,
  stations: [Station],
) -> Comparison {
  voters = verified.unverified_voters
  excess_votes = max(differences.sum(difference => max(difference, 0)) - voters, 0)
  outside = List.filled_by(
    differences.size,
    row => totals.distance_from_ranges(differences[row], stations, row),
  )
  is_gap = List.filled_by(
    differences.size,
    row => not (0 <= differences[row] <= voters) or outside[row] > 0,
  )
  is_possible = excess_votes == 0 and not is_gap.has(true)
  Comparison {
    verified,
    expected,
    differences,
    verdict: if is_possible { :incomplete } else { :unexplained },
    suggestions: [],
    chosen: [],
    is_gap,
    excess_votes,
    outside_votes: outside.sum(),
  }
}

fn compare_complete(
  take verified: Totals,
  take expected: List<Int>,
  take differences: List<Int>,
  stations: [Station],
  parts: [Announced],
) -> Comparison {
  suggestions = slips.suggest(stations, parts, expected, differences)
  chosen = choose_slips(suggestions, differences.size)
  is_gap =
    List.filled_by(differences.size, row => differences[row] != 0 and not covers(chosen, row))
  verdict: Verdict = if differences.all(difference => difference == 0) {
    :matches
  } else if is_gap.has(true) {
    :unexplained
  } else {
    :possible_copying_error
  }

  Comparison {
    verified,
    expected,
    differences,
    verdict,
    suggestions,
    chosen,
    is_gap,
    excess_votes: none,
  }
}

fn covers(chosen: [Slip], row: Int) -> Bool { chosen.any(slip => slip.covers(row)) }

// Each slip accounts for the whole of a row's difference, so two that share a row can't both have
// happened. An omitted or repeated station covers every row, so it comes first. The best swaps of
// rows are next, and then any other slip whose rows are still free.
fn choose_slips(suggestions: [Suggestion], rows: Size) -> List<Slip> {
  claim is_fair_choice(result, suggestions, rows)

  swaps = pairing.best_swaps(suggestions, rows)
  preferred = suggestions.filter(
    found => found.slip is :omitted_station | :repeated_station or swaps.has(found.slip)
  )
  take_in_turn(preferred + suggestions, rows)
}

fn take_in_turn(suggestions: [Suggestion], rows: Size) -> List<Slip> {
  claim is_fair_choice(result, suggestions, rows)

  var chosen = List<Slip>()
  for suggestion in suggestions {
    overlaps = any row in 0..rows { suggestion.slip.covers(row) and covers(chosen, row) }
    if not overlaps { chosen.push(suggestion.slip) }
  }

  chosen
}

// Returns true if the announced figures are just those of the verified stations, as they would be
// if the others had been left out.
pub fn Comparison.may_omit_unverified(self) -> Bool {
  @verified.unverified_stations > 0 and @differences.all(difference => difference == 0)
}

// The harm to rule out: a candidate's figure is wrong, for no reason that the sheets bear out, and
// the announcement stays off the unexplained list.
pub proof fn real_gap_is_never_excused(
  announced: [Int],
  stations: [Station],
  found: Comparison,
  row: Size,
) {
  require totals.is_each_once(stations) and found == compare(announced, stations)
  require row < announced.size and announced[row] != verified_votes(stations, row)

  claim found.expected == found.verified.votes
  claim found.verdict == :unexplained
    or 0 < announced[row] - verified_votes(stations, row) <= unverified_voters(stations)
    or any slip: Slip {
      slip.bears_on(row) and slip.fits_somewhere(stations, [], found.expected, found.differences)
    }
}
