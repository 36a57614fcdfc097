// Chooses among swaps of rows that compete for a row, so as to leave the fewest rows unexplained.
// This only proposes. comparison.stet proves that the slips which it takes fit, and share no row.
import ./slips { Slip, Suggestion }

// A swap is of a row that's too high with one that's too low, so this is a bipartite matching.
type Pairing {
  // For each row, those that it may have been swapped with, and the one that's chosen so far.
  options: List<List<Size>>,
  partner: List<Size?>,
  // A row needs a partner unless swapped digits would explain it.
  needs_partner: List<Bool>,
}

// Returns swaps of rows that share none, and that cover as many as can be of the rows which swapped
// digits don't explain.
pub fn best_swaps(suggestions: [Suggestion], rows: Size) -> List<Slip> {
  var pairing = Pairing {
    options: List.filled(rows, []),
    partner: List.filled(rows, none),
    needs_partner: List.filled(rows, true),
  }

  for suggestion in suggestions {
    match suggestion.slip {
      :swapped_rows(first, second) => {
        pairing.options[first].push(second)
        pairing.options[second].push(first)
      }
      :swapped_digits(row) => pairing.needs_partner[row] = false
      :omitted_station | :repeated_station => {}
    }
  }

  for row in 0..rows {
    if pairing.needs_partner[row] and pairing.partner[row] is none {
      var tried = Set<Size>()
      _ = pairing.find_partner(row, edit tried)
    }
  }

  var swaps = List<Slip>()
  for row, partner in pairing.partner {
    if partner is some(other) and row < other { swaps.push(:swapped_rows(row, other)) }
  }

  swaps
}

// It may take another row's partner, if that row can do without or can find a new one. Returns
// false, and changes no pair, if there's none to be had.
// allow(may-not-terminate): it adds a new row to `tried` before each call of itself.
fn Pairing.find_partner(edit self, row: Size, edit tried: Set<Size>) -> Bool {
  for other in copy @options[row] {
    if not tried.add(other) { continue }
    if @partner[other] is some(rival) {
      if not @needs_partner[rival] {
        @partner[rival] = none
      } else if not @find_partner(rival, edit tried) {
        continue
      }
    }

    @partner[row] = other
    @partner[other] = row
    return true
  }

  false
}
