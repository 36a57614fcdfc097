// Why the search for slips misses none.
part of slips

// Returns true if swapping `high` with any place under `limit` fails to give `copied`.
spec fn no_swap_below(recorded: Int, copied: Int, high: Int, limit: Int) -> Bool {
  every low: Int {
    if is_place(low) and low < limit { copied != with_digits_swapped(recorded, high, low) }
  }
}

proof fn no_place_between(place: Int) {
  require is_place(place)
  claim every other: Int {
    if is_place(other) and place < other { place * 10 <= other }
  }
}

proof fn place_is_one_past_nines(place: Int) {
  require is_place(place)
  claim place % 9 == 1

  if place > 1 { place_is_one_past_nines(place / 10) }
}

proof fn one_swap_moves_by_nines(recorded: Int, high: Int, low: Int) {
  require is_place(high) and is_place(low)
  claim (recorded - with_digits_swapped(recorded, high, low)) % 9 == 0

  place_is_one_past_nines(high)
  place_is_one_past_nines(low)
}

proof fn swap_moves_by_nines(recorded: Int, copied: Int) {
  claim if has_digits_swapped(recorded, copied) { (recorded - copied) % 9 == 0 }

  prove every high: Int {
    every low: Int {
      if is_place(high) and is_place(low) {
        (recorded - with_digits_swapped(recorded, high, low)) % 9 == 0
      }
    }
  } by {
    one_swap_moves_by_nines(recorded, high, low)
  }
}

// Returns true if `slips_to_try` has passed this slip by the time that it reaches this pair of
// rows.
spec fn Slip.is_listed_before(self, first: Int, second: Int) -> Bool {
  match self {
    :omitted_station | :repeated_station => true
    :swapped_rows(upper, lower) => upper < first or (upper == first and lower < second)
    :swapped_digits(_) => false
  }
}
