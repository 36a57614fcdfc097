fn sheet(take votes: List<Count>, rejected: Count = 2) -> Figures { Figures { votes, rejected } }

fn entry(sheet_id: Int, clerk_id: Int, take votes: List<Count>, rejected: Count = 2) -> Entry {
  Entry { sheet_id, clerk_id, figures: sheet(votes, rejected) }
}

fn with_100_voters(entries: [Entry]) -> Standing { standing(100, true, entries) }

const counted = Standing.verified(sheet([60, 30]))

test "a station waits for a sheet, and then for two clerks" {
  expect standing(100, false, []) == :unverified(Pending { reason: :no_sheet })
  expect with_100_voters([]) == :unverified(Pending { reason: :awaiting_entries })
  expect with_100_voters([entry(1, 1, [60, 30])])
    == :unverified(Pending { reason: :awaiting_entries })
  expect with_100_voters([entry(1, 1, [60, 30]), entry(1, 2, [60, 30])]) == counted
}

test "a clerk can't confirm their own entry" {
  expect with_100_voters([entry(1, 1, [60, 30]), entry(1, 1, [60, 30])]) is :unverified(_)
}

test "the two clerks have to read the same sheet" {
  entries = [entry(1, 1, [60, 30]), entry(2, 2, [60, 30])]
  expect with_100_voters(entries) == :unverified(Pending { reason: :awaiting_entries })
}

test "any one figure is a disagreement, which a third clerk can settle" {
  wrong = each(entry(1, 1, [61, 30]), entry(1, 1, [30, 60]), entry(1, 1, [60, 30], rejected: 3))
  expect with_100_voters([wrong, entry(1, 2, [60, 30])])
    == :unverified(Pending { reason: :clerks_disagree })
  expect with_100_voters([wrong, entry(1, 2, [60, 30]), entry(1, 3, [60, 30])]) == counted
}

test "a second agreed sheet changes nothing, unless its figures differ" {
  first: List<Entry> = [entry(1, 1, [60, 30]), entry(1, 2, [60, 30])]
  expect with_100_voters(first + [entry(2, 1, [60, 30]), entry(2, 3, [60, 30])]) == counted
  expect with_100_voters(first + [entry(2, 1, [50, 40])]) == counted
  expect with_100_voters(first + [entry(2, 1, [50, 40]), entry(2, 3, [50, 40])])
      is :unverified(pending)
    and pending == Pending { reason: :sheets_conflict, agreed: [sheet([60, 30]), sheet([50, 40])] }
    and pending.agreed_ballots() == 92
}

test "every voter may vote, but there can't be one ballot more" {
  entries = [entry(1, 1, [60, 30]), entry(1, 2, [60, 30])]
  expect standing(92, true, entries) == counted
  expect standing(91, true, entries) is :unverified(pending)
    and pending == Pending { reason: :more_ballots_than_voters, agreed: [sheet([60, 30])] }
    and pending.agreed_ballots() == 92
}

test "the largest agreed sheet is found in any order, and figures that aren't agreed play no part" {
  small: List<Entry> = [entry(1, 1, [60, 30]), entry(1, 2, [60, 30])]
  large: List<Entry> = [entry(2, 1, [1, 2], rejected: 500), entry(2, 2, [1, 2], rejected: 500)]
  unconfirmed: List<Entry> = [entry(2, 3, [900, 900])]
  expect with_100_voters(each(small + large + unconfirmed, unconfirmed + large + small))
      is :unverified(pending)
    and pending.reason == :sheets_conflict
    and pending.agreed_ballots() == 503
    and pending.agreed.map(figures => figures.votes).sorted() == [[1, 2], [60, 30]]
}
