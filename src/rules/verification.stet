// Decides whether a station counts, from what the clerks entered.
import json { Json }
import sql { Row }

// A number of voters or ballots at one station. The limit is far above any real station's.
pub type Count = Int where 0 <= it <= 1_000_000

// Every figure on a sheet. `votes` has a row for each candidate, in the order of the ballot.
pub data Figures { votes: List<Count>, rejected: Count }

// One clerk's reading of one sheet.
pub data Entry { sheet_id: Int, clerk_id: Int, figures: Figures }
pub Entry is Row

pub type Standing = verified(Figures) | unverified(Pending)

// `agreed` has the figures on the station's agreed sheets, which conflict or are overfull.
pub data Pending { reason: Reason, agreed: List<Figures> = [] }

pub type Reason =
  | no_sheet
  | awaiting_entries
  | clerks_disagree
  | sheets_conflict
  | more_ballots_than_voters

pub Reason is Json

fn Figures.ballots(self) -> Int { @votes.sum() + @rejected }

pub spec fn most_ballots(sheets: [Figures]) -> Int {
  last = sheets.last() else return 0
  max(last.votes.sum() + last.rejected, most_ballots(sheets[..sheets.size - 1]))
}

// Returns the ballots on the station's largest agreed sheet, or 0 if it has none.
pub fn Pending.agreed_ballots(self) -> Int {
  claim result == most_ballots(@agreed)

  var most = 0
  for figures in @agreed { most = max(most, figures.ballots()) }
  most
}

// Returns true if another clerk read the same figures from the same sheet.
fn is_confirmed(entry: Entry, entries: [Entry]) -> Bool {
  entries.any(other => {
    other.sheet_id == entry.sheet_id
      and other.clerk_id != entry.clerk_id
      and other.figures == entry.figures
  })
}

pub spec fn two_clerks_agree(entries: [Entry], figures: Figures) -> Bool {
  any first in entries {
    any second in entries {
      first.clerk_id != second.clerk_id
        and first.sheet_id == second.sheet_id
        and first.figures == figures
        and second.figures == figures
    }
  }
}

// Returns true if an analyst who's given this reason would find that it's so.
pub spec fn is_true_reason(
  reason: Reason,
  registered: Int,
  has_sheet: Bool,
  entries: [Entry],
) -> Bool {
  is_agreed = any entry in entries { two_clerks_agree(entries, entry.figures) }
  match reason {
    :no_sheet => not is_agreed and not has_sheet
    :awaiting_entries | :clerks_disagree => not is_agreed and has_sheet
    :sheets_conflict => any first in entries {
      two_clerks_agree(entries, first.figures) and any second in entries {
        two_clerks_agree(entries, second.figures) and first.figures != second.figures
      }
    }
    :more_ballots_than_voters => any entry in entries {
      two_clerks_agree(entries, entry.figures)
        and entry.figures.votes.sum() + entry.figures.rejected > registered
    }
  }
}

// Returns true if no agreed sheet has more than these ballots, and one has as many unless it's 0.
pub spec fn is_most_agreed(ballots: Int, entries: [Entry]) -> Bool {
  every entry in entries {
    if two_clerks_agree(entries, entry.figures) {
      entry.figures.votes.sum() + entry.figures.rejected <= ballots
    }
  }
    and (ballots == 0 or any entry in entries {
      two_clerks_agree(entries, entry.figures)
        and entry.figures.votes.sum() + entry.figures.rejected == ballots
    })
}

// Returns true if `listed` has the figures on every agreed sheet, and no others.
pub spec fn is_all_agreed(listed: [Figures], entries: [Entry]) -> Bool {
  every entry in entries {
    if two_clerks_agree(entries, entry.figures) { listed.has(entry.figures) }
  } and every figures in listed { two_clerks_agree(entries, figures) }
}

// Returns true if a sheet with these entries needs no more.
pub fn closes_sheet(entries: [Entry]) -> Bool {
  claim result == any entry in entries { two_clerks_agree(entries, entry.figures) }

  entries.any(entry => is_confirmed(entry, entries))
}

// `entries` are those that named the station, on all its sheets that haven't been set aside.
pub fn standing(registered: Count, has_sheet: Bool, entries: [Entry]) -> Standing {
  claim if result is :verified(figures) { two_clerks_agree(entries, figures) }

  // It never picks between two sets of agreed figures, or counts more ballots than there are
  // voters.
  claim if result is :verified(figures) {
    every entry in entries {
      if two_clerks_agree(entries, entry.figures) { entry.figures == figures }
    }
  }

  claim if result is :verified(figures) { figures.votes.sum() + figures.rejected <= registered }

  // Nothing else keeps agreed figures out of the count.
  claim every entry in entries {
    if two_clerks_agree(entries, entry.figures) and result is :unverified(_) {
      entry.figures.votes.sum() + entry.figures.rejected > registered or any other in entries {
        two_clerks_agree(entries, other.figures) and other.figures != entry.figures
      }
    }
  }

  claim if result is :unverified(pending) {
    is_true_reason(pending.reason, registered, has_sheet, entries)
      and is_most_agreed(most_ballots(pending.agreed), entries)
      and is_all_agreed(pending.agreed, entries)
  }

  var agreed = all_agreed(entries)
  reason: Reason = match agreed.size {
    0 => why_not_agreed(has_sheet, entries)
    1 if agreed[0].ballots() <= registered => return :verified(agreed.remove(0))
    1 => :more_ballots_than_voters
    else => :sheets_conflict
  }

  :unverified(Pending { reason, agreed })
}

// Sheets that have the same figures are listed once, so any two that are listed conflict.
fn all_agreed(entries: [Entry]) -> List<Figures> {
  claim is_all_agreed(result, entries)
  claim every at in 0..result.size {
    every earlier in 0..at { result[earlier] != result[at] }
  }

  var listed = List<Figures>()
  for entry in entries {
    if not listed.has(entry.figures) and is_confirmed(entry, entries) { listed.push(entry.figures) }
  }

  listed
}

fn why_not_agreed(has_sheet: Bool, entries: [Entry]) -> Reason {
  if not has_sheet { return :no_sheet }
  entered_sheets = Set.of(entries.map(entry => entry.sheet_id))
  if entered_sheets.size < entries.size { :clerks_disagree } else { :awaiting_entries }
}

// The harm to rule out: a sheet leaves the clerks' queue, and its station waits for them forever.
// Its figures count, or else the reason is one that an analyst or an admin can act on.
pub proof fn closed_sheet_is_never_left_waiting(
  on_sheet: [Entry],
  at_station: [Entry],
  registered: Count,
) {
  require closes_sheet(on_sheet) and every entry in on_sheet { at_station.has(entry) }

  claim match standing(registered, true, at_station) {
    :verified(figures) => two_clerks_agree(on_sheet, figures)
    :unverified(pending) => pending.reason is :sheets_conflict | :more_ballots_than_voters
  }
}

// A clerk is told whether their entry closed the sheet. That says whether a colleague typed just
// the same, and nothing else about any colleague's figures.
pub proof fn closing_tells_only_of_a_match(earlier: [Entry], own: Entry, entries: [Entry]) {
  require not closes_sheet(earlier) and entries == earlier + [own]
  require every other in earlier {
    other.sheet_id == own.sheet_id and other.clerk_id != own.clerk_id
  }

  claim closes_sheet(entries) == earlier.any(other => other.figures == own.figures)
}

// The harm to rule out: an analyst changes the count just by moving a sheet. `others` are a
// station's entries without the open sheet, and `together` are its entries with it.
pub proof fn open_sheet_never_changes_the_count(
  on_sheet: [Entry],
  others: [Entry],
  together: [Entry],
  registered: Count,
  has_other_sheet: Bool,
) {
  require not closes_sheet(on_sheet)
  require every own in on_sheet {
    every other in others { other.sheet_id != own.sheet_id }
  }

  require every entry in others { together.has(entry) }
  require every entry in together { on_sheet.has(entry) or others.has(entry) }

  claim match standing(registered, has_other_sheet, others) {
    :verified(figures) => standing(registered, true, together) == :verified(figures)
    :unverified(without) => standing(registered, true, together) is :unverified(pending)
      and most_ballots(pending.agreed) == most_ballots(without.agreed)
  }

  // Its entries confirm nothing, so the same figures are agreed with it as without.
  prove every figures: Figures {
    two_clerks_agree(together, figures) == two_clerks_agree(others, figures)
  }
}
