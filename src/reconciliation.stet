// Sets announcements beside the verified sheets. These routes are reads, which can't write, so a
// suggestion can't alter anything that's recorded.
import json { Json }
import serving
import server/http
import server/verbs { Verbs }
import ./access { Analyst, Login }
import ./announcements { Announcement }
import ./contests { Contest }
import ./fields
import ./long_reads
import ./reports { StationView }
import ./rules/comparison { Comparison, Verdict }
import ./rules/slips { Suggestion }
import ./rules/totals { Station }
import ./stations

pub fn add_routes(edit router: http.Router<Login>) {
  router.with(fields.nationwide, group => {
    group.read("GET /announcements/:id/comparison", show_comparison)
    group.read("GET /contests/:contest_id/gaps", show_gaps)
  })
}

data RowView is Json {
  candidate: Text,
  announced: Int,
  verified: Int,
  difference: Int,
  is_gap: Bool,
}

// Returns true if these are that row's own figures, under its own candidate's name.
spec fn RowView.shows(
  self,
  row: Int,
  contest: Contest,
  announced: [Int],
  found: Comparison,
) -> Bool {
  contest.candidates.get(row) == @candidate
    and announced.get(row) == @announced
    and found.verified.votes.get(row) == @verified
    and found.differences.get(row) == @difference
    and found.is_gap.get(row) == @is_gap
}

fn view_rows(contest: Contest, announced: [Int], found: Comparison) -> List<RowView> {
  claim result.size == contest.candidates.size
  claim every row in 0..result.size { result[row].shows(row, contest, announced, found) }

  List.filled_by(contest.candidates.size, row => RowView {
    candidate: contest.candidates[row],
    announced: announced[row],
    verified: found.verified.votes[row],
    difference: found.differences[row],
    is_gap: found.is_gap[row],
  })
}

// In a reply, "subtotal" is the name for the expected figures.
pub data SuggestionView is Json {
  kind: Literal,
  candidates: List<Text>,
  fits_subtotal: Bool,
  station_count: Int,
  stations: List<Text>,
}

pub fn view_suggestion(
  contest: Contest,
  batch: [Station],
  suggestion: Suggestion,
) -> SuggestionView {
  names = contest.candidates
  SuggestionView {
    kind: match suggestion.slip {
      :omitted_station => "omitted_station"
      :repeated_station => "repeated_station"
      :swapped_rows(_, _) => "swapped_rows"
      :swapped_digits(_) => "swapped_digits"
    },
    candidates: match suggestion.slip {
      :omitted_station | :repeated_station => names
      :swapped_rows(first, second) => [names[first], names[second]]
      :swapped_digits(row) => [names[row]]
    },
    fits_subtotal: suggestion.fits_expected,
    station_count: suggestion.station_count,
    stations: suggestion.station_positions.map(at => batch[at].code),
  }
}

data ComparisonView is Json {
  announcement: announcements.Heading,
  verdict: Verdict,
  rows: List<RowView>,
  suggestions: List<SuggestionView>,
  unverified_voters: Int,
  excess_votes: Int?,
  may_omit_unverified: Bool,
  unverified: List<StationView>,
}

fn show_comparison(analyst: Analyst, id: Int, request: http.Request) -> ComparisonView {
  long_reads.run(tx => {
    (contest, announcement) = announcements.find(edit tx, analyst, id)
    batch = stations.load_some(edit tx, analyst, contest, announcement.stations).stations
    request.compute(() => view_comparison(contest, announcement, batch))
  })
}

fn view_comparison(
  contest: Contest,
  announcement: Announcement,
  batch: [Station],
) -> ComparisonView {
  proved require totals.is_each_once(batch)

  found = comparison.compare(announcement.votes, batch)
  ComparisonView {
    announcement: announcement.heading,
    verdict: found.verdict,
    rows: view_rows(contest, announcement.votes, found),
    suggestions: found.suggestions.map(suggestion => view_suggestion(contest, batch, suggestion)),
    unverified_voters: found.verified.unverified_voters,
    excess_votes: found.excess_votes,
    may_omit_unverified: found.may_omit_unverified(),
    unverified: reports.unverified_among(contest, batch),
  }
}

// `rows` has only the candidates whose figures differ or are gaps.
data Finding is Json { announcement_id: Int, source: Text, rows: List<RowView>, excess_votes: Int? }

data Gaps is Json {
  matching_count: Int = 0,
  unexplained: List<Finding> = [],
  possible_copying_errors: List<Finding> = [],
  incomplete_ids: List<Int> = [],
  unannounced_stations: List<Text> = [],
}

// Returns true if `after` is `before` and one more finding, which has all of this announcement's
// differences and gaps.
spec fn gains_finding(
  before: [Finding],
  after: [Finding],
  contest: Contest,
  announcement: Announcement,
  found: Comparison,
) -> Bool {
  after.last() is some(added)
    and after == before + [added]
    and added.announcement_id == announcement.heading.id
    and added.excess_votes == found.excess_votes
    and every row in 0..contest.candidates.size {
      (found.differences.get(row) == 0 and found.is_gap.get(row) == false)
        or added.rows.any(shown => shown.shows(row, contest, announcement.votes, found))
    }
}

fn Gaps.add(edit self, contest: Contest, announcement: Announcement, found: Comparison) {
  // An announcement goes under its own verdict and no other, and pushes nothing out.
  claim @matching_count == old @matching_count + if found.verdict == :matches { 1 } else { 0 }
  claim if found.verdict == :incomplete {
    @incomplete_ids == old @incomplete_ids + [announcement.heading.id]
  } else {
    @incomplete_ids == old @incomplete_ids
  }

  claim if found.verdict == :possible_copying_error {
    gains_finding(
      old @possible_copying_errors,
      @possible_copying_errors,
      contest,
      announcement,
      found,
    )
  } else {
    @possible_copying_errors == old @possible_copying_errors
  }

  claim if found.verdict == :unexplained {
    gains_finding(old @unexplained, @unexplained, contest, announcement, found)
  } else {
    @unexplained == old @unexplained
  }

  finding = Finding {
    announcement_id: announcement.heading.id,
    source: announcement.heading.source,
    rows: view_rows(contest, announcement.votes, found)
      .filter(row => row.difference != 0 or row.is_gap),
    excess_votes: found.excess_votes,
  }

  match found.verdict {
    :matches => @matching_count += 1
    :incomplete => @incomplete_ids.push(announcement.heading.id)
    :possible_copying_error => @possible_copying_errors.push(finding)
    :unexplained => @unexplained.push(finding)
  }
}

fn show_gaps(analyst: Analyst, contest_id: Int, request: http.Request) -> Gaps {
  long_reads.run(tx => {
    contest = contests.find(edit tx, contest_id)
    register = stations.load_all(edit tx, analyst, contest)

    var gaps = Gaps {}, announced = Set<Text>()
    announcements.each_current(edit tx, analyst, contest, few => {
      found = request.compute(
        () => few.map(each => comparison.compare(each.votes, register.batch(each.stations)))
      )
      serving.yielding(() => {
        for at, announcement in few {
          gaps.add(contest, announcement, found[at])
          announced.extend(announcement.stations)
        }
      })
    })

    codes = register.stations.map(station => station.code)
    Gaps { ..gaps, unannounced_stations: codes.filter(code => not announced.has(code)) }
  })
}
