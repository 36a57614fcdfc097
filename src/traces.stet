// Sets announcements beside each other, to find the level of collation at which a gap arose. These
// routes are reads, so nothing that they infer is saved.
import format
import json { Json }
import serving
import server/http
import server/verbs { Verbs }
import ./access { Analyst, Login }
import ./announcements { Announcement }
import ./contests { Contest }
import ./fields
import ./long_reads
import ./reconciliation
import ./rules/collation { Announced, Collation }
import ./rules/register { Register }
import ./rules/tracing { Trace, TraceVerdict }
import ./stations

pub fn add_routes(edit router: http.Router<Login>) {
  router.with(fields.nationwide, group => {
    group.read("GET /announcements/:id/trace", show_trace)
    group.read("GET /contests/:contest_id/origins", list_origins)
  })
}

// Returns none if it covers a station that wasn't loaded.
fn place(register: Register, announcement: Announcement) -> Announced? {
  Announced {
    id: announcement.heading.id,
    stations: try register.locate(announcement.stations),
    votes: announcement.votes,
  }
}

data RowView is Json {
  candidate: Text,
  announced: Int,
  expected: Int,
  introduced: Int,
  inherited: Int,
  is_gap: Bool,
}

fn view_rows(
  contest: Contest,
  register: Register,
  announced: [Int],
  found: Trace,
) -> List<RowView> {
  claim result.size == contest.candidates.size
  claim every row in 0..result.size {
    result[row].candidate == contest.candidates[row]
      and announced.get(row) == result[row].announced
      and found.own.expected.get(row) == result[row].expected
      and found.own.differences.get(row) == result[row].introduced
      and found.inherited(register).get(row) == result[row].inherited
      and found.own.is_gap.get(row) == result[row].is_gap
  }

  inherited = found.inherited(register)
  List.filled_by(contest.candidates.size, row => RowView {
    candidate: contest.candidates[row],
    announced: announced[row],
    expected: found.own.expected[row],
    introduced: found.own.differences[row],
    inherited: inherited[row],
    is_gap: found.own.is_gap[row],
  })
}

data SuggestionView is Json {
  as_in_comparison: format.Flat<reconciliation.SuggestionView>,
  part_count: Int,
  parts: List<Int>,
}

data TraceView is Json {
  announcement: announcements.Heading,
  parts: List<Int>,
  direct_stations: Int,
  verdict: TraceVerdict,
  rows: List<RowView>,
  suggestions: List<SuggestionView>,
  excess_votes: Int?,
  votes_in_question: Int,
}

fn show_trace(analyst: Analyst, id: Int, request: http.Request) -> TraceView {
  long_reads.run(tx => {
    (contest, announcement) = announcements.find(edit tx, analyst, id)
    register = stations.load_some(edit tx, analyst, contest, announcement.stations)

    var inside = List<Announced>()
    announcements.each_possible_part(edit tx, analyst, announcement, few => {
      serving.yielding(() => inside.append(few.filter_map(other => place(register, other))))
    })

    request.compute(() => view_trace(contest, register, announcement, inside))
  })
}

fn view_trace(
  contest: Contest,
  register: Register,
  announcement: Announcement,
  take inside: List<Announced>,
) -> TraceView {
  whole = place(register, announcement) else panic("a station never leaves the register")
  found = Trace(register, Collation(register.stations.size, inside), whole)
  direct = register.pick(found.breakdown.direct)
  TraceView {
    announcement: announcement.heading,
    parts: found.breakdown.parts.map(each => each.id),
    direct_stations: direct.size,
    verdict: found.verdict(),
    rows: view_rows(contest, register, whole.votes, found),
    suggestions: found.own.suggestions.map(suggestion => SuggestionView {
      as_in_comparison: format.Flat(reconciliation.view_suggestion(contest, direct, suggestion)),
      part_count: suggestion.part_count,
      parts: suggestion.part_ids,
    }),
    excess_votes: found.own.excess_votes,
    votes_in_question: found.votes_in_question(),
  }
}

data OriginView is Json {
  announcement_id: Int,
  source: Text,
  verdict: TraceVerdict,
  votes_in_question: Int,
}

data Origins is Json { origins: List<OriginView> }

fn list_origins(analyst: Analyst, contest_id: Int, request: http.Request) -> Origins {
  long_reads.run(tx => {
    contest = contests.find(edit tx, contest_id)
    register = stations.load_all(edit tx, analyst, contest)

    var current = List<Announced>(), sources = Map<Int, Text>()
    announcements.each_current(edit tx, analyst, contest, few => serving.yielding(() => {
      for announcement in few {
        current.push(
          place(register, announcement) else panic("a station never leaves the register")
        )
        sources[announcement.heading.id] = announcement.heading.source
      }
    }))

    collation = Collation(register.stations.size, current)
    found = request.compute(() => tracing.origins(register, collation))
    Origins {
      origins: found.map(origin => OriginView {
        announcement_id: origin.id,
        source: sources.get(origin.id) else panic("each origin was loaded"),
        verdict: origin.verdict,
        votes_in_question: origin.votes_in_question,
      }),
    }
  })
}
