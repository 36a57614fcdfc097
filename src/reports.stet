// Reports the verified totals, the lead, and what remains unverified.
import error
import json { Json }
import server/db { Tx }
import server/http
import server/verbs { Verbs }
import ./access { Analyst }
import ./contests { Contest }
import ./fields { StationCode }
import ./rules/totals { Station }
import ./rules/verification { Reason }
import ./stations

pub fn add_routes(edit router: http.Router<Text>) {
  router.query("GET /contests/:contest_id/stations/:code", show_station)
  router.with(fields.nationwide, group => {
    group.query("GET /contests/:contest_id/report", show_report)
    group.query("GET /contests/:contest_id/unverified", list_unverified)
  })
}

data LeadView { leader: Text?, margin: Int, is_safe: Bool }
LeadView is Json { writes_null = true }

data Report is Json {
  verified_votes: Map<Text, Int>,
  verified_stations: Int,
  unverified_stations: Int,
  unverified_voters: Int,
  lead: LeadView,
}

fn report(contest: Contest, register: [Station]) -> Report {
  proved require totals.is_each_once(register)

  claim result.unverified_voters == totals.unverified_voters(register)

  // The one who's named is ahead of every rival by more than the missing voters.
  claim result.lead.is_safe == any row in 0..contest.candidates.size {
    result.lead.leader == contest.candidates[row] and every rival in 0..contest.candidates.size {
      rival == row
        or totals.verified_votes(register, row) - totals.verified_votes(register, rival)
          > totals.unverified_voters(register)
    }
  }

  counted = totals.add_up(register, contest.candidates.size)
  lead = counted.lead()
  Report {
    verified_votes: contest.by_name(counted.votes),
    verified_stations: register.size - counted.unverified_stations,
    unverified_stations: counted.unverified_stations,
    unverified_voters: counted.unverified_voters,
    lead: LeadView {
      leader: lead.leader.map(row => contest.candidates[row]),
      margin: lead.margin,
      is_safe: lead.is_safe,
    },
  }
}

fn show_report(analyst: Analyst, edit tx: Tx, contest_id: Int) -> Report {
  contest = contests.find(edit tx, contest_id)
  report(contest, stations.load_all(edit tx, analyst, contest).stations)
}

// A verified station has figures, and any other has a reason.
pub data StationView is Json {
  code: Text,
  name: Text,
  registered_voters: Int,
  is_verified: Bool,
  votes: Map<Text, Int>? = none,
  rejected: Int? = none,
  reason: Reason? = none,
}

fn view(contest: Contest, station: Station) -> StationView {
  listed = StationView {
    code: station.code,
    name: station.name,
    registered_voters: station.registered,
    is_verified: station.standing is :verified(_),
  }

  match station.standing {
    :verified(figures) => StationView {
      ..listed,
      votes: contest.by_name(figures.votes),
      rejected: figures.rejected,
    }
    :unverified(reason) => StationView { ..listed, reason }
  }
}

fn show_station(analyst: Analyst, edit tx: Tx, contest_id: Int, code: StationCode) -> StationView {
  contest = contests.find(edit tx, contest_id)
  register = stations.load_some(edit tx, analyst, contest, [code])
  [station] = register.stations else fail error.not_found()
  view(contest, station)
}

pub fn unverified_among(contest: Contest, among: [Station]) -> List<StationView> {
  among.filter(station => station.standing is :unverified(_)).map(station => view(contest, station))
}

data Unverified is Json { stations: List<StationView> }

fn list_unverified(analyst: Analyst, edit tx: Tx, contest_id: Int) -> Unverified {
  contest = contests.find(edit tx, contest_id)
  register = stations.load_all(edit tx, analyst, contest)
  Unverified { stations: unverified_among(contest, register.stations) }
}
