// Reports the verified totals, the lead, and what remains unverified.
import error
import json { Json }
import server/db { Tx }
import server/http
import server/verbs { Verbs }
import ./access { Analyst, Login }
import ./contests { Contest }
import ./fields { StationCode }
import ./long_reads
import ./rules/totals { Station }
import ./rules/verification { Reason }
import ./stations

pub fn add_routes(edit router: http.Router<Login>) {
  router.query("GET /contests/:contest_id/stations/:code", show_station)
  router.with(fields.nationwide, group => {
    group.read("GET /contests/:contest_id/report", show_report)
    group.read("GET /contests/:contest_id/unverified", list_unverified)
  })
}

data LeadView { leader: Text?, margin: Int, is_safe: Bool }
LeadView is Json { writes_null = true }

data Report is Json {
  verified_votes: Map<Text, Int>,
  verified_stations: Int,
  unverified_stations: Int,
  unverified_voters: Int,
  ballots_at_stake: Int,
  lead: LeadView,
}

spec fn lead_over(register: [Station], row: Int, rival: Int) -> Int {
  totals.verified_votes(register, row) - totals.verified_votes(register, rival)
}

fn report(contest: Contest, register: [Station]) -> Report {
  proved require totals.is_each_once(register)

  spec rows = contest.candidates.size

  // Each candidate's total is under their own name, and there are no others.
  claim result.verified_votes.size == rows and every row in 0..rows {
    result.verified_votes.get(contest.candidates[row]) is some(total)
      and total == totals.verified_votes(register, row)
  }

  claim result.verified_stations == register.count(station => station.standing is :verified(_))
  claim result.verified_stations + result.unverified_stations == register.size
  claim result.unverified_voters == totals.unverified_voters(register)
  claim result.ballots_at_stake == totals.ballots_at_stake(register)

  // Safe or not, the one who's named is ahead of every rival, and of the nearest by the margin.
  claim if result.lead.leader is some(name) {
    result.lead.margin > 0 and any row in 0..rows {
      name == contest.candidates[row]
        and every rival in 0..rows {
          rival == row or lead_over(register, row, rival) >= result.lead.margin
        }
        and any rival in 0..rows { lead_over(register, row, rival) == result.lead.margin }
    }
  }

  // Nobody is named only if nobody is ahead.
  claim if result.lead.leader is none {
    result.lead.margin == 0 and every row in 0..rows {
      any rival in 0..rows { rival != row and lead_over(register, row, rival) <= 0 }
    }
  }

  // In a safe lead, the one who's named is ahead of every rival by more than the ballots at stake.
  claim result.lead.is_safe == any row in 0..contest.candidates.size {
    result.lead.leader == contest.candidates[row] and every rival in 0..contest.candidates.size {
      rival == row
        or totals.verified_votes(register, row) - totals.verified_votes(register, rival)
          > totals.ballots_at_stake(register)
    }
  }

  // No sheet, however small, lets a lead be safe within reach of the missing voters.
  claim if result.lead.is_safe { result.lead.margin > totals.unverified_voters(register) }

  counted = totals.add_up(register, contest.candidates.size)
  lead = counted.lead()
  Report {
    verified_votes: contest.by_name(counted.votes),
    verified_stations: register.size - counted.unverified_stations,
    unverified_stations: counted.unverified_stations,
    unverified_voters: counted.unverified_voters,
    ballots_at_stake: counted.ballots_at_stake,
    lead: LeadView {
      leader: lead.leader.map(row => contest.candidates[row]),
      margin: lead.margin,
      is_safe: lead.is_safe,
    },
  }
}

fn show_report(analyst: Analyst, contest_id: Int, request: http.Request) -> Report {
  long_reads.run(tx => {
    contest = contests.find(edit tx, contest_id)
    register = stations.load_all(edit tx, analyst, contest)
    request.compute(() => report(contest, register.stations))
  })
}

// A verified station has figures, and any other has a reason and its ballots at stake.
pub data StationView is Json {
  code: Text,
  name: Text,
  registered_voters: Int,
  is_verified: Bool,
  votes: Map<Text, Int>? = none,
  rejected: Int? = none,
  reason: Reason? = none,
  ballots_at_stake: Int? = none,
}

fn view(contest: Contest, station: Station) -> StationView {
  claim result.code == station.code and result.registered_voters == station.registered
  claim match station.standing {
    :verified(figures) => result.is_verified
      and result.rejected == figures.rejected
      and result.votes is some(named)
      and every row in 0..contest.candidates.size {
        named.get(contest.candidates[row]) is some(votes) and votes == totals.votes_at(station, row)
      }
    :unverified(pending) => not result.is_verified
      and result.votes is none
      and result.reason == pending.reason
      and result.ballots_at_stake is some(ballots)
      and ballots == totals.at_stake(station)
  }

  listed = StationView {
    code: station.code,
    name: station.name,
    registered_voters: station.registered,
    is_verified: station.standing is :verified(_),
  }

  match station.standing {
    :verified(figures) => StationView {
      ..listed,
      votes: contest.by_name(figures.votes),
      rejected: figures.rejected,
    }
    :unverified(pending) => StationView {
      ..listed,
      reason: pending.reason,
      ballots_at_stake: station.ballots_at_stake(),
    }
  }
}

fn show_station(analyst: Analyst, edit tx: Tx, contest_id: Int, code: StationCode) -> StationView {
  contest = contests.find(edit tx, contest_id)
  register = stations.load_some(edit tx, analyst, contest, [code])
  [station] = register.stations else fail error.not_found()
  view(contest, station)
}

pub fn unverified_among(contest: Contest, among: [Station]) -> List<StationView> {
  claim result.size == among.count(station => station.standing is :unverified(_))
  claim every station in among {
    station.standing is :verified(_) or result.any(shown => shown.code == station.code)
  }

  among.filter(station => station.standing is :unverified(_)).map(station => view(contest, station))
}

data Unverified is Json { stations: List<StationView> }

fn list_unverified(analyst: Analyst, contest_id: Int, request: http.Request) -> Unverified {
  long_reads.run(tx => {
    contest = contests.find(edit tx, contest_id)
    register = stations.load_all(edit tx, analyst, contest)
    request.compute(() => Unverified { stations: unverified_among(contest, register.stations) })
  })
}
