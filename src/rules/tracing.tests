import ./comparison
import ./register { Filed, Listed }
import ./samples { stations_in }
import ./verification { Entry, Figures }

type Votes = Int where 0 <= it <= 3
type Few = Int where 0 <= it <= 9

// A station, and the sheets that clerks have agreed on there. They may conflict or be overfull.
data Paper { votes: [Votes; 2], rejected: Votes }
data Copied { voters: Few, copies: [Paper?; 3] }

fn register_of(stations: [Copied]) -> Register {
  var listed = List<Listed>(), filed = List<Filed>()
  for at, station in stations {
    code = "S{at}"
    listed.push(Listed { code, name: code, registered_voters: station.voters })
    for number, sheet in station.copies.filter_map(each => each) {
      figures = Figures { votes: [sheet.votes[0], sheet.votes[1]], rejected: sheet.rejected }
      for clerk_id in 1..=2 {
        entry = Entry { sheet_id: 3 * at + number, clerk_id, figures }
        filed.push(Filed { station: code, named: code, entry })
      }
    }
  }

  Register(listed, filed.map(each => each.station), filed)
}

// Returns its id, its parts', their parts' and so on.
// allow(may-not-terminate): a part has fewer stations than its whole.
fn ids_from(collation: Collation, whole: Announced) -> List<Int> {
  [whole.id] + collation.break_down(whole).parts.flat_map(each => ids_from(collation, each))
}

// What a station's officer announces is what was cast, and we may have its sheet.
data Poll { cast: [Votes; 2], has_sheet: Bool, stayed_home: Votes }

// Each bit of `cover` is one of four stations. The figures are those cast there, plus any `shift`.
type Cover = Int where 1 <= it < 16
type Shift = Int where -1 <= it <= 1
data Notice { cover: Cover, shift: [Shift; 2]? }

fn Poll.copied(self) -> Copied {
  sheet: Paper? = if @has_sheet { Paper { votes: @cast, rejected: 0 } } else { none }
  Copied { voters: @cast[0] + @cast[1] + @stayed_home, copies: [sheet, none, none] }
}

fn Notice.announced(self, id: Int, polls: [Poll]) -> Announced {
  stations = stations_in(@cover)
  shift: [Shift; 2] = @shift else [0, 0]
  votes = List.filled_by(2, row => stations.sum(at => Int(polls[at].cast[row])) + shift[row])
  Announced { id, stations, votes }
}

test "every difference is introduced or inherited, and every gap has an origin" (
  polls: [Poll; 4],
  notices: [Notice; 8],
) {
  register = register_of(polls.map(poll => poll.copied()))
  collation = Collation(4, List.filled_by(8, at => notices[at].announced(at + 1, polls)))
  listed = origins(register, collation)
  expect listed.map(origin => (-origin.votes_in_question, origin.id)).is_sorted()

  for whole in collation.ranked {
    compared = comparison.compare(whole.votes, register.batch(whole.stations.map(at => "S{at}")))
    found = Trace(register, collation, whole)
    for row, inherited in found.inherited(register) {
      expect inherited + found.own.differences[row] == compared.differences[row]
    }

    expect listed.any(origin => origin.id == whole.id) == (found.votes_in_question() > 0)
    if compared.verdict is :unexplained | :possible_copying_error {
      expect listed.any(origin => ids_from(collation, whole).has(origin.id))
    }
  }
}

// Returns every total that a candidate could get, if each station ends up with one of its agreed
// sheets, or with any result if it has none.
fn possible_totals(stations: [Copied], row: Int) -> List<Int> {
  var reached: List<Int> = [0]
  for station in stations {
    var figures = station.copies.filter_map(each => each.map(sheet => Int(sheet.votes[row])))
    if figures.is_empty() {
      figures = List.filled_by(station.voters + 1, votes => Int(votes))
    }

    reached = reached.flat_map(total => figures.map(votes => total + votes))
  }

  reached
}

type CoverOfThree = Int where 1 <= it < 8
data Drawn { cover: CoverOfThree, votes: [Few; 2] }

test "a figure that's above or below all that its sheets allow is flagged, and has an origin" (
  stations: [Copied; 3],
  drawn: [Drawn; 4],
) {
  register = register_of(stations)
  collation = Collation(3, List.filled_by(4, id => Announced {
    id,
    stations: stations_in(drawn[id].cover),
    votes: drawn[id].votes.map(votes => Int(votes)),
  }))

  listed = origins(register, collation)

  for whole in collation.ranked {
    compared = comparison.compare(whole.votes, register.batch(whole.stations.map(at => "S{at}")))
    for row, votes in whole.votes {
      possible = possible_totals(whole.stations.map(at => stations[at]), row)
      if possible.all(total => total < votes) or possible.all(total => total > votes) {
        expect compared.verdict is :unexplained | :possible_copying_error
        expect listed.any(origin => ids_from(collation, whole).has(origin.id))
      }
    }

    in_question = Trace(register, collation, whole).votes_in_question()
    expect listed.any(origin => origin.id == whole.id) == (in_question > 0)
  }
}
