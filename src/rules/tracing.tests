import ./comparison
import ./register { Filed, Listed }
import ./verification { Entry, Figures }

type Votes = Int where 0 <= it <= 3
type Shift = Int where -1 <= it <= 1

// What a station's officer announces is what was cast, and we may have its sheet.
data Poll { cast: [Votes; 2], has_sheet: Bool, stayed_home: Votes }

// Each bit of `cover` is one of four stations. The figures are those cast there, plus any `shift`.
type Cover = Int where 1 <= it < 16
data Notice { cover: Cover, shift: [Shift; 2]? }

fn register_of(polls: [Poll]) -> Register {
  var listed = List<Listed>(), filed = List<Filed>()
  for at, poll in polls {
    code = "S{at}"
    figures = Figures { votes: [poll.cast[0], poll.cast[1]], rejected: 0 }
    voters = figures.votes.sum() + poll.stayed_home
    listed.push(Listed { code, name: code, registered_voters: voters })
    if not poll.has_sheet { continue }
    for clerk_id in 1..=2 {
      filed.push(Filed {
        station: code,
        named: code,
        entry: Entry { sheet_id: at, clerk_id, figures },
      })
    }
  }

  Register(listed, filed.map(each => each.station), filed)
}

fn Notice.announced(self, id: Int, polls: [Poll]) -> Announced {
  stations = List.filled_by(4, at => Size(at)).filter(at => ((@cover >> at) & 1) == 1)
  shift: [Shift; 2] = @shift else [0, 0]
  votes = List.filled_by(2, row => stations.sum(at => Int(polls[at].cast[row])) + shift[row])
  Announced { id, stations, votes }
}

// Returns its id, its parts', their parts' and so on.
// allow(may-not-terminate): a part has fewer stations than its whole.
fn ids_from(collation: Collation, whole: Announced) -> List<Int> {
  [whole.id] + collation.break_down(whole).parts.flat_map(each => ids_from(collation, each))
}

test "every difference is introduced or inherited, and every gap has an origin" (
  polls: [Poll; 4],
  notices: [Notice; 8],
) {
  register = register_of(polls)
  collation = Collation(4, List.filled_by(8, at => notices[at].announced(at + 1, polls)))
  listed = origins(register, collation)
  expect listed.map(origin => (-origin.votes_in_question, origin.id)).is_sorted()

  for whole in collation.ranked {
    compared = comparison.compare(whole.votes, register.batch(whole.stations.map(at => "S{at}")))
    found = Trace(register, collation, whole)
    for row, inherited in found.inherited(register) {
      expect inherited + found.own.differences[row] == compared.differences[row]
    }

    expect listed.any(origin => origin.id == whole.id) == (found.votes_in_question() > 0)
    if compared.verdict is :unexplained | :possible_copying_error {
      expect listed.any(origin => ids_from(collation, whole).has(origin.id))
    }
  }
}
