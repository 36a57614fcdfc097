// Stations for the tests of the rules.
import ./register { Positions }
import ./totals { Station }
import ./verification { Count, Figures, Pending }

pub fn verified(code: Str, take votes: List<Count>) -> Station {
  Station {
    code,
    name: code,
    registered: 5_000,
    standing: :verified(Figures { votes, rejected: 1 }),
  }
}

pub fn missing(code: Str, registered: Count) -> Station {
  Station { code, name: code, registered, standing: :unverified(Pending { reason: :no_sheet }) }
}

// Each bit of `cover` says whether one of the first six stations is covered.
pub fn stations_in(cover: Int) -> Positions {
  List.filled_by(6, at => Size(at)).filter(at => ((cover >> at) & 1) == 1)
}
