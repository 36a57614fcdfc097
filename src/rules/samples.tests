// Stations for the tests of the rules.
import ./totals { Station }
import ./verification { Count, Figures, Pending }

pub fn verified(code: Str, take votes: List<Count>) -> Station {
  Station {
    code,
    name: code,
    registered: 5_000,
    standing: :verified(Figures { votes, rejected: 1 }),
  }
}

pub fn missing(code: Str, registered: Count) -> Station {
  Station { code, name: code, registered, standing: :unverified(Pending { reason: :no_sheet }) }
}
