// Tells the difference that arose at an announcement's own level from what its parts passed up.
import json { Json }
import ./collation { Announced, Breakdown, Collation }
import ./comparison { Comparison }
import ./register { Register }
import ./totals

// `own` compares the announcement with its parts and direct stations, so its differences are those
// that were introduced at this level.
pub data Trace { breakdown: Breakdown, own: Comparison }

pub fn Trace.new(register: Register, collation: Collation, whole: Announced) -> Trace {
  breakdown = collation.break_down(whole)
  own = comparison.compare(whole.votes, register.pick(breakdown.direct), breakdown.parts)
  Trace { breakdown, own }
}

// Returns the parts' announced votes, less the verified votes at their stations.
pub fn Trace.inherited(self, register: Register) -> List<Int> {
  rows = @own.differences.size
  var inherited = List.filled(rows, 0)
  for each in @breakdown.parts {
    verified = totals.add_up(register.pick(each.stations), rows)
    for row in 0..rows { inherited[row] += each.votes[row] - verified.votes[row] }
  }

  inherited
}

// A trace never matches, since our sheets may not bear its parts out.
pub type TraceVerdict = adds_up | incomplete | possible_copying_error | unexplained
pub TraceVerdict is Json

pub fn Trace.verdict(self) -> TraceVerdict {
  match @own.verdict {
    :matches => :adds_up
    :incomplete => :incomplete
    :possible_copying_error => :possible_copying_error
    :unexplained => :unexplained
  }
}

// Returns the votes that vanished at this level, and the extra ones that it has no voters for.
pub fn Trace.votes_in_question(self) -> Int {
  lost = @own.differences.sum(introduced => max(-introduced, 0))
  gained = @own.differences.sum(introduced => max(introduced, 0))
  lost + max(gained - @own.verified.unverified_voters, 0)
}

// An announcement at whose own level a gap arose.
pub data Origin { id: Int, verdict: TraceVerdict, votes_in_question: Int }

fn Trace.origin(self, id: Int) -> Origin? {
  verdict = @verdict()
  if verdict is :adds_up | :incomplete { return none }
  Origin { id, verdict, votes_in_question: @votes_in_question() }
}

// The most votes in question come first, and the oldest among equals.
pub fn origins(register: Register, collation: Collation) -> List<Origin> {
  collation.ranked
    .filter_map(each => Trace(register, collation, each).origin(each.id))
    .sorted_by(origin => (-origin.votes_in_question, origin.id))
}
