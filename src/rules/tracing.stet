// Tells the difference that arose at an announcement's own level from what its parts passed up.
part proofs/tracing

import json { Json }
import ./collation { Announced, Breakdown, Collation }
import ./comparison { Comparison, announced_votes }
import ./register { Register }
import ./slips { figure }
import ./totals

// `own` compares the announcement with its parts and direct stations, so its differences are those
// that were introduced at this level.
pub data Trace { breakdown: Breakdown, own: Comparison }

pub fn Trace.new(register: Register, collation: Collation, whole: Announced) -> Trace {
  claim result.breakdown == collation.break_down(whole)
  claim result.own == comparison.compare(
    whole.votes,
    register.pick(result.breakdown.direct),
    result.breakdown.parts,
  )

  claim result.own.expected.size == whole.votes.size
    and result.own.differences.size == whole.votes.size
  claim every row in 0..whole.votes.size {
    result.own.expected[row]
        == announced_votes(result.breakdown.parts, row)
          + register.votes_in(result.breakdown.direct, row)
      and result.own.differences[row] == whole.votes[row] - result.own.expected[row]
  }

  claim result.own.verified.unverified_voters == register.missing_voters_in(result.breakdown.direct)

  breakdown = collation.break_down(whole)
  own = comparison.compare(whole.votes, register.pick(breakdown.direct), breakdown.parts)
  Trace { breakdown, own }
}

// What a comparison finds: an announced figure, less the verified votes at its stations.
pub spec fn difference(register: Register, announced: Announced, row: Int) -> Int {
  figure(announced.votes, row) - register.votes_in(announced.stations, row)
}

// Returns the parts' announced votes, less the verified votes at their stations.
pub fn Trace.inherited(self, register: Register) -> List<Int> {
  claim result.size == @own.differences.size
  claim every row in 0..result.size {
    result[row] == @breakdown.parts.sum(each => difference(register, each, row))
  }

  rows = @own.differences.size
  var inherited = List.filled(rows, 0)
  for each in @breakdown.parts {
    verified = totals.add_up(register.pick(each.stations), rows)
    for row in 0..rows { inherited[row] += each.votes[row] - verified.votes[row] }
  }

  inherited
}

// A trace never matches, since our sheets may not bear its parts out.
pub type TraceVerdict = adds_up | incomplete | possible_copying_error | unexplained
pub TraceVerdict is Json

pub fn Trace.verdict(self) -> TraceVerdict {
  match @own.verdict {
    :matches => :adds_up
    :incomplete => :incomplete
    :possible_copying_error => :possible_copying_error
    :unexplained => :unexplained
  }
}

// Returns the votes that vanished at this level, and the extra ones that it has no voters for, or
// else the votes that lie outside its stations' ranges if those are more.
pub fn Trace.votes_in_question(self) -> Int {
  lost = @own.differences.sum(introduced => max(-introduced, 0))
  gained = @own.differences.sum(introduced => max(introduced, 0))
  max(lost + max(gained - @own.verified.unverified_voters, 0), @own.outside_votes)
}

// An announcement at whose own level a gap arose.
pub data Origin { id: Int, verdict: TraceVerdict, votes_in_question: Int }

pub spec fn is_flagged(found: Comparison) -> Bool {
  found.verdict is :unexplained | :possible_copying_error
}

fn Trace.origin(self, id: Int) -> Origin? {
  claim (result is not none) == is_flagged(@own)
  claim if result is some(origin) {
    origin.id == id
      and origin.verdict == @verdict()
      and origin.votes_in_question == @votes_in_question()
  }

  verdict = @verdict()
  if verdict is :adds_up | :incomplete { return none }
  Origin { id, verdict, votes_in_question: @votes_in_question() }
}

// The most votes in question come first, and the oldest among equals.
pub fn origins(register: Register, collation: Collation) -> List<Origin> {
  claim every each in collation.ranked {
    if is_flagged(Trace(register, collation, each).own) {
      result.any(origin => origin.id == each.id)
    }
  }

  claim every origin in result {
    any each in collation.ranked { Trace(register, collation, each).origin(each.id) == origin }
  }

  claim every at in 1..result.size {
    result[at - 1].votes_in_question > result[at].votes_in_question
      or (result[at - 1].votes_in_question == result[at].votes_in_question
        and result[at - 1].id <= result[at].id)
  }

  collation.ranked
    .filter_map(each => Trace(register, collation, each).origin(each.id))
    .sorted_by(origin => (-origin.votes_in_question, origin.id))
}

// No vote is lost or counted twice when a comparison's difference is split between the levels.
pub proof fn difference_is_inherited_or_introduced(
  register: Register,
  collation: Collation,
  whole: Announced,
  found: Trace,
  inherited: List<Int>,
  compared: Comparison,
  row: Size,
) {
  require found == Trace(register, collation, whole) and row < whole.votes.size
  require inherited == found.inherited(register)
  require compared == comparison.compare(whole.votes, register.pick(whole.stations))

  claim inherited[row] + found.own.differences[row] == compared.differences[row]

  difference_by_parts(register, whole, found.breakdown, row)
}

// The harm to rule out: the gaps report flags an announcement, and origins names nobody to
// challenge. `beneath` is any list that has that announcement, its parts, their parts and so on.
pub proof fn no_gap_is_lost(
  register: Register,
  collation: Collation,
  listed: List<Origin>,
  beneath: [Announced],
  whole: Announced,
  compared: Comparison,
) {
  require listed == origins(register, collation) and beneath.has(whole)
  require every each in beneath {
    collation.ranked.has(each)
      and each.votes.size == whole.votes.size
      and every inner in collation.break_down(each).parts { beneath.has(inner) }
  }

  require compared == comparison.compare(whole.votes, register.pick(whole.stations))
  require is_flagged(compared)

  claim any each in beneath { listed.any(origin => origin.id == each.id) }

  flagged_is_not_borne_out(register, whole, compared)
  gap_leads_to_origin(register, collation, listed, beneath, whole, whole.votes.size)
}
