// Runs generated work on the real server and on a plain model, which is written from SPEC.md and
// NOTES.md and shares no code with it. This checks what the proofs take on trust: which rows the
// statements save and load, and what the handlers pass to the rules.
import json
import keys
import server/scenarios
import ./scenes { Team, admin, named, test_keys, with_server }

with scenarios
with Keys, keys.KeyChecks = test_keys()

// Both contests have the same codes, so a statement that forgot the contest would mix them up.
type ContestId = Int where 1 <= it <= 2
type Code = a | b | c
type ClerkNumber = Int where 0 <= it < 3

// The first three fit any station, and the last needs 600 voters.
table Reading   | votes: [Int; 3] | rejected: Int {
  plain         | [60, 30, 4]     | 2
  more_rejected | [60, 30, 4]     | 3
  swapped       | [30, 60, 4]     | 2
  large         | [8, 90, 500]    | 2
}

// The code that a clerk reads on a paper. The last two aren't in the register.
table Paper | code: Str {
  a         | "A"
  b         | "B"
  c         | "C"
  longer    | "A1"
  unlisted  | "D9"
}

// A sheet or an announcement is picked by counting back from the latest.
type Pick = Int where 0 <= it <= 3

type Action =
  | submit(ContestId, Code)
  | enter(Pick, ClerkNumber, Reading)  // The paper has the code that it was filed under.
  | enter_paper(Pick, ClerkNumber, Reading, Paper)
  | agree(ContestId, Code, Reading)
  | set_aside(Pick)
  | move(Pick, Paper)
  | amend(ContestId, Code, Reading)  // It gets just enough voters for that reading.
  | announce(ContestId, Code, Code, Reading)
  | announce_all(ContestId, Reading, Reading)  // Its figures are those two together.
  | withdraw(Pick)

type Actions = List<Action> where it.size <= 14

data Sheet {
  contest: Int,
  code: Code,
  typed: Map<Int, (Code, Reading)> = Map(),  // Each clerk named a station too.
  is_set_aside: Bool = false,
  moves: List<(Code, Code)> = [],
}

data Announced { contest: Int, batch: List<Code>, votes: [Int; 3], is_withdrawn: Bool = false }

data Model {
  voters: [[Int; 3]; 2] = [[1_000, 800, 100]; 2],
  sheets: List<Sheet> = [],
  announced: List<Announced> = [],
}

fn Code.written(self) -> Text { @name.upper_ascii() }

fn Reading.ballots(self) -> Int { @votes.sum() + @rejected }

fn Sheet.agreed(self) -> Reading? {
  Reading.all.first_where(reading => @typed.count((_, typed) => typed == (@code, reading)) >= 2)
}

fn Model.sheets_at(self, contest: Int, code: Code) -> List<Sheet> {
  @sheets.filter(
    sheet => sheet.contest == contest and sheet.code == code and not sheet.is_set_aside
  )
}

fn Model.agreed_at(self, contest: Int, code: Code) -> List<Reading> {
  @sheets_at(contest, code).filter_map(sheet => sheet.agreed())
}

// Returns why a station is unverified, given that it is.
fn Model.reason(self, contest: Int, code: Code) -> Text {
  sheets = @sheets_at(contest, code)
  is_disputed = sheets.any(sheet => sheet.typed.count((_, typed) => typed.0 == code) >= 2)
  match Set.of(@agreed_at(contest, code)).size {
    0 if sheets.is_empty() => "no_sheet"
    0 => if is_disputed { "clerks_disagree" } else { "awaiting_entries" }
    1 => "more_ballots_than_voters"
    else => "sheets_conflict"
  }
}

fn Model.counted(self, contest: Int, code: Code) -> Reading? {
  [reading] = Set.of(@agreed_at(contest, code)).keys() else return none
  if reading.ballots() <= @voters[contest - 1][Int(code)] { reading } else { none }
}

fn Model.totals(self, contest: Int, batch: [Code]) -> [Int; 3] {
  var totals = [0; 3]
  for reading in batch.filter_map(code => @counted(contest, code)) {
    for row in 0..3 { totals[row] += reading.votes[row] }
  }

  totals
}

fn Model.missing_voters(self, contest: Int, batch: [Code]) -> Int {
  batch.filter(code => @counted(contest, code) is none).sum(code => @voters[contest - 1][Int(code)])
}

// Returns the ballots at stake at each of the batch's unverified stations, in the order of codes.
fn Model.stakes(self, contest: Int, batch: [Code]) -> List<Int> {
  Code.all.filter(code => batch.has(code) and @counted(contest, code) is none).map(code => {
    var most = @voters[contest - 1][Int(code)]
    for reading in @agreed_at(contest, code) { most = max(most, reading.ballots()) }
    most
  })
}

// Returns how far a candidate's votes lie outside the sum of the unverified stations' ranges.
fn Model.outside(self, contest: Int, batch: [Code], row: Int, votes: Int) -> Int {
  var low = 0, high = 0
  for code in batch.filter(code => @counted(contest, code) is none) {
    figures = @agreed_at(contest, code).map(reading => reading.votes[row])
    low += figures.min() else 0
    high += figures.max() else @voters[contest - 1][Int(code)]
  }

  if votes < low { low - votes } else if votes > high { votes - high } else { 0 }
}

fn Model.enter(edit self, team: Team, id: Int, clerk: Int, reading: Reading, on_paper: Str) {
  edit sheet = @sheets[id - 1]
  reply = scenes.enter(team.clerks[clerk], id, reading.votes, reading.rejected, on_paper)
  if sheet.is_set_aside or sheet.agreed() is not none {
    expect reply.status() == 409 and reply.text_at("code") == "sheet_closed"
  } else if sheet.typed.has(clerk) {
    expect reply.status() == 409 and reply.text_at("code") == "already_entered"
  } else if on_paper != sheet.code.written() {
    expect reply.status() == 409 and reply.text_at("code") == "wrong_station"
  } else {
    sheet.typed[clerk] = (sheet.code, reading)
    expect reply.text_at("sheet_status") == if sheet.agreed() is none { "open" } else { "agreed" }
  }

  expect team.analyst.get("/sheets/{id}/entries").int_at("entries.size") == sheet.typed.size
}

// No run is long enough to fill a quota.
fn Model.move(edit self, team: Team, id: Int, on_paper: Str) {
  edit sheet = @sheets[id - 1]
  reply = scenes.move(team.analyst, id, on_paper)
  if sheet.is_set_aside or sheet.agreed() is not none {
    expect reply.status() == 409 and reply.text_at("code") == "sheet_closed"
  } else if on_paper == sheet.code.written() {
    expect reply.status() == 409 and reply.text_at("code") == "same_station"
  } else if Code.all.first_where(code => code.written() == on_paper) is some(to) {
    expect reply.status() == 204
    sheet.moves.push((sheet.code, to))
    sheet.code = to
  } else {
    expect reply.status() == 400 and reply.text_at("field") == "station"
  }
}

fn Model.announce(edit self, team: Team, contest: Int, batch: [Code], votes: [Int; 3]) {
  @announced.push(Announced { contest, batch, votes })
  codes = batch.map(code => code.written())
  expect team.announce(codes.map(code => code[..]), votes, contest) == @announced.size
}

fn Model.act(edit self, team: Team, action: Action) {
  match action {
    :submit(contest, code) => {
      @sheets.push(Sheet { contest, code })
      reply = scenes.submit(team.observer, code.written(), "{@sheets.size}", contest)
      expect reply.int_at("id") == @sheets.size
    }
    :enter(pick, clerk, reading) => if pick < @sheets.size {
      id = @sheets.size - pick
      @enter(team, id, clerk, reading, @sheets[id - 1].code.written())
    }
    :enter_paper(pick, clerk, reading, paper) => if pick < @sheets.size {
      @enter(team, @sheets.size - pick, clerk, reading, paper.code)
    }
    :agree(contest, code, reading) => {
      @act(team, :submit(contest, code))
      @act(team, :enter(0, 0, reading))
      @act(team, :enter(0, 1, reading))
    }
    :set_aside(pick) => if pick < @sheets.size {
      id = @sheets.size - pick
      was_set_aside = replace(edit @sheets[id - 1].is_set_aside, true)
      expect scenes.set_aside(team.analyst, id).status() == if was_set_aside { 409 } else { 204 }
    }
    :move(pick, paper) => if pick < @sheets.size { @move(team, @sheets.size - pick, paper.code) }
    :amend(contest, code, reading) => {
      @voters[contest - 1][Int(code)] = reading.ballots()
      body =
        json.object().put("name", "Clinic").put("registered_voters", reading.ballots()).finish()
      expect admin().put("/contests/{contest}/stations/{code.written()}", body).status() == 204
    }
    :announce(contest, first, second, reading) => {
      @announce(team, contest, Set.of([first, second]).keys(), reading.votes)
    }
    :announce_all(contest, first, second) => {
      var votes = first.votes
      for row in 0..3 { votes[row] += second.votes[row] }
      @announce(team, contest, Code.all, votes)
    }
    :withdraw(pick) => if pick < @announced.size {
      id = @announced.size - pick
      was_withdrawn = replace(edit @announced[id - 1].is_withdrawn, true)
      expect team.withdraw(id).status() == if was_withdrawn { 409 } else { 204 }
    }
  }
}

// Each sheet is listed once, in its own contest, with its station and its own moves.
fn Model.check_sheets(self, contest: Int) {
  sheets = @sheets.filter(sheet => sheet.contest == contest)
  listed = admin().get("/contests/{contest}/sheets")
  expect listed.int_at("items.size") == sheets.size
  for at, sheet in sheets {
    expect listed.text_at("items.{at}.station") == sheet.code.written()
    if sheet.moves.is_empty() {
      expect not listed.json_at("items.{at}").contains("moves")
      continue
    }

    expect listed.int_at("items.{at}.moves.size") == sheet.moves.size
    for number, (from, to) in sheet.moves {
      expect listed.text_at("items.{at}.moves.{number}.from") == from.written()
      expect listed.text_at("items.{at}.moves.{number}.to") == to.written()
    }
  }
}

fn Model.check_report(self, contest: Int) {
  totals = @totals(contest, Code.all)
  missing = @missing_voters(contest, Code.all)
  stakes = @stakes(contest, Code.all)
  ranked = totals.sorted()
  margin = ranked[2] - ranked[1]

  report = admin().get("/contests/{contest}/report")
  expect report.json_at("verified_votes") == named(totals)
  expect report.int_at("verified_stations")
    == Code.all.count(code => @counted(contest, code) is not none)
  expect report.int_at("unverified_voters") == missing
  expect report.int_at("lead.margin") == margin
  expect report.json_at("lead.is_safe") == "{margin > stakes.sum()}"
  expect report.int_at("ballots_at_stake") == stakes.sum()

  unverified = admin().get("/contests/{contest}/unverified")
  expect stakes_in(unverified, "stations") == stakes
  for at, code in Code.all.filter(code => @counted(contest, code) is none) {
    expect unverified.text_at("stations.{at}.reason") == @reason(contest, code)
  }
}

// Each announcement is compared with its own stations, and the gaps report lists it as that says.
fn Model.check_announcements(self, contest: Int) {
  var verdicts = List<(Text, Int)>()
  for at, announced in @announced {
    if announced.contest != contest { continue }
    totals = @totals(contest, announced.batch)
    missing = @missing_voters(contest, announced.batch)
    found = admin().get("/announcements/{at + 1}/comparison")
    for row in 0..3 {
      difference = announced.votes[row] - totals[row]
      expect found.int_at("rows.{row}.difference") == difference
      if missing == 0 { continue }
      is_gap = difference > missing or @outside(contest, announced.batch, row, difference) > 0
      expect found.json_at("rows.{row}.is_gap") == "{is_gap}"
      if is_gap { expect found.text_at("verdict") == "unexplained" }
    }

    expect found.int_at("unverified_voters") == missing
    expect stakes_in(found, "unverified") == @stakes(contest, announced.batch)
    expect (found.text_at("verdict") == "matches") == (missing == 0 and announced.votes == totals)
    if not announced.is_withdrawn { verdicts.push((found.text_at("verdict"), at + 1)) }
  }

  gaps = admin().get("/contests/{contest}/gaps")
  expect gaps.int_at("matching_count") == ids_with(verdicts, "matches").size
  expect gaps.json_at("incomplete_ids") == json.encode(ids_with(verdicts, "incomplete"))
  expect ids_in(gaps, "unexplained") == ids_with(verdicts, "unexplained")
  expect ids_in(gaps, "possible_copying_errors") == ids_with(verdicts, "possible_copying_error")
}

// Returns the ids of its parts, and its direct stations.
fn Model.break_down(self, whole: Announced) -> (List<Int>, List<Code>) {
  var ids = List<Int>(), direct = whole.batch
  for size in reverse 1..whole.batch.size {
    for at, other in reverse @announced {
      if other.contest != whole.contest or other.is_withdrawn { continue }
      if other.batch.size == size and other.batch.all(code => direct.has(code)) {
        ids.push(at + 1)
        direct.retain(code => not other.batch.has(code))
      }
    }
  }

  (ids.sorted(), direct)
}

// Returns the votes in question.
fn Model.check_trace(self, id: Int) -> Int {
  whole = @announced[id - 1]
  (parts, direct) = @break_down(whole)
  found = admin().get("/announcements/{id}/trace")
  expect found.json_at("parts") == json.encode(parts)
  expect found.int_at("direct_stations") == direct.size

  var lost = 0, gained = 0, outside = 0
  for row in 0..3 {
    in_parts = parts.sum(each => @announced[each - 1].votes[row])
    introduced = whole.votes[row] - in_parts - @totals(whole.contest, direct)[row]
    difference = whole.votes[row] - @totals(whole.contest, whole.batch)[row]
    expect found.int_at("rows.{row}.introduced") == introduced
    expect found.int_at("rows.{row}.inherited") + introduced == difference
    if introduced < 0 { lost -= introduced } else { gained += introduced }
    outside += @outside(whole.contest, direct, row, introduced)
  }

  is_complete = direct.all(code => @counted(whole.contest, code) is not none)
  expect found.contains("excess_votes") == not is_complete
  expect (found.text_at("verdict") == "adds_up") == (is_complete and lost + gained == 0)

  in_question = max(lost + max(gained - @missing_voters(whole.contest, direct), 0), outside)
  expect found.int_at("votes_in_question") == in_question
  in_question
}

fn Model.check_origins(self, contest: Int) {
  var origins = List<(Int, Int)>()
  for at, announced in @announced {
    if announced.contest != contest { continue }
    in_question = @check_trace(at + 1)
    if in_question > 0 and not announced.is_withdrawn { origins.push((-in_question, at + 1)) }
  }

  expect ids_in(admin().get("/contests/{contest}/origins"), "origins")
    == origins.sorted().map(((_, id)) => id)
}

fn ids_with(verdicts: [(Text, Int)], wanted: Str) -> List<Int> {
  verdicts.filter(((verdict, _)) => verdict == wanted).map(((_, id)) => id)
}

fn ids_in(gaps: scenarios.Reply, list: Str) -> List<Int> {
  List.filled_by(gaps.int_at("{list}.size"), at => gaps.int_at("{list}.{at}.announcement_id"))
}

fn stakes_in(reply: scenarios.Reply, list: Str) -> List<Int> {
  List.filled_by(reply.int_at("{list}.size"), at => reply.int_at("{list}.{at}.ballots_at_stake"))
}

fn compare_with_model(actions: [Action]) {
  with_server(() => {
    team = scenes.set_up()
    _ = scenes.add_contest("President")
    var model = Model {}
    for action in actions {
      model.act(team, action)
      for contest in 1..=2 {
        model.check_sheets(contest)
        model.check_report(contest)
        model.check_announcements(contest)
        model.check_origins(contest)
      }
    }
  })
}

test "the server agrees with a plain model" (actions: Actions) {
  set_time_limit(5m)
  compare_with_model(actions)
}

// A short random run seldom gets this far.
test "the server agrees with the model through a whole count, and its undoing" {
  compare_with_model([
    :announce(1, :a, :a, :plain),
    :announce(1, :b, :b, :swapped),
    :announce(1, :c, :a, :large),
    :announce(2, :a, :a, :plain),
    :agree(1, :a, :plain),
    :agree(1, :a, :plain),
    :agree(2, :a, :swapped),
    :agree(1, :b, :plain),
    :agree(1, :c, :large),
    :amend(1, :c, :large),
    :agree(1, :b, :more_rejected),
    :set_aside(0),
    :withdraw(1),
    :set_aside(1),
  ])
}

test "the server agrees with the model as three levels are announced, verified and withdrawn" {
  set_time_limit(5m)
  compare_with_model([
    :announce_all(1, :plain, :large),
    :announce(2, :b, :c, :plain),
    :announce(1, :a, :a, :plain),
    :announce(1, :c, :c, :plain),
    :announce(1, :b, :a, :large),
    :announce(1, :b, :c, :swapped),
    :agree(1, :a, :swapped),
    :agree(1, :b, :plain),
    :withdraw(0),
    :agree(1, :c, :large),
    :withdraw(2),
    :withdraw(1),
    :set_aside(1),
  ])
}

// A and B put Yaw ahead by 384, which is more than C's voters and less than its large sheet.
test "the server agrees with the model whichever two sheets the last station has" {
  set_time_limit(5m)
  (first, second) = (each(Reading.plain, Reading.large), each(Reading.swapped, Reading.large))
  compare_with_model([
    :announce(1, :c, :a, :large),
    :agree(1, :a, :large),
    :agree(1, :b, :plain),
    :agree(1, :c, first),
    :agree(1, :c, second),
    :agree(2, :c, :large),
    :set_aside(1),
    :set_aside(2),
  ])
}

test "the server agrees with the model whichever code is read, at each point in a sheet's life" {
  set_time_limit(5m)
  paper = each(Paper.all)
  compare_with_model([
    :submit(1, :a),
    :enter_paper(0, 0, :plain, paper),
    :enter(0, 0, :plain),
    :enter_paper(0, 0, :plain, paper),
    :enter_paper(0, 1, :swapped, paper),
    :enter_paper(0, 2, :plain, paper),
    :enter(0, 2, :plain),
    :enter_paper(0, 1, :plain, paper),
    :set_aside(0),
    :enter_paper(0, 1, :plain, paper),
  ])
}

test "the server agrees with the model wherever a sheet is moved, at each point in its life" {
  set_time_limit(5m)
  paper = each(Paper.all)
  compare_with_model([
    :announce(1, :a, :b, :plain),
    :agree(1, :b, :swapped),
    :submit(2, :a),
    :submit(1, :a),
    :move(0, paper),
    :move(1, :c),
    :enter(0, 0, :plain),
    :move(0, :c),
    :enter(0, 1, :swapped),
    :move(0, paper),
    :enter(0, 2, :plain),
    :move(0, :a),
    :set_aside(0),
    :move(0, paper),
  ])
}

// Three clerks enter one sheet, which is filed under A or B for each of them, and then once more.
test "the server agrees with the model whichever stations a sheet's clerks named" {
  set_time_limit(5m)
  var actions: List<Action> = [:submit(1, :a), :enter(0, 0, :plain)]
  for clerk in 1..3 {
    actions.push(:move(0, each(Paper.a, Paper.b)))
    actions.push(:enter(0, clerk, each(Reading.plain, Reading.swapped)))
  }

  actions.push(:move(0, each(Paper.a, Paper.b)))
  compare_with_model(actions)
}
