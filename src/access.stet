// Who is calling, and which rows they may reach. A statement takes each table from one of these
// functions, which ask for the kind of caller that may reach it.

import error
import json { Json }
import keys
import sql { Row }
import server/auth
import server/db { Tx }
import server/http { SignedIn, Staff }
import server/tables
import server/verbs { NoDatabase }
import ./rules/verification { Entry }

// ## Callers

// An account has one role for good. The library knows a role by its position, and its Staff are
// the admins.
pub type Role = observer | clerk | analyst | admin
pub Role is Json
pub Role is Row

// The first migration adds this account.
pub const first_admin_id = 1

data TokenOwner is Row { id: Int, role: Role }

// The admin's token is a setting. Every other is stored, as its hash.
pub fn sign_in(request: http.SignInRequest, admin_token: keys.Key) -> auth.SignIn<Text> {
  proof = auth.verify_key("ADMIN_TOKEN", request.bearer(), admin_token) catch e {
    return auth.key_unavailable(e)
  }

  if proof is not none {
    return auth.by_proof_lookup(proof, _ => :found("{first_admin_id}", Int(Role.admin)))
  }

  auth.by_hash(request.bearer(), hash => {
    owner = Accounts.whole().find_by_token<TokenOwner>("token_hash", hash) else return :unknown
    :found("{owner.id}", Int(owner.role))
  })
}

fn account_id(caller: SignedIn<Text>) -> Int {
  caller.id.to_int() else panic("sign_in only gives numbers as ids")
}

fn role_of(caller: SignedIn<Text>) -> Role { Role.all[caller.role] }

// Returns the caller's account, or fails with 403 if their role isn't one of those allowed.
fn admit_as(caller: SignedIn<Text>, allowed: [Role]) -> Int {
  if not allowed.has(role_of(caller)) { fail error.forbidden() }
  account_id(caller)
}

pub check Observer { pub id: Int }

pub Observer is verbs.Caller<Text> {
  checks = ["observer"]
  fn admit(take by: SignedIn<Text>, _: (), edit _tx: NoDatabase) -> Observer {
    Observer { id: admit_as(by, [:observer]) }
  }
}

pub check Clerk { pub id: Int }

pub Clerk is verbs.Caller<Text> {
  checks = ["clerk"]
  fn admit(take by: SignedIn<Text>, _: (), edit _tx: NoDatabase) -> Clerk {
    Clerk { id: admit_as(by, [:clerk]) }
  }
}

// An admin may do an analyst's work too.
pub check Analyst { pub id: Int }

pub Analyst is verbs.Caller<Text> {
  checks = ["analyst"]
  fn admit(take by: SignedIn<Text>, _: (), edit _tx: NoDatabase) -> Analyst {
    Analyst { id: admit_as(by, [:analyst, :admin]) }
  }
}

// ## Tables

pub type Accounts {}

Accounts is tables.OfMember {
  name = "account"
  member_column = "id"
}

pub fn accounts(admin: Staff<Text>) -> sql.Writable<Accounts, sql.Everyone> {
  Accounts.whole().for_staff(admin)
}

pub type Contests {}

Contests is tables.Shared {
  name = "contest"
  fixed = ["candidates"]
}

pub fn contests() -> sql.Rows<Contests> { Contests.rows().read_only() }

pub fn contests_to_manage(_: Staff<Text>) -> sql.Writable<Contests, sql.Everyone> {
  Contests.rows()
}

pub type Stations {}

Stations is tables.Shared {
  name = "station"
  fixed = ["contest_id", "code"]
}

pub fn stations() -> sql.Rows<Stations> { Stations.rows().read_only() }

pub fn stations_to_manage(_: Staff<Text>) -> sql.Writable<Stations, sql.Everyone> {
  Stations.rows()
}

pub type Sheets {}

Sheets is tables.Shared {
  name = "sheet"
  fixed = ["contest_id", "station", "observer_id", "submitted_at", "media_type", "picture"]
}

// An observer sees only the sheets that they submitted. A clerk sees none that's set aside, since
// its reason may quote what the other clerks entered.
pub fn visible_sheets(caller: SignedIn<Text>) -> sql.Rows<Sheets> {
  match role_of(caller) {
    :observer => Sheets.rows().where("observer_id = {account_id(caller)}").read_only()
    :clerk => Sheets.rows().where("status <> 'set_aside'").read_only()
    :analyst | :admin => Sheets.rows().read_only()
  }
}

pub fn own_sheets(observer: Observer) -> sql.Writable<Sheets, sql.Everyone> {
  Sheets.rows().restrict_to("observer_id = {observer.id}")
}

pub fn sheets_to_review(_: Analyst) -> sql.Writable<Sheets, sql.Everyone> { Sheets.rows() }

pub fn sheets_to_enter(_: Clerk) -> sql.Writable<Sheets, sql.Everyone> { Sheets.rows() }

pub type Entries {}
Entries is tables.Shared { name = "entry" }

pub fn own_entries(clerk: Clerk) -> sql.Writable<Entries, sql.Everyone> {
  Entries.rows().restrict_to("clerk_id = {clerk.id}")
}

// A clerk's request can ask whether two clerks agree on a sheet, but can't read what they entered.
pub fn is_sheet_agreed(edit tx: Tx, _: Clerk, sheet_id: Int) -> Bool {
  verification.closes_sheet(
    tx.all<Entry>("select * from {Entries.rows()} where sheet_id = {sheet_id}")
  )
}

pub fn all_entries(_: Analyst) -> sql.Rows<Entries> { Entries.rows().read_only() }

pub type Announcements {}
Announcements is tables.Shared { name = "announcement" }

pub fn announcements(_: Analyst) -> sql.Writable<Announcements, sql.Everyone> {
  Announcements.rows()
}
