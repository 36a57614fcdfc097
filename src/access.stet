// Who is calling, and which rows they may reach. A statement takes each table from one of these
// functions, which ask for the kind of caller that may reach it.

import error
import json { Json }
import keys
import sql { Row }
import server/auth
import server/db { Tx }
import server/http { SignedIn, Staff }
import server/tables
import server/verbs
import ./rules/verification { Entry }
import ./sheets { Sheet, StoredMove }

// ## Callers

// An account has one role for good. The library knows a role by its position, and its Staff are
// the admins.
pub type Role = observer | clerk | analyst | admin
pub Role is Json
pub Role is Row

// The first migration adds this account.
pub const first_admin_id = 1

// An account, and the token that opened it. The first admin has no stored token.
pub type Login { account_id: Int, token_hash: [u8; 32]? }

fn Login.name(self) -> Text { "{@account_id}" }

data TokenOwner is Row { id: Int, role: Role }

// The admin's token is a setting. Every other is stored, as its hash.
pub fn sign_in(request: http.SignInRequest, admin_token: keys.Key) -> auth.SignIn<Login> {
  proof = auth.verify_key("ADMIN_TOKEN", request.bearer(), admin_token) catch e {
    return auth.key_unavailable(e)
  }

  if proof is not none {
    return auth.by_proof_lookup_with_id(
      proof,
      _ => :found(Login { account_id: first_admin_id, token_hash: none }, Int(Role.admin)),
      login => login.name(),
    )
  }

  auth.by_hash_with_id(request.bearer(), hash => look_up(hash), login => login.name())
}

fn look_up(token_hash: [u8; 32]) -> auth.LookupResult<Login> {
  owner = Accounts.whole().find_by_token<TokenOwner>("token_hash", token_hash) else return :unknown
  :found(Login { account_id: owner.id, token_hash }, Int(owner.role))
}

pub fn role_of(caller: SignedIn<Login>) -> Role { Role.all[caller.role] }

// Returns the caller's account, or fails with 403 if their role isn't one of those allowed. It
// fails with 401 if their token has ended since `sign_in`, which ran before their body arrived.
fn admit_as(edit tx: Tx, caller: SignedIn<Login>, allowed: [Role]) -> Int {
  if not allowed.has(role_of(caller)) { fail error.forbidden() }
  if caller.id.token_hash is some(hash) and not hold_token(edit tx, caller, hash) {
    fail error.new(401, "sign in to do this")
  }

  caller.id.account_id
}

data TokenLock is Row { lock_key: Int }

// Returns the key of the advisory lock on an account's token. `hold_token` and `set_token` only
// wait for each other if they use the same key, in every build that's serving. An advisory lock
// belongs to the whole database, so the schema keeps another installation's accounts apart.
fn token_lock(account_id: Int) -> sql.Rows<TokenLock> {
  "select hashtextextended(current_schema(), {account_id}) as lock_key"
}

// Returns false if the token has ended. Otherwise, if this transaction can write, the token can't
// end until it's over. A read takes no lock, so that a long report can't hold up a revocation.
fn hold_token(edit tx: Tx, caller: SignedIn<Login>, hash: [u8; 32]) -> Bool {
  own = Accounts.writable(caller.owner())
  has_locked = tx.one<Bool>("""
    select case when current_setting('transaction_read_only')::bool then false
      else pg_advisory_xact_lock_shared(lock_key) is not null end
    from {own}, {token_lock(caller.id.account_id)} token_lock where token_hash = {hash}
    """)
    else return false

  // That goes by the account as it was before any wait. Locking its row notices a later change.
  not has_locked
    or tx.one<Int>("select id from {own} where token_hash = {hash} for share") is not none
}

// Changes a token, or fails with 404. It waits for the writes that hold the token, and any that
// come later wait for it. That takes an advisory lock, which is granted in turn, since new sharers
// of a row's lock can keep an update waiting forever.
pub fn set_token(edit tx: Tx, admin: Admin, id: Int, hash: [u8; 32]?) {
  _ = tx.one<Text>("select pg_advisory_xact_lock(lock_key)::text from {token_lock(id)} token_lock")
  tx.must_change("update {accounts(admin)} set token_hash = {hash} where id = {id}")
}

pub check Observer { pub id: Int }

pub Observer is verbs.Caller<Login> {
  checks = ["observer"]
  fn admit(take by: SignedIn<Login>, _: (), edit tx: Tx) -> Observer {
    Observer { id: admit_as(edit tx, by, [:observer]) }
  }
}

pub check Clerk { pub id: Int }

pub Clerk is verbs.Caller<Login> {
  checks = ["clerk"]
  fn admit(take by: SignedIn<Login>, _: (), edit tx: Tx) -> Clerk {
    Clerk { id: admit_as(edit tx, by, [:clerk]) }
  }
}

// An admin may do an analyst's work too.
pub check Analyst { pub id: Int }

pub Analyst is verbs.Caller<Login> {
  checks = ["analyst"]
  fn admit(take by: SignedIn<Login>, _: (), edit tx: Tx) -> Analyst {
    Analyst { id: admit_as(edit tx, by, [:analyst, :admin]) }
  }
}

pub check Admin { pub id: Int, staff: Staff<Login> }

pub Admin is verbs.Caller<Login> {
  checks = ["admin"]
  fn admit(take by: Staff<Login>, _: (), edit tx: Tx) -> Admin {
    Admin { id: admit_as(edit tx, http.caller_of_staff(by), [:admin]), staff: by }
  }
}

// ## Tables

pub type Accounts {}

Accounts is tables.OfMember {
  name = "account"
  member_column = "id"
}

pub fn accounts(admin: Admin) -> sql.Writable<Accounts, sql.Everyone> {
  Accounts.whole().for_staff(admin.staff)
}

pub type Contests {}

Contests is tables.Shared {
  name = "contest"
  fixed = ["candidates"]
}

pub fn contests() -> sql.Rows<Contests> { Contests.rows().read_only() }

pub fn contests_to_manage(_: Admin) -> sql.Writable<Contests, sql.Everyone> { Contests.rows() }

pub type Stations {}

Stations is tables.Shared {
  name = "station"
  fixed = ["contest_id", "code"]
}

pub fn stations() -> sql.Rows<Stations> { Stations.rows().read_only() }

pub fn stations_to_manage(_: Admin) -> sql.Writable<Stations, sql.Everyone> { Stations.rows() }

pub type Sheets {}

Sheets is tables.Shared {
  name = "sheet"
  fixed = ["contest_id", "observer_id", "submitted_at", "media_type", "picture"]
}

// An observer sees only the sheets that they submitted. A clerk sees none that's set aside, since
// its reason may quote what the other clerks entered.
pub fn visible_sheets(caller: SignedIn<Login>) -> sql.Rows<Sheets> {
  match role_of(caller) {
    :observer => Sheets.rows().where("observer_id = {caller.id.account_id}").read_only()
    :clerk => Sheets.rows().where("status <> 'set_aside'").read_only()
    :analyst | :admin => Sheets.rows().read_only()
  }
}

pub fn own_sheets(observer: Observer) -> sql.Writable<Sheets, sql.Everyone> {
  Sheets.rows().restrict_to("observer_id = {observer.id}")
}

pub fn sheets_to_review(_: Analyst) -> sql.Writable<Sheets, sql.Everyone> { Sheets.rows() }

pub fn sheets_to_enter(_: Clerk) -> sql.Writable<Sheets, sql.Everyone> { Sheets.rows() }

pub type Moves {}
Moves is tables.Shared { name = "sheet_move" }

// Returns the moves of sheets that have already been loaded for a caller with this role. A clerk
// gets no reasons, since one may quote what the other clerks entered.
pub fn moves_of(sheets: [Sheet], viewer: Role) -> sql.Rows<StoredMove> {
  ids = sheets.map(sheet => sheet.id)
  """
    select id, sheet_id, from_station as "from", to_station as "to", analyst_id,
      case when {viewer != :clerk} then reason end as reason
    from {Moves.rows()} where sheet_id = any({ids})
    """
}

pub fn moves_to_record(analyst: Analyst) -> sql.Writable<Moves, sql.Everyone> {
  Moves.rows().restrict_to("analyst_id = {analyst.id}")
}

pub type Quotas {}
Quotas is tables.Shared { name = "quota" }

pub fn own_quotas(observer: Observer) -> sql.Writable<Quotas, sql.Everyone> {
  Quotas.rows().restrict_to("observer_id = {observer.id}")
}

pub fn quotas_to_adjust(_: Analyst) -> sql.Writable<Quotas, sql.Everyone> { Quotas.rows() }

pub type Entries {}
Entries is tables.Shared { name = "entry" }

pub fn own_entries(clerk: Clerk) -> sql.Rows<Entries> {
  Entries.rows().where("clerk_id = {clerk.id}").read_only()
}

// This is the only way to save an entry. It takes the code that the clerk read on the paper, since
// a photo that's filed under another station would count there too.
pub fn entries_to_add(
  clerk: Clerk,
  sheet: Sheet,
  on_paper: Str,
) -> sql.Writable<Entries, sql.Everyone> {
  claim succeeds == (on_paper == sheet.station)

  if on_paper != sheet.station {
    fail error.conflict(
      "this sheet was filed under another station, so check the code or tell an analyst",
      code: "wrong_station",
    )
  }

  Entries.rows().restrict_to("clerk_id = {clerk.id} and sheet_id = {sheet.id}")
}

// A clerk's request can ask whether two clerks who named a sheet's station agree on it, but can't
// read what they entered.
pub fn is_sheet_agreed(edit tx: Tx, _: Clerk, sheet: Sheet) -> Bool {
  verification.closes_sheet(
    tx.all<Entry>(
      "select * from {Entries.rows()} where sheet_id = {sheet.id} and station = {sheet.station}"
    )
  )
}

pub fn all_entries(_: Analyst) -> sql.Rows<Entries> { Entries.rows().read_only() }

pub type Announcements {}
Announcements is tables.Shared { name = "announcement" }

pub fn announcements(_: Analyst) -> sql.Writable<Announcements, sql.Everyone> {
  Announcements.rows()
}
