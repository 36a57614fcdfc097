// Who is calling, and which rows they may reach. A statement takes each table from one of these
// functions, which ask for the kind of caller that may reach it.

import json { Json }
import keys
import sql { Row }
import server/auth
import server/http { SignedIn, Staff }
import server/tables

// ## Callers

// An account has one role for good. The library knows a role by its position, and its Staff are
// the admins.
pub type Role = observer | clerk | analyst | admin
pub Role is Json
pub Role is Row

// The first migration adds this account.
const admin_id: Str = "1"

data TokenOwner is Row { id: Int, role: Role }

// The admin's token is a setting. Every other is stored, as its hash.
pub fn sign_in(request: http.SignInRequest, admin_token: keys.Key) -> auth.SignIn<Text> {
  proof = auth.verify_key("ADMIN_TOKEN", request.bearer(), admin_token) catch e {
    return auth.key_unavailable(e)
  }

  if proof is not none {
    return auth.by_proof_lookup(proof, _ => :found(copy admin_id, Int(Role.admin)))
  }

  auth.by_hash(request.bearer(), hash => {
    owner = Accounts.whole().find_by_token<TokenOwner>("token_hash", hash) else return :unknown
    :found("{owner.id}", Int(owner.role))
  })
}

// ## Tables

pub type Accounts {}

Accounts is tables.OfMember {
  name = "account"
  member_column = "id"
}

pub fn accounts(admin: Staff<Text>) -> sql.Writable<Accounts, sql.Everyone> {
  Accounts.whole().for_staff(admin)
}

pub type Contests {}

Contests is tables.Shared {
  name = "contest"
  fixed = ["candidates"]
}

pub fn contests() -> sql.Rows<Contests> { Contests.rows().read_only() }

pub fn contests_to_manage(_: Staff<Text>) -> sql.Writable<Contests, sql.Everyone> {
  Contests.rows()
}

pub type Stations {}

Stations is tables.Shared {
  name = "station"
  fixed = ["contest_id", "code"]
}

pub fn stations() -> sql.Rows<Stations> { Stations.rows().read_only() }

pub fn stations_to_manage(_: Staff<Text>) -> sql.Writable<Stations, sql.Everyone> {
  Stations.rows()
}
