// Who is calling, and which tables they may change. A statement takes each table from one of these
// functions, so a handler can't forget to check the caller's role.

import error
import json { Json }
import keys
import sql { Row }
import server/auth
import server/http { SignedIn, Staff }
import server/tables
import server/verbs

// ## Callers

// The library knows a role by its number, and lets only the last one manage accounts.
pub type Role = adviser | tester | family | owner
pub Role is Json
pub Role is Row

// The first migration adds this account, which is an owner.
const admin_id: Str = "1"

data TokenOwner is Row { id: Int, role: Role }

// The admin's token is a setting. Every other is stored, as its hash.
pub fn sign_in(request: http.SignInRequest, admin_token: keys.Key) -> auth.SignIn<Text> {
  proof = auth.verify_key("ADMIN_TOKEN", request.bearer(), admin_token) catch e {
    return auth.key_unavailable(e)
  }

  if proof is not none {
    return auth.by_proof_lookup(proof, _ => :found(copy admin_id, Int(Role.owner)))
  }

  auth.by_hash(request.bearer(), hash => {
    owner = Accounts.whole().find_by_token<TokenOwner>("token_hash", hash) else return :unknown
    :found("{owner.id}", Int(owner.role))
  })
}

// A member of the family, which an owner is too.
pub check Family {}

pub Family is verbs.Caller<Text> {
  checks = ["family"]
  fn admit(take by: SignedIn<Text>, _given: (), edit _tx: verbs.NoDatabase) -> Family {
    claim succeeds == (by.role == Int(Role.family) or by.role == Int(Role.owner))

    if by.role != Int(Role.family) and by.role != Int(Role.owner) {
      fail error.forbidden("only the family may do that")
    }

    Family {}
  }
}

// A tester's results are independent, so not even an owner counts as one.
pub check Tester {}

pub Tester is verbs.Caller<Text> {
  checks = ["tester"]
  fn admit(take by: SignedIn<Text>, _given: (), edit _tx: verbs.NoDatabase) -> Tester {
    claim succeeds == (by.role == Int(Role.tester))

    if by.role != Int(Role.tester) { fail error.forbidden("only a tester may do that") }
    Tester {}
  }
}

// ## Tables
// Anyone who's signed in may read the herd's records. To change them takes a caller's method.

pub type Accounts {}

Accounts is tables.OfMember {
  name = "account"
  member_column = "id"
}

pub fn accounts(owner: Staff<Text>) -> sql.Writable<Accounts, sql.Everyone> {
  Accounts.whole().for_staff(owner)
}

pub type Cows {}
Cows is tables.Shared { name = "cow" }

pub fn cows() -> sql.Rows<Cows> { Cows.rows().read_only() }
pub fn Family.cows(self) -> sql.Writable<Cows, sql.Everyone> { Cows.rows() }

pub type Lactations {}

Lactations is tables.Shared {
  name = "lactation"
  fixed = ["cow_id"]
}

pub fn lactations() -> sql.Rows<Lactations> { Lactations.rows().read_only() }
pub fn Family.lactations(self) -> sql.Writable<Lactations, sql.Everyone> { Lactations.rows() }

pub type Weighings {}
Weighings is tables.Shared { name = "weighing" }

pub fn weighings() -> sql.Rows<Weighings> { Weighings.rows().read_only() }
pub fn Family.weighings(self) -> sql.Writable<Weighings, sql.Everyone> { Weighings.rows() }

pub type FatResults {}
FatResults is tables.Shared { name = "fat_result" }

pub fn fat_results() -> sql.Rows<FatResults> { FatResults.rows().read_only() }
pub fn Tester.fat_results(self) -> sql.Writable<FatResults, sql.Everyone> { FatResults.rows() }
