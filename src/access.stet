// Who is calling, and which tables they may change. A statement takes each table from one of these
// functions, so a handler can't forget to check the caller's role.

import error
import json { Json }
import keys
import sql { Row }
import server/auth
import server/db { Tx }
import server/http { SignedIn, Staff }
import server/tables
import server/verbs

// ## Callers

// The library knows a role by its number, and lets only the last one manage accounts.
pub type Role = adviser | tester | family | owner
pub Role is Json
pub Role is Row

// The first migration adds this account, which is an owner.
const admin_id = 1

// Who signed in, and by which token. The admin's is a setting, and every other is stored as a hash.
pub type Bearer { account_id: Int, token_hash: [u8; 32]? }

data TokenOwner is Row { id: Int, role: Role }

pub fn sign_in(request: http.SignInRequest, admin_token: keys.Key) -> auth.SignIn<Bearer> {
  proof = auth.verify_key("ADMIN_TOKEN", request.bearer(), admin_token) catch e {
    return auth.key_unavailable(e)
  }

  if proof is not none {
    admin = Bearer { account_id: admin_id, token_hash: none }
    return auth.by_proof_lookup_with_id(proof, _ => :found(admin, Int(Role.owner)), id_of)
  }

  auth.by_hash_with_id(request.bearer(), hash => {
    owner = Accounts.whole().find_by_token<TokenOwner>("token_hash", hash) else return :unknown
    :found(Bearer { account_id: owner.id, token_hash: hash }, Int(owner.role))
  }, id_of)
}

fn id_of(bearer: Bearer) -> Text { "{bearer.account_id}" }

// A token can be revoked after its request has signed in. So each caller who may write looks it up
// again, in the write's own transaction.
fn confirm_token(edit tx: Tx, by: SignedIn<Bearer>) {
  hash = by.id.token_hash else return
  account = Accounts.readable(by.owner())
  if tx.one<Int>("select id from {account} where token_hash = {hash}") is none {
    fail error.new(401, code: "token_revoked")
  }
}

// Someone who may manage accounts.
pub check Owner { staff: Staff<Bearer> }

pub Owner is verbs.Caller<Bearer> {
  checks = ["owner"]
  fn admit(take by: Staff<Bearer>, _given: (), edit tx: Tx) -> Owner {
    claim if succeeds { confirm_token returned _ }

    confirm_token(edit tx, http.caller_of_staff(by))
    Owner { staff: by }
  }
}

// A member of the family, which an owner is too.
pub check Family {}

pub Family is verbs.Caller<Bearer> {
  checks = ["family"]
  fn admit(take by: SignedIn<Bearer>, _given: (), edit tx: Tx) -> Family {
    spec is_family = (old by).role == Int(Role.family) or (old by).role == Int(Role.owner)
    claim succeeds == (is_family and confirm_token returned _)
    claim if is_family { confirm_token called }

    if by.role != Int(Role.family) and by.role != Int(Role.owner) {
      fail error.forbidden("only the family may do that")
    }

    confirm_token(edit tx, by)
    Family {}
  }
}

// A tester's results are independent, so not even an owner counts as one.
pub check Tester {}

pub Tester is verbs.Caller<Bearer> {
  checks = ["tester"]
  fn admit(take by: SignedIn<Bearer>, _given: (), edit tx: Tx) -> Tester {
    claim succeeds == (by.role == Int(Role.tester) and confirm_token returned _)
    claim if by.role == Int(Role.tester) { confirm_token called }

    if by.role != Int(Role.tester) { fail error.forbidden("only a tester may do that") }
    confirm_token(edit tx, by)
    Tester {}
  }
}

// ## Tables
// Anyone who's signed in may read the herd's records. To change them takes a caller's method.

pub type Accounts {}

Accounts is tables.OfMember {
  name = "account"
  member_column = "id"
}

pub fn Owner.accounts(self) -> sql.Writable<Accounts, sql.Everyone> {
  Accounts.whole().for_staff(@staff)
}

pub type Cows {}
Cows is tables.Shared { name = "cow" }

pub fn cows() -> sql.Rows<Cows> { Cows.rows().read_only() }
pub fn Family.cows(self) -> sql.Writable<Cows, sql.Everyone> { Cows.rows() }

pub type Lactations {}

Lactations is tables.Shared {
  name = "lactation"
  fixed = ["cow_id"]
}

pub fn lactations() -> sql.Rows<Lactations> { Lactations.rows().read_only() }
pub fn Family.lactations(self) -> sql.Writable<Lactations, sql.Everyone> { Lactations.rows() }

pub type Weighings {}
Weighings is tables.Shared { name = "weighing" }

pub fn weighings() -> sql.Rows<Weighings> { Weighings.rows().read_only() }
pub fn Family.weighings(self) -> sql.Writable<Weighings, sql.Everyone> { Weighings.rows() }

pub type FatResults {}
FatResults is tables.Shared { name = "fat_result" }

pub fn fat_results() -> sql.Rows<FatResults> { FatResults.rows().read_only() }
pub fn Tester.fat_results(self) -> sql.Writable<FatResults, sql.Everyone> { FatResults.rows() }
