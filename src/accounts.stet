// An owner adds accounts, hands out their tokens, and takes them back.
import json { Json }
import sql { Row }
import server/auth
import server/db { Page, Tx }
import server/http { Created }
import server/owned
import server/row
import server/verbs { Verbs }
import ./access { Bearer, Owner, Role }
import ./api { Added, Name }

pub fn add_routes(edit router: http.Router<Bearer>) {
  router.read("GET /accounts", list_accounts)
  router.change("POST /accounts", add_account)

  // A token is never stored, so a retry can't be sent the same one. It gets a new one.
  router.change("POST /accounts/:id/token", replace_token, key: :ignored)
  router.change("DELETE /accounts/:id/token", revoke_token)
}

data Account is Json, Row { id: Int, name: Text, role: Role }

fn list_accounts(owner: Owner, paging: owned.Wanted<100>) -> Page<Account> {
  db.page<Account>(owner.accounts(), "id", paging.page())
}

data NewAccount is Json { name: Name, role: Role }

fn add_account(owner: Owner, edit tx: Tx, new: NewAccount) -> Created<Added> {
  Created(row.required(tx.execute_one<Added>("""
    insert into {owner.accounts()} (name, role) values ({new.name}, {new.role})
    returning *
    """)))
}

// The account's last token stops working.
fn replace_token(owner: Owner, edit tx: Tx, id: Int) -> http.Response {
  token = auth.new_token()
  tx.must_change("update {owner.accounts()} set token_hash = {token.hash} where id = {id}")
  http.json_with_token(201, "token", token)
}

fn revoke_token(owner: Owner, edit tx: Tx, id: Int) {
  tx.must_change("update {owner.accounts()} set token_hash = null where id = {id}")
}
