// The admin adds accounts for probes and operators, and hands out their tokens.
import error
import json { Json }
import sql { Row }
import server/auth
import server/db { Page, Tx }
import server/http { Created, Staff }
import server/owned
import server/row
import server/verbs { Verbs }
import ./access { Bearer, Role }

pub fn add_routes(edit router: http.Router<Bearer>) {
  router.change("POST /accounts", add_account)
  router.read("GET /accounts", list_accounts)

  // src/token_log.stet knows these two by their path, and logs what they've done.
  // Each is done every time, whatever its idempotency key. A token is never stored, so a retry
  // can't be sent the same one, and there may be a newer token to revoke.
  router.change("POST /accounts/:id/token", replace_token, key: :ignored)
  router.change("DELETE /accounts/:id/token", revoke_token, key: :ignored)
}

type Name = Text where 1 <= it.char_count() <= 100

data NewAccount is Json { name: Name, role: Role }
data Added is Json, Row { id: Int }

fn add_account(admin: Staff<Bearer>, edit tx: Tx, new: NewAccount) -> Created<Added> {
  accounts = access.hold_token_to_change_accounts(admin, edit tx)
  Created(row.required(tx.execute_one<Added>("""
    insert into {accounts} (name, role) values ({new.name}, {new.role})
    returning *
    """)))
}

data Account is Json, Row { id: Int, name: Text, role: Role }

fn list_accounts(admin: Staff<Bearer>, paging: owned.Wanted<100>) -> Page<Account> {
  db.page<Account>(access.accounts(admin), "id", paging.page())
}

// The account's last token stops working.
fn replace_token(admin: Staff<Bearer>, edit tx: Tx, id: Int) -> http.Response {
  accounts = access.hold_token_to_end_token(admin, edit tx, id)
  check_token_is_stored(id)
  token = auth.new_token()
  tx.must_change("update {accounts} set token_hash = {token.hash} where id = {id}")
  http.json_with_token(201, "token", token)
}

fn revoke_token(admin: Staff<Bearer>, edit tx: Tx, id: Int) {
  accounts = access.hold_token_to_end_token(admin, edit tx, id)
  check_token_is_stored(id)
  tx.must_change("update {accounts} set token_hash = null where id = {id}")
}

fn check_token_is_stored(id: Int) {
  if id == access.first_admin_id {
    fail error.conflict("that account's token is the setting ADMIN_TOKEN, so change it there")
  }
}
