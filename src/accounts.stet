// Staff add and list accounts, and hand out and end their tokens.
import error
import json { Json }
import sql { Row }
import server/auth
import server/db { Page, Tx }
import server/http { Created, Staff }
import server/owned
import server/row
import server/verbs { Verbs }
import ./access { Role }

pub fn add_routes(edit router: http.Router<Text>) {
  router.read("GET /accounts", list_accounts)
  router.change("POST /accounts", add_account)

  // A token is never stored, so a retry can't be sent the same one. It gets a new one.
  router.change("POST /accounts/:id/token", replace_token, key: :ignored)

  // This runs even under a key that was used before, so that 204 always means the token has ended.
  router.change("DELETE /accounts/:id/token", end_token, key: :ignored)
}

type Name = Text where 1 <= it.char_count() <= 100

data NewAccount is Json { name: Name, role: Role }
data Added is Json, Row { id: Int }
data Listed is Json, Row { id: Int, name: Text, role: Role, can_sign_in: Bool }

fn list_accounts(staff: Staff<Text>, paging: owned.Wanted<100>) -> Page<Listed> {
  accounts: sql.Rows<Listed> = """
    select id, name, role, (id = {access.admin_id} or token_hash is not null) as can_sign_in
    from {access.accounts_for_staff(staff)}
    """
  db.page<Listed>(accounts, "id", paging.page())
}

fn add_account(staff: Staff<Text>, edit tx: Tx, new: NewAccount) -> Created<Added> {
  Created(row.required(tx.execute_one<Added>("""
    insert into {access.accounts_for_staff(staff)} (name, role) values ({new.name}, {new.role})
    returning *
    """)))
}

fn replace_token(staff: Staff<Text>, edit tx: Tx, id: Int) -> http.Response {
  token = auth.new_token()
  set_token_hash(staff, edit tx, id, token.hash)
  http.json_with_token(201, "token", token)
}

fn end_token(staff: Staff<Text>, edit tx: Tx, id: Int) { set_token_hash(staff, edit tx, id, none) }

// The account's last token stops working. `must_change` fails with 404 if no row matches.
fn set_token_hash(staff: Staff<Text>, edit tx: Tx, id: Int, hash: [u8; 32]?) {
  access.refuse_if_locked_out(staff, edit tx)
  if id == access.admin_id { fail error.conflict(code: "admin_token_is_a_setting") }

  tx.must_change(
    "update {access.accounts_for_staff(staff)} set token_hash = {hash} where id = {id}"
  )
}
