// A safety officer adds accounts, and hands out their tokens.
import error
import json { Json }
import sql { Row }
import server/auth
import server/db { Page, Tx }
import server/http { Created }
import server/row
import server/verbs { Verbs }
import ./access { Officer, Paging, Role }
import ./inputs { Name }
import ./reads

pub fn add_routes(edit router: http.Router<Text>) {
  reads.add(edit router, "GET /accounts", list_accounts)
  router.change("POST /accounts", add_account)

  // A token is never stored, so a retry can't be sent the same one. It gets a new one.
  router.change("POST /accounts/:id/token", replace_token, key: :ignored)
}

data Account is Json, Row { id: Int, name: Text, role: Role }

fn list_accounts(officer: Officer, paging: Paging) -> Page<Account> {
  db.page<Account>(access.accounts_for_officer(officer), "id", paging.page())
}

data NewAccount is Json { name: Name, role: Role }
data Added is Json, Row { id: Int }

fn add_account(officer: Officer, edit tx: Tx, new: NewAccount) -> Created<Added> {
  Created(row.required(tx.execute_one<Added>("""
    insert into {access.accounts_for_officer(officer)} (name, role) values ({new.name}, {new.role})
    returning *
    """)))
}

// The account's last token stops working. `must_change` fails with 404 if no row matches.
fn replace_token(officer: Officer, edit tx: Tx, id: Int) -> http.Response {
  if id == access.admin_id {
    fail error.conflict("change ADMIN_TOKEN to replace the admin's token", code: "set_at_startup")
  }

  token = auth.new_token()
  tx.must_change(
    "update {access.accounts_for_officer(officer)} set token_hash = {token.hash} where id = {id}"
  )
  http.json_with_token(201, "token", token)
}
