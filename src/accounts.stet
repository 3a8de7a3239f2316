// Officers add each other and committee members, and hand out everyone's tokens.
import error
import json { Json }
import sql { Row }
import server/auth
import server/db { Page, Tx }
import server/http { Created }
import server/row
import ./access { Officer, Role }
import ./inputs { Name, Paging }
import ./routes { Routes }

pub fn add_routes(edit router: any Routes of access.Bearer) {
  router.read("GET /accounts", list_accounts)
  router.change("POST /accounts", add_account)

  // A token is never stored, so a retry can't be sent the same one. It gets a new one.
  router.change("POST /accounts/:id/token", replace_token, key: :ignored)
}

data Account is Json, Row { id: Int, name: Text, role: Role }

fn list_accounts(officer: Officer, paging: Paging) -> Page<Account> {
  db.page<Account>(access.accounts(officer), "id", paging.page())
}

// Returns the new account's id. It can't sign in until it's given a token.
pub fn add(edit tx: Tx, officer: Officer, name: Str, role: Role) -> Int {
  row.required(
    tx.execute_one<Int>(
      "insert into {access.accounts(officer)} (name, role) values ({name}, {role}) returning id"
    )
  )
}

data NewAccount is Json { name: Name, role: Role }
data Added is Json { id: Int }

fn add_account(officer: Officer, edit tx: Tx, new: NewAccount) -> Created<Added> {
  if new.role == :student { fail error.bad_request("Add a student with POST /students.") }
  Created(Added { id: add(edit tx, officer, new.name, new.role) })
}

// The account's last token stops working.
fn replace_token(officer: Officer, edit tx: Tx, id: Int) -> http.Response {
  // A stored token for the admin would go on working after the setting had been changed.
  if id == access.admin_id {
    fail error.conflict("The admin's token is the ADMIN_TOKEN setting.", code: "admin_token")
  }

  token = auth.new_token()
  tx.must_change("update {access.accounts(officer)} set token_hash = {token.hash} where id = {id}")
  http.json_with_token(201, "token", token)
}
