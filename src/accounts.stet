// Curators add an account for each laboratory and each other curator, and hand out their tokens.
import error
import json { Json }
import sql { Row }
import server/auth
import server/db { Page, Tx }
import server/http { Created }
import server/owned
import server/row
import server/verbs { Verbs }
import ./access { Curator, Role }
import ./bodies { Name }

pub fn add_routes(edit router: access.Router) {
  router.change("POST /accounts", add_account)
  router.read("GET /accounts", list_accounts)

  // A token is never stored, so a retry can't be sent the same one. It gets a new one.
  router.change("POST /accounts/:id/token", replace_token, key: :ignored)
}

data NewAccount is Json { name: Name, role: Role }
data Added is Json, Row { id: Int }

fn add_account(curator: Curator, edit tx: Tx, new: NewAccount) -> Created<Added> {
  Created(row.required(tx.execute_one<Added>("""
    insert into {access.accounts(curator)} (name, role) values ({new.name}, {new.role})
    returning *
    """)))
}

data Account is Json, Row { id: Int, name: Text, role: Role }

fn list_accounts(curator: Curator, paging: owned.Wanted<200>) -> Page<Account> {
  db.page<Account>(access.accounts(curator), "id", paging.page())
}

// The account's last token stops working. `must_change` fails with 404 if no row matches.
fn replace_token(curator: Curator, edit tx: Tx, id: Int, _: bodies.Empty) -> http.Response {
  if id == access.admin_id {
    fail error.conflict(
      "change ADMIN_TOKEN to replace the admin's token",
      code: "token_is_a_setting",
    )
  }

  token = auth.new_token()
  tx.must_change("update {access.accounts(curator)} set token_hash = {token.hash} where id = {id}")
  http.json_with_token(201, "token", token)
}
