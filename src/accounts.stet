// The operator adds a center's first director, and directors add its other accounts.
import error
import json { Json }
import sql { Row }
import server/auth
import server/db { Page, Tx }
import server/http
import server/owned
import server/row
import server/verbs { Verbs }
import ./access { Director, Operator, Role }
import ./centers { Name }
import ./database { private_id }

// Only a token's hash is stored, so each token is shown once.
pub fn add_routes(edit router: http.Router<Text>) {
  router.change("POST /centers/:center/directors", add_director)
  router.query("GET /centers/:center/accounts", list_accounts)
  router.change("POST /centers/:center/accounts", add_account)
  router.change("POST /centers/:center/accounts/:id/token", replace_token, key: :ignored)
}

data Account is Json, Row { id: Int, name: Text, role: Role, added_at: Moment }
data NewDirector is Json { name: Name }
data NewAccount is Json { name: Name, role: Role }

fn add_director(operator: Operator, edit tx: Tx, center: Int, new: NewDirector) -> http.Response {
  _ = error.found(tx.one<Int>("select id from {access.all_centers(operator)} where id = {center}"))
  token = auth.new_token()
  account = row.required(tx.execute_one<Account>("""
    insert into {access.all_accounts(operator)} (center_id, name, role, token_hash)
    values ({center}, {new.name}, {Role.director}, {token.hash})
    returning id, name, role, added_at
    """))
  http.json(201, json.encode(account)).with_token("token", token)
}

fn list_accounts(director: Director, edit tx: Tx, paging: owned.Wanted<100>) -> Page<Account> {
  tx.page<Account>(director.accounts(), "added_at, id", paging.page())
}

fn add_account(director: Director, edit tx: Tx, new: NewAccount) -> http.Response {
  token = auth.new_token()
  account = row.required(tx.execute_one<Account>("""
    insert into {director.accounts()} (id, name, role, token_hash)
    values ({private_id()}, {new.name}, {new.role}, {token.hash})
    returning id, name, role, added_at
    """))
  http.json(201, json.encode(account)).with_token("token", token)
}

// The account's last token stops working.
fn replace_token(director: Director, edit tx: Tx, id: Int) -> http.Response {
  token = auth.new_token()
  tx.must_change("update {director.accounts()} set token_hash = {token.hash} where id = {id}")
  http.json_with_token(201, "token", token)
}
