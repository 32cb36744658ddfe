// The secretary keeps the accounts of members, judges and other secretaries.
import error
import json { Json }
import sql { Row, Rows }
import server/auth
import server/db { Tx }
import server/http { Created }
import server/row
import server/row_ids { Id }
import server/verbs { Verbs }
import ./access { Accounts, Bearer, Role, Secretary }
import ./calendar
import ./fields { Name, Year }
import ./names { Named }
import ./quota

pub fn add_routes(edit router: http.Router<Bearer>) {
  router.change("POST /accounts", add_account)
  router.read("GET /accounts", list_accounts)
  router.change("PUT /accounts/:id", correct_account)

  // A token is never stored, so a retry can't be sent the same one. It gets a new one.
  router.change("POST /accounts/:id/token", replace_token, key: :ignored)
}

data Account is Json, Row { id: Id<Accounts>, name: Text, role: Role, born: Int? }
data NewAccount is Json { name: Name, role: Role, born: Year? }

// A name is refused if it's taken, since a second account would make a past winner a novice again.
fn add_account(secretary: Secretary, edit tx: Tx, new: NewAccount) -> Created<Account> {
  if new.born is some(year) { calendar.require_begun(edit tx, year) }
  accounts = access.accounts(secretary)
  quota.check_room(row.required(tx.one<Int>("select count(*) from {accounts}")), quota.accounts)
  names.check_new(edit tx, in_role(secretary, new.role), new.name)
  Created(row.required(tx.execute_one<Account>("""
    insert into {accounts} (name, name_key, role, born)
    values ({new.name}, {names.key(new.name)}, {new.role}, {new.born}) returning *
    """)))
}

fn in_role(secretary: Secretary, role: Role) -> Rows<Named> {
  "select id, name, name_key from {access.accounts(secretary)} where role = {role}"
}

fn list_accounts(secretary: Secretary) -> List<Account> {
  db.all<Account>("select * from {access.accounts(secretary)} order by id")
}

// The role can't be changed, or a member who has seen the names could go on to judge.
data Correction is Json { name: Name, born: Year? }

fn correct_account(secretary: Secretary, edit tx: Tx, id: Int, new: Correction) {
  if new.born is some(year) { calendar.require_begun(edit tx, year) }
  accounts = access.accounts(secretary)
  current = error.found(tx.find<Account>(accounts, id))
  names.check_correction(edit tx, in_role(secretary, current.role), id, current.name, new.name)
  tx.must_change("""
    update {accounts} set name = {new.name}, name_key = {names.key(new.name)}, born = {new.born}
    where id = {id}
    """)
}

// The account's last token stops working.
fn replace_token(secretary: Secretary, edit tx: Tx, id: Int) -> http.Response {
  if id == access.admin_id {
    fail error.conflict("To replace that token, change ADMIN_TOKEN.", code: "token_is_a_setting")
  }

  token = auth.new_token()
  tx.must_change(
    "update {access.accounts(secretary)} set token_hash = {token.hash} where id = {id}"
  )
  http.json_with_token(201, "token", token)
}
