// The secretary keeps the accounts of members, judges and other secretaries.
import error
import json { Json }
import sql { Row }
import unicode
import server/db { Tx }
import server/http { Created }
import server/row
import server/row_ids { Id }
import server/verbs { Verbs }
import ./access { Accounts, Role, Secretary }
import ./fields { Name, Year }
import ./quota

pub fn add_routes(edit router: http.Router<Text>) { router.change("POST /accounts", add_account) }

data Account is Json, Row { id: Id<Accounts>, name: Text, role: Role, born: Int? }
data NewAccount is Json { name: Name, role: Role, born: Year? }

// A name is refused if it's taken, since a second account would make a past winner a novice again.
fn add_account(secretary: Secretary, edit tx: Tx, new: NewAccount) -> Created<Account> {
  accounts = access.accounts(secretary)
  quota.check_room(row.required(tx.one<Int>("select count(*) from {accounts}")), quota.accounts)
  Created(
    tx.execute_one<Account>("""
      insert into {accounts} (name, name_key, role, born)
      values ({new.name}, {unicode.name_key(new.name)}, {new.role}, {new.born})
      on conflict (role, name_key) do nothing returning *
      """)
      else fail error.conflict("That name is taken.", code: "name_taken")
  )
}
