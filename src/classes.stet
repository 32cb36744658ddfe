// The club's classes, such as onions or sweet peas. They last from year to year, so that a cup can
// name them once, and each show picks the ones that it has.
import error
import json { Json }
import sql { Row }
import unicode { name_key }
import server/db { Tx }
import server/http { Created }
import server/row
import server/row_ids { Id }
import server/verbs { Verbs }
import ./access { Bearer, Classes, Secretary, User }
import ./fields { Name }
import ./quota

pub fn add_routes(edit router: http.Router<Bearer>) {
  router.read("GET /classes", list_classes)
  router.change("POST /classes", add_class)
  router.change("PUT /classes/:id", correct_class)
}

data Class is Json, Row { id: Id<Classes>, name: Text, section: Text }
data NewClass is Json { name: Name, section: Name }

fn list_classes(_: User) -> List<Class> {
  db.all<Class>("select * from {access.classes()} order by id")
}

fn add_class(secretary: Secretary, edit tx: Tx, new: NewClass) -> Created<Class> {
  classes = access.editable_classes(secretary)
  quota.check_room(row.required(tx.one<Int>("select count(*) from {classes}")), quota.classes)
  Created(
    tx.execute_one<Class>("""
      insert into {classes} (name, name_key, section, section_key)
      values ({new.name}, {name_key(new.name)}, {new.section}, {name_key(new.section)})
      on conflict (name_key) do nothing returning *
      """)
      else fail error.conflict("That name is taken.", code: "name_taken")
  )
}

fn correct_class(secretary: Secretary, edit tx: Tx, id: Int, new: NewClass) {
  tx.must_change("""
    update {access.editable_classes(secretary)}
    set name = {new.name}, name_key = {name_key(new.name)},
      section = {new.section}, section_key = {name_key(new.section)}
    where id = {id}
    """)
}
