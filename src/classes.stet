// The club's classes, such as onions or sweet peas. They last from year to year, so that a cup can
// name them once, and each show picks the ones that it has.
import error
import json { Json }
import sql { Row, Rows }
import server/db { Tx }
import server/http { Created }
import server/row
import server/row_ids { Id }
import server/verbs { Verbs }
import ./access { Bearer, Classes, Insider, Secretary, User }
import ./cup_refusals
import ./cups
import ./fields { Name }
import ./names { Named }
import ./quota

pub fn add_routes(edit router: http.Router<Bearer>) {
  router.read("GET /classes", list_classes)
  router.change("POST /classes", add_class)
  router.with_errors(
    cup_refusals.reply_with_names,
    group => group.change("PUT /classes/:id", correct_class),
  )
}

data Class is Json, Row { id: Id<Classes>, name: Text, section: Text }
data NewClass is Json { name: Name, section: Name }

fn list_classes(_: User) -> List<Class> {
  db.all<Class>("select * from {access.classes()} order by id")
}

fn class_names() -> Rows<Named> { "select id, name, name_key from {access.classes()}" }

fn add_class(secretary: Secretary, edit tx: Tx, new: NewClass) -> Created<Class> {
  classes = access.editable_classes(secretary)
  quota.check_room(row.required(tx.one<Int>("select count(*) from {classes}")), quota.classes)
  names.require_not_blank("section", new.section)
  names.check_new(edit tx, class_names(), new.name)
  Created(row.required(tx.execute_one<Class>("""
    insert into {classes} (name, name_key, section, section_key)
    values ({new.name}, {names.key(new.name)}, {new.section}, {names.key(new.section)}) returning *
    """)))
}

fn correct_class(secretary: Secretary, edit tx: Tx, id: Int, new: NewClass) {
  current = error.found(tx.find<Class>(access.classes(), id))
  names.check_correction(edit tx, class_names(), id, current.name, new.name)
  if new.section != current.section {
    names.require_not_blank("section", new.section)
    spoiled = spoiled_by_move(access.as_insider(secretary), edit tx, id, new.section)
    if not spoiled.is_empty() { fail unwinnable(spoiled) }
  }

  tx.must_change("""
    update {access.editable_classes(secretary)}
    set name = {new.name}, name_key = {names.key(new.name)},
      section = {new.section}, section_key = {names.key(new.section)}
    where id = {id}
    """)
}

// ## Sections

data ClassSection is Row { id: Int, section_key: Text }

// The key of each class's section, by the class's id.
pub fn section_keys(edit tx: Tx) -> Map<Int, Text> {
  classes = tx.all<ClassSection>("select id, section_key from {access.classes()}")
  Map.of(classes, class => (class.id, class.section_key))
}

// The names of the cups whose classes can meet their variety, but couldn't if this one moved.
fn spoiled_by_move(insider: Insider, edit tx: Tx, class_id: Int, section: Str) -> List<Text> {
  before = section_keys(edit tx)
  var after = copy before
  after[class_id] = names.key(section)

  var spoiled = List<Text>()
  for stored in cups.all(insider, edit tx) {
    cup = stored.definition.value
    if cup.can_meet_variety(cup.class_ids.map(id => before[id]))
        and not cup.can_meet_variety(cup.class_ids.map(id => after[id])) {
      spoiled.push(cup.name)
    }
  }

  spoiled
}

fn unwinnable(spoiled: [Text]) -> error.Error {
  cup_refusals.with_names(
    error.conflict("A cup would have too few sections.", code: "unwinnable"),
    `Change these cups first, or they'd have too few sections for anyone to win them: {cups}.`,
    spoiled,
  )
}
