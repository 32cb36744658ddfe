// The secretary defines each cup. Its terms carry on from year to year until they're changed.
import error
import format
import json { Json }
import sql { Row, Rows }
import server/db { Tx }
import server/http { Created }
import server/row
import server/verbs { Verbs }
import ./access { Bearer, Insider, Secretary }
import ./cup_shows { KeyedShow }
import ./eligibility { Age, Limits }
import ./fields { Name }
import ./money { Prize }
import ./names { Named }
import ./quota
import ./scoring { Counting, Positive, Scale, TieBasis }
import ./standings { Terms }

pub fn add_routes(edit router: http.Router<Bearer>) {
  router.query("GET /cups", all)
  router.change("POST /cups", add_cup)
  router.change("PUT /cups/:id", redefine_cup)
  router.change("DELETE /cups/:id", remove_cup)
}

pub type AwardedFor = points | best_exhibit
pub AwardedFor is Json
pub AwardedFor is Row

pub data Definition is Json, Row {
  name: Name,
  class_ids: List<Int>,
  show: Name? = none,
  awarded_for: AwardedFor = :points,
  points: Scale = Scale { first: 3, second: 2, third: 1 },
  best_results: Positive? = none,
  ties_on: TieBasis = :counted_results,
  min_classes: Positive = 1,
  min_sections: Positive = 1,
  novices_only: Bool = false,
  max_age: Age? = none,
  purse: Prize = 0,
}

fn Definition.check_terms(self) {
  if @show is some(name) { names.require_not_blank("show", name) }
  if @awarded_for is :best_exhibit {
    error.check(@show is not none, "A best-exhibit cup needs a show.", code: "bad_terms")
    error.check(
      @has_default_scoring(),
      "A best-exhibit cup can't have terms about points, ties or variety.",
      code: "bad_terms",
    )
  }
}

fn Definition.has_default_scoring(self) -> Bool {
  plain = Definition { name: @name, class_ids: [] }
  @points == plain.points
    and @best_results == plain.best_results
    and @ties_on == plain.ties_on
    and @min_classes == plain.min_classes
    and @min_sections == plain.min_sections
}

// `sections` has the key of the section that each of the cup's classes is in.
pub fn Definition.can_meet_variety(self, sections: [Text]) -> Bool {
  @min_classes <= sections.size and @min_sections <= Set.of(sections).size
}

pub data Cup is Json, Row { id: Int, definition: format.Flat<Definition> }

pub fn Cup.terms(self, shows: [KeyedShow]) -> Terms {
  // A cup is worked out by the terms that the secretary gave it.
  spec given = @definition.value
  claim every class_id: Int {
    result.class_ids.has(class_id) == given.class_ids.has(class_id)
  }

  claim every show_id: Int {
    result.show_ids.has(show_id) == any show in shows {
      show.id == show_id and (if given.show is some(name) { show.key == names.key(name) })
    }
  }

  claim result.counting.scale == given.points
    and result.counting.best_results == given.best_results
    and result.counting.ties_on == given.ties_on
    and result.limits.novices_only == given.novices_only
    and result.limits.max_age == given.max_age
    and result.limits.min_classes == given.min_classes
    and result.limits.min_sections == given.min_sections
    and result.purse == given.purse

  cup = @definition.value
  Terms {
    show_ids: cup_shows.matching_ids(cup.show, shows),
    class_ids: Set.of(cup.class_ids),
    counting: Counting { scale: cup.points, best_results: cup.best_results, ties_on: cup.ties_on },
    limits: Limits {
      novices_only: cup.novices_only,
      max_age: cup.max_age,
      min_classes: cup.min_classes,
      min_sections: cup.min_sections,
    },
    purse: cup.purse,
  }
}

pub fn all(insider: Insider, edit tx: Tx) -> List<Cup> {
  tx.all<Cup>("""
    select cup.*, array(
      select class_id from {access.cup_classes(insider)} where cup_id = cup.id order by class_id
    ) as class_ids
    from {access.cups(insider)} order by id
    """)
}

fn cup_names(secretary: Secretary) -> Rows<Named> {
  "select id, name, name_key from {access.editable_cups(secretary)}"
}

data Added is Json { id: Int }

fn add_cup(secretary: Secretary, edit tx: Tx, cup: Definition) -> Created<Added> {
  cups = access.editable_cups(secretary)
  quota.check_room(row.required(tx.one<Int>("select count(*) from {cups}")), quota.cups)
  names.check_new(edit tx, cup_names(secretary), cup.name)
  cup.check_terms()
  id = row.required(tx.execute_one<Int>("""
    insert into {cups} (name, name_key, first_points, second_points, third_points, best_results,
      ties_on, min_classes, min_sections, novices_only, max_age, purse, show, awarded_for)
    values ({cup.name}, {names.key(cup.name)}, {cup.points.first}, {cup.points.second},
      {cup.points.third}, {cup.best_results}, {cup.ties_on}, {cup.min_classes}, {cup.min_sections},
      {cup.novices_only}, {cup.max_age}, {cup.purse}, {cup.show}, {cup.awarded_for})
    returning id
    """))
  set_classes(secretary, edit tx, id, cup)
  Created(Added { id })
}

fn redefine_cup(secretary: Secretary, edit tx: Tx, id: Int, cup: Definition) {
  names.check_correction(edit tx, cup_names(secretary), id, cup.name)
  cup.check_terms()
  tx.must_change("""
    update {access.editable_cups(secretary)}
    set name = {cup.name}, name_key = {names.key(cup.name)}, first_points = {cup.points.first},
      second_points = {cup.points.second}, third_points = {cup.points.third},
      best_results = {cup.best_results}, ties_on = {cup.ties_on}, min_classes = {cup.min_classes},
      min_sections = {cup.min_sections}, novices_only = {cup.novices_only},
      max_age = {cup.max_age}, purse = {cup.purse}, show = {cup.show},
      awarded_for = {cup.awarded_for}
    where id = {id}
    """)
  set_classes(secretary, edit tx, id, cup)
}

fn remove_cup(secretary: Secretary, edit tx: Tx, id: Int) {
  tx.must_change("delete from {access.editable_cups(secretary)} where id = {id}")
}

data CupClass is Row { cup_id: Int, class_id: Int }

fn set_classes(secretary: Secretary, edit tx: Tx, cup_id: Int, cup: Definition) {
  sections =
    tx.all<Text>("select section_key from {access.classes()} where id = any({cup.class_ids})")
  error.check(
    sections.size == cup.class_ids.size,
    "A class doesn't exist, or is listed twice.",
    code: "bad_classes",
  )
  error.check(
    cup.can_meet_variety(sections),
    "The cup has too few classes or sections for anyone to win it.",
    code: "unwinnable",
  )

  classes = access.editable_cup_classes(secretary)
  tx.execute("delete from {classes} where cup_id = {cup_id}")
  _ = tx.insert_all(classes, cup.class_ids.map(class_id => CupClass { cup_id, class_id }))
}
