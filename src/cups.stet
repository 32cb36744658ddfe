// The secretary defines each cup. Its terms carry on from year to year until they're changed.
import error
import format
import json { Json }
import sql { Row, Rows }
import server/db { Tx }
import server/http { Created }
import server/row
import server/verbs { Verbs }
import ./access { Bearer, Insider, Secretary }
import ./cup_shows { KeyedShow }
import ./eligibility { Age, Limits }
import ./fields { Name }
import ./money { Prize }
import ./names { Named }
import ./quota
import ./scoring { Counting, Positive, Scale, TieBasis }
import ./standings { Terms }

pub fn add_routes(edit router: http.Router<Bearer>) {
  router.query("GET /cups", all)
  router.change("POST /cups", add_cup)
  router.change("PUT /cups/:id", redefine_cup)
  router.change("DELETE /cups/:id", remove_cup)
}

pub type AwardedFor = points | best_exhibit
pub AwardedFor is Json
pub AwardedFor is Row

pub data Definition is Json, Row {
  name: Name,
  class_ids: List<Int>,
  show: Name? = none,
  awarded_for: AwardedFor = :points,
  points: Scale = Scale { first: 3, second: 2, third: 1 },
  best_results: Positive? = none,
  ties_on: TieBasis = :counted_results,
  min_classes: Positive = 1,
  min_sections: Positive = 1,
  novices_only: Bool = false,
  max_age: Age? = none,
  purse: Prize = 0,
}

pub data Cup is Json, Row { id: Int, definition: format.Flat<Definition> }

pub fn Cup.terms(self, shows: [KeyedShow]) -> Terms {
  // A cup is worked out by the terms that the secretary gave it.
  spec given = @definition.value
  claim every class_id: Int {
    result.class_ids.has(class_id) == given.class_ids.has(class_id)
  }

  claim every show_id: Int {
    result.show_ids.has(show_id) == any show in shows {
      show.id == show_id and (if given.show is some(name) { show.key == names.key(name) })
    }
  }

  claim result.counting.scale == given.points
    and result.counting.best_results == given.best_results
    and result.counting.ties_on == given.ties_on
    and result.limits.novices_only == given.novices_only
    and result.limits.max_age == given.max_age
    and result.limits.min_classes == given.min_classes
    and result.limits.min_sections == given.min_sections
    and result.purse == given.purse

  cup = @definition.value
  Terms {
    show_ids: cup_shows.matching_ids(cup.show, shows),
    class_ids: Set.of(cup.class_ids),
    counting: Counting { scale: cup.points, best_results: cup.best_results, ties_on: cup.ties_on },
    limits: Limits {
      novices_only: cup.novices_only,
      max_age: cup.max_age,
      min_classes: cup.min_classes,
      min_sections: cup.min_sections,
    },
    purse: cup.purse,
  }
}

pub fn all(insider: Insider, edit tx: Tx) -> List<Cup> {
  tx.all<Cup>("""
    select cup.*, array(
      select class_id from {access.cup_classes(insider)} where cup_id = cup.id order by class_id
    ) as class_ids
    from {access.cups(insider)} order by id
    """)
}

fn cup_names(secretary: Secretary) -> Rows<Named> {
  "select id, name, name_key from {access.editable_cups(secretary)}"
}

data Added is Json { id: Int }

fn add_cup(secretary: Secretary, edit tx: Tx, cup: Definition) -> Created<Added> {
  cups = access.editable_cups(secretary)
  quota.check_room(row.required(tx.one<Int>("select count(*) from {cups}")), quota.cups)
  names.check_new(edit tx, cup_names(secretary), cup.name)
  cup.check_terms()

  // A cup that's refused for its classes uses up an id. Checking them sooner would change the ids
  // that later cups get.
  id = row.required(tx.execute_one<Int>("select nextval('cup_id_seq')"))
  cup.check_classes(edit tx)
  tx.insert(cups, cup.as_row(id))
  add_classes(secretary, edit tx, id, cup.class_ids)
  Created(Added { id })
}

fn redefine_cup(secretary: Secretary, edit tx: Tx, id: Int, cup: Definition) {
  cups = access.editable_cups(secretary)
  current = error.found(tx.find<CupRow>(cups, id))
  names.check_correction(edit tx, cup_names(secretary), id, current.name, cup.name)
  cup.check_terms()
  cup.check_classes(edit tx)

  tx.save(cups, current, cup.as_row(id))
  tx.execute("delete from {access.editable_cup_classes(secretary)} where cup_id = {id}")
  add_classes(secretary, edit tx, id, cup.class_ids)
}

fn remove_cup(secretary: Secretary, edit tx: Tx, id: Int) {
  tx.must_change("delete from {access.editable_cups(secretary)} where id = {id}")
}

// ## Checking a definition

fn Definition.check_terms(self) {
  if @show is some(name) { names.require_not_blank("show", name) }
  if @awarded_for is :best_exhibit {
    error.check(@show is not none, "A best-exhibit cup needs a show.", code: "bad_terms")
    error.check(
      @has_default_scoring(),
      "A best-exhibit cup can't have terms about points, ties or variety.",
      code: "bad_terms",
    )
  }
}

fn Definition.has_default_scoring(self) -> Bool {
  plain = Definition { name: @name, class_ids: [] }
  @points == plain.points
    and @best_results == plain.best_results
    and @ties_on == plain.ties_on
    and @min_classes == plain.min_classes
    and @min_sections == plain.min_sections
}

fn Definition.check_classes(self, edit tx: Tx) {
  sections = tx.all<Text>("select section_key from {access.classes()} where id = any({@class_ids})")
  error.check(
    sections.size == @class_ids.size,
    "A class doesn't exist, or is listed twice.",
    code: "bad_classes",
  )
  error.check(
    @can_meet_variety(sections),
    "The cup has too few classes or sections for anyone to win it.",
    code: "unwinnable",
  )
}

// `sections` has the key of the section that each of the cup's classes is in.
pub fn Definition.can_meet_variety(self, sections: [Text]) -> Bool {
  @min_classes <= sections.size and @min_sections <= Set.of(sections).size
}

// ## Storing it

// A cup's classes are in a table of their own.
data CupRow is Row {
  id: Int,
  name: Text,
  name_key: Text,
  show: Text?,
  awarded_for: AwardedFor,
  points: Scale,
  best_results: Int?,
  ties_on: TieBasis,
  min_classes: Int,
  min_sections: Int,
  novices_only: Bool,
  max_age: Int?,
  purse: Prize,
}

fn Definition.as_row(self, id: Int) -> CupRow {
  CupRow {
    id,
    name: @name,
    name_key: names.key(@name),
    show: @show,
    awarded_for: @awarded_for,
    points: @points,
    best_results: @best_results,
    ties_on: @ties_on,
    min_classes: @min_classes,
    min_sections: @min_sections,
    novices_only: @novices_only,
    max_age: @max_age,
    purse: @purse,
  }
}

data CupClass is Row { cup_id: Int, class_id: Int }

fn add_classes(secretary: Secretary, edit tx: Tx, cup_id: Int, class_ids: [Int]) {
  rows = class_ids.map(class_id => CupClass { cup_id, class_id })
  _ = tx.insert_all(access.editable_cup_classes(secretary), rows)
}
