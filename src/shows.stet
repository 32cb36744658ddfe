// The year's shows, and the schedule of classes and prizes at each.
import error
import json { Json }
import sql { Row }
import time { Date }
import server/db { Tx }
import server/http { Created }
import server/row
import server/row_ids { Id }
import server/verbs { Verbs }
import ./access { Bearer, Secretary, Shows, User }
import ./choices
import ./cup_shows
import ./fields { Name, Year }
import ./money { Money, Prize }
import ./names
import ./quota
import ./years

pub fn add_routes(edit router: http.Router<Bearer>) {
  router.read("GET /years/:year/shows", list_shows)
  router.change("POST /shows", add_show)
  router.change("PUT /shows/:id", correct_show)
  router.change("DELETE /shows/:id", cancel_show)
  router.change("PUT /shows/:id/stage", set_stage)
  router.query("GET /shows/:id/classes", list_schedule)
  router.change("PUT /shows/:id/classes/:class_id", schedule_class)
  router.change("DELETE /shows/:id/classes/:class_id", drop_class)
}

pub type Stage = entries | judging | published
pub Stage is Json
pub Stage is Row

pub data Show is Json, Row { id: Id<Shows>, name: Text, held_on: Date, year: Int, stage: Stage }

pub fn find(edit tx: Tx, id: Int) -> Show { error.found(tx.find<Show>(access.shows(), id)) }

pub fn Show.require_stage(self, allowed: [Stage]) {
  if not allowed.has(@stage) {
    fail error.conflict("That can't be done at this stage of the show.", code: "wrong_stage")
  }
}

fn list_shows(_: User, year: Year) -> List<Show> {
  db.all<Show>("select * from {access.shows()} where year = {year} order by held_on, id")
}

type ShowDate = Date where Year.of(it.year) is not none, "must be in a year from 1 to 9999"
data NewShow is Json { name: Name, held_on: ShowDate }

fn add_show(secretary: Secretary, edit tx: Tx, new: NewShow) -> Created<Show> {
  names.require_not_blank("name", new.name)
  years.require_not_closed(edit tx, new.held_on.year)
  shows = access.editable_shows(secretary)
  stored = tx.one<Int>("select count(*) from {shows} where year = {new.held_on.year}")
  quota.check_room(row.required(stored), quota.shows_in_a_year)
  Created(row.required(tx.execute_one<Show>("""
    insert into {shows} (name, held_on) values ({new.name}, {new.held_on}) returning *
    """)))
}

fn correct_show(secretary: Secretary, edit tx: Tx, id: Int, new: NewShow) {
  current = find(edit tx, id)
  if new.name != current.name { names.require_not_blank("name", new.name) }
  if new.held_on.year != current.year {
    fail error.conflict("A show can't move to another year.", code: "another_year")
  }

  tx.must_change("""
    update {access.editable_shows(secretary)} set name = {new.name}, held_on = {new.held_on}
    where id = {id}
    """)
}

// The placings' foreign key refuses this with 409 if any exhibit has been placed.
fn cancel_show(secretary: Secretary, edit tx: Tx, id: Int) {
  find(edit tx, id).require_stage([:entries])
  tx.execute("delete from {access.all_exhibits(secretary)} where show_id = {id}")
  tx.must_change("delete from {access.editable_shows(secretary)} where id = {id}")
}

data NewStage is Json { stage: Stage }

// A show may go back, for a late entry or to correct a placing.
fn set_stage(secretary: Secretary, edit tx: Tx, id: Int, new: NewStage) {
  show = find(edit tx, id)
  years.require_not_closed(edit tx, show.year)
  unjudged = tx.one<Int>("select class_id from {access.unjudged()} where show_id = {id} limit 1")
  if new.stage is :published and unjudged is not none {
    fail error.conflict("Some classes haven't been judged.", code: "not_judged")
  }

  if new.stage is :published {
    choices.require_made(edit tx, cup_shows.keyed(id, show.name))
  }

  tx.must_change(
    "update {access.editable_shows(secretary)} set stage = {new.stage} where id = {id}"
  )
}

// ## The schedule

data ScheduledClass is Json, Row {
  class_id: Int,
  name: Text,
  section: Text,
  first_prize: Money,
  second_prize: Money,
  third_prize: Money,
  awaits_judging: Bool,
}

fn list_schedule(user: User, edit tx: Tx, id: Int) -> List<ScheduledClass> {
  show = find(edit tx, id)

  // A class begins to await judging as an exhibit is entered, which could tell a judge whose it is.
  sees_entries = not (access.is_judge(user) and show.stage is :entries)
  tx.all<ScheduledClass>("""
    select show_class.*, class.name, class.section,
      {sees_entries} and class_id in (
        select waiting.class_id from {access.unjudged()} waiting where waiting.show_id = {id}
      ) as awaits_judging
    from {access.show_classes()} join {access.classes()} on class.id = class_id
    where show_id = {id} order by class_id
    """)
}

data Prizes is Json { first_prize: Prize = 0, second_prize: Prize = 0, third_prize: Prize = 0 }

// Adds the class to the show, or changes its prizes.
fn schedule_class(secretary: Secretary, edit tx: Tx, id: Int, class_id: Int, prizes: Prizes) {
  show = find(edit tx, id)
  show.require_stage([:entries, :judging])
  _ = error.found(tx.one<Int>("select id from {access.classes()} where id = {class_id}"))

  schedule = access.editable_show_classes(secretary)
  others = tx.one<Int>("""
    select count(*) from {schedule} join {access.shows()} on show.id = show_id
    where year = {show.year} and (show_id, class_id) <> ({id}, {class_id})
    """)
  quota.check_room(row.required(others), quota.show_classes_in_a_year)

  tx.execute("""
    insert into {schedule} (show_id, class_id, first_prize, second_prize, third_prize)
    values ({id}, {class_id}, {prizes.first_prize}, {prizes.second_prize}, {prizes.third_prize})
    on conflict (show_id, class_id) do update set first_prize = excluded.first_prize,
      second_prize = excluded.second_prize, third_prize = excluded.third_prize
    """)
}

// The exhibits' foreign key refuses this with 409 while the class has any.
fn drop_class(secretary: Secretary, edit tx: Tx, id: Int, class_id: Int) {
  find(edit tx, id).require_stage([:entries, :judging])
  tx.must_change("""
    delete from {access.editable_show_classes(secretary)}
    where show_id = {id} and class_id = {class_id}
    """)
}
