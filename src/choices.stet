// A judge can't know who is eligible for a best-exhibit cup, so they list exhibits for it, best
// first. A list is kept when its cup or its show changes, and counts whenever the two match.
import error
import json { Json }
import sql { Row }
import server/db { Tx }
import server/http
import server/verbs { Verbs }
import ./access { Bearer, BestExhibitCup, Judge, Official, Unchosen }
import ./cards
import ./cup_shows { KeyedShow }
import ./shows
import ./years

pub fn add_routes(edit router: http.Router<Bearer>) {
  router.query("GET /shows/:id/cups", list_cups)
  router.change("PUT /shows/:id/cups/:cup_id/choices", choose)
}

const longest_list = 20

data ExhibitNumber is Json, Row { class_id: Int, number: Int }
data StoredChoice is Row { show_id: Int, cup_id: Int, rank: Int, exhibit: ExhibitNumber }

// Only a secretary is sent the last two, since a card would tell a judge whose exhibit is eligible.
data ShowCup is Json {
  cup_id: Int,
  name: Text,
  class_ids: List<Int>,
  choices: List<ExhibitNumber>,
  awaits_choice: Bool,
  winning_choice: ExhibitNumber? = none,
  waiting_for_years: List<Int>? = none,
}

fn list_cups(official: Official, edit tx: Tx, id: Int) -> List<ShowCup> {
  show = shows.find(edit tx, id)
  keyed = cup_shows.keyed(id, show.name)
  secretary = official.secretary else {
    show.require_stage([:judging])
    return cups_at(official, edit tx, keyed)
  }

  var cups = cups_at(official, edit tx, keyed)
  winning = cards.at_show(secretary, edit tx, id, show.year, cups.map(cup => cup.cup_id))
  earlier_years = years.waiting_for(edit tx, show.year)
  for edit cup in cups {
    cup.waiting_for_years = earlier_years
    cup.winning_choice = winning.get(cup.cup_id).map(choice => {
      ExhibitNumber { class_id: choice.class_id, number: choice.number }
    })
  }

  cups
}

// The show's best-exhibit cups, as a judge may see them.
fn cups_at(official: Official, edit tx: Tx, show: KeyedShow) -> List<ShowCup> {
  cups = tx.all<BestExhibitCup>("select * from {access.best_exhibit_cups(official)} order by id")
  stored = tx.all<StoredChoice>(
    "select * from {access.choices(official)} where show_id = {show.id} order by cup_id, rank"
  )
  waiting = awaiting(edit tx, show)
  cups.filter(cup => show.matches(cup.show)).map(cup => ShowCup {
    cup_id: cup.id,
    name: cup.name,
    class_ids: cup.class_ids,
    choices: stored.filter(choice => choice.cup_id == cup.id).map(choice => choice.exhibit),
    awaits_choice: waiting.has(cup.id),
  })
}

// The ids of the cups that await a choice at this show.
fn awaiting(edit tx: Tx, show: KeyedShow) -> List<Int> {
  unchosen = tx.all<Unchosen>("select * from {access.unchosen(show.id)}")
  unchosen.filter(cup => show.matches(cup.show)).map(cup => cup.id)
}

pub fn require_made(edit tx: Tx, show: KeyedShow) {
  if not awaiting(edit tx, show).is_empty() {
    fail error.conflict("A best-exhibit cup awaits a judge's choice.", code: "not_chosen")
  }
}

data NewList is Json { choices: List<ExhibitNumber> }

// Replaces the cup's list at this show.
fn choose(judge: Judge, edit tx: Tx, id: Int, cup_id: Int, new: NewList) {
  show = shows.find(edit tx, id)
  show.require_stage([:judging])
  cups = access.best_exhibit_cups(access.as_official(judge))
  cup = error.found(tx.find<BestExhibitCup>(cups, cup_id))
  if not cup_shows.keyed(id, show.name).matches(cup.show) { fail error.not_found() }

  new.check_against(tx.all<ExhibitNumber>("""
    select class_id, number from {access.placed(judge)}
    where show_id = {id} and class_id = any({cup.class_ids})
    """))

  lists = access.editable_choice_lists(judge)
  tx.execute("delete from {lists} where show_id = {id} and cup_id = {cup_id}")
  tx.execute("insert into {lists} (show_id, cup_id) values ({id}, {cup_id})")
  _ = tx.insert_all(
    access.editable_choices(judge),
    List.filled_by(new.choices.size, at => {
      StoredChoice { show_id: id, cup_id, rank: at + 1, exhibit: new.choices[at] }
    }),
  )
}

fn NewList.check_against(self, placed: [ExhibitNumber]) {
  error.check(@choices.size <= longest_list, "The list is too long.", code: "bad_choice")
  error.check(
    Set.of(@choices).size == @choices.size,
    "An exhibit is listed twice.",
    code: "bad_choice",
  )
  error.check(
    @choices.all(choice => placed.has(choice)),
    "An exhibit isn't placed in one of the cup's classes.",
    code: "bad_choice",
  )
}
