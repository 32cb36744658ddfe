// Judges place a class's exhibits, which they know only by number.
import error
import json { Json }
import sql { Row }
import server/db { Tx }
import server/http
import server/verbs { Verbs }
import ./access { Bearer, Judge }
import ./scoring { Place }
import ./shows

pub fn add_routes(edit router: http.Router<Bearer>) {
  router.query("GET /shows/:id/classes/:class_id/judging", show_sheet)
  router.change("PUT /shows/:id/classes/:class_id/judging", place_exhibits)
}

// The number of the exhibit in each place. A judge may withhold any place.
data Placings is Json { first: Int?, second: Int?, third: Int? }

data Sheet is Json { numbers: List<Int>, placings: Placings }

data PlacedExhibit is Row { show_id: Int, class_id: Int, place: Place, number: Int }

fn show_sheet(judge: Judge, edit tx: Tx, id: Int, class_id: Int) -> Sheet {
  numbers = numbers_on_bench(judge, edit tx, id, class_id)
  Sheet { numbers, placings: stored_placings(judge, edit tx, id, class_id) }
}

fn stored_placings(judge: Judge, edit tx: Tx, show_id: Int, class_id: Int) -> Placings {
  placed = tx.all<PlacedExhibit>(
    "select * from {access.placed(judge)} where show_id = {show_id} and class_id = {class_id}"
  )
  Placings {
    first: number_in(placed, :first),
    second: number_in(placed, :second),
    third: number_in(placed, :third),
  }
}

fn number_in(placed: [PlacedExhibit], place: Place) -> Int? {
  placed.first_where(each => each.place == place)?.number
}

// Replaces all of the class's placings. If they change, the lists that were made from them go too.
fn place_exhibits(judge: Judge, edit tx: Tx, id: Int, class_id: Int, placings: Placings) {
  numbers = numbers_on_bench(judge, edit tx, id, class_id)
  var placed = List<PlacedExhibit>()
  for place in Place.all {
    number = placings.at(place) else continue
    error.check(numbers.has(number), "No exhibit has that number.", code: "no_such_exhibit")
    error.check(
      placed.all(each => each.number != number),
      "An exhibit can take only one place.",
      code: "placed_twice",
    )
    placed.push(PlacedExhibit { show_id: id, class_id, place, number })
  }

  tx.must_change(access.mark_judged(judge, id, class_id))
  if placings == stored_placings(judge, edit tx, id, class_id) { return }

  tx.execute("delete from {access.placed(judge)} where show_id = {id} and class_id = {class_id}")
  _ = tx.insert_all(access.placed(judge), placed)
  tx.execute(access.cancel_lists(judge, id, class_id))
}

fn Placings.at(self, place: Place) -> Int? {
  match place {
    :first => @first
    :second => @second
    :third => @third
  }
}

// A judge can't look while entries are open, when the time that a number appears could say whose
// it is.
fn numbers_on_bench(judge: Judge, edit tx: Tx, show_id: Int, class_id: Int) -> List<Int> {
  shows.find(edit tx, show_id).require_stage([:judging])
  _ = error.found(tx.one<Int>("""
    select class_id from {access.show_classes()} where show_id = {show_id} and class_id = {class_id}
    """))
  tx.all<Int>("""
    select number from {access.numbers(judge)}
    where show_id = {show_id} and class_id = {class_id} order by number
    """)
}
