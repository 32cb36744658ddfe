// A year's trophy table, and each cup's full standings. They're worked out afresh for each request
// until the year's cups are awarded, and after that they're read as they were saved.
import error
import format { Flat }
import json { AsText, Json }
import sql { Row }
import tasks
import server/db { Tx }
import server/http
import server/verbs { Verbs }
import ./access { Bearer, Insider }
import ./cup_shows
import ./cups
import ./fields { Year }
import ./open_year
import ./season
import ./trophies { CupTable, Trophy }
import ./years { Status }

pub fn add_routes(edit router: http.Router<Bearer>) {
  router.query("GET /years/:year/cups", trophy_table)
  router.query("GET /years/:year/cups/:id", cup_table)
}

data TrophyTable is Json { status: Flat<Status>, cups_without_show: List<Int>, cups: List<Trophy> }

fn trophy_table(insider: Insider, edit tx: Tx, year: Year) -> TrophyTable {
  status = years.status(edit tx, year)
  TrophyTable {
    status: Flat(status),
    cups_without_show: if status.is_final { [] } else { cups_without_show(insider, edit tx, year) },
    cups: trophies_of(insider, edit tx, year),
  }
}

pub fn trophies_of(insider: Insider, edit tx: Tx, year: Year) -> List<Trophy> {
  if years.is_awarded(edit tx, year) { return saved_trophies(insider, edit tx, year) }

  so_far = open_year.load(insider, edit tx, year)
  cups.all(insider, edit tx).map(cup => {
    // A large club's cups take seconds, so other requests on this core get a turn between them.
    // Awarding and reopening can't do the same, since a `change` route isn't allowed to yield.
    if not tasks.yield_now() { fail error.unavailable("the request was canceled") }
    so_far.work_out(edit tx, cup).trophy()
  })
}

data CupForShow is Row { id: Int, show: Text }

fn cups_without_show(insider: Insider, edit tx: Tx, year: Year) -> List<Int> {
  held = season.shows_of(edit tx, year)
  for_one_show = tx.all<CupForShow>(
    "select id, show from {access.cups(insider)} where show is not null order by id"
  )
  for_one_show.filter(cup => cup_shows.matching_ids(cup.show, held).is_empty()).map(cup => cup.id)
}

data CupReply is Json { status: Flat<Status>, cup_table: Flat<CupTable> }

fn cup_table(insider: Insider, edit tx: Tx, year: Year, id: Int) -> CupReply {
  status = years.status(edit tx, year)
  found = if status.is_final {
    error.found(saved_table(insider, edit tx, year, id))
  } else {
    every_cup = cups.all(insider, edit tx)
    cup = error.found(every_cup.first_where(each => each.id == id))
    open_year.load(insider, edit tx, year).work_out(edit tx, cup)
  }

  CupReply { status: Flat(status), cup_table: Flat(found) }
}

// ## What an award saved

pub fn saved_trophies(insider: Insider, edit tx: Tx, year: Year) -> List<Trophy> {
  saved = tx.all<AsText<Trophy>>(
    "select trophy from {access.awarded_cups(insider)} where year = {year} order by cup_id"
  )
  saved.map(trophy => trophy.value)
}

pub fn saved_table(insider: Insider, edit tx: Tx, year: Year, cup_id: Int) -> CupTable? {
  saved = try tx.one<AsText<CupTable>>("""
    select cup_table from {access.awarded_cups(insider)} where year = {year} and cup_id = {cup_id}
    """)
  saved.value
}
