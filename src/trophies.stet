// A year's trophy table, and each cup's full standings. They're worked out afresh for each request
// until the year's cups are awarded, and after that they're read as they were saved.
import error
import format { Flat }
import json { AsText, Json }
import sql { Row }
import tasks
import server/db { Tx }
import server/http
import server/verbs { Verbs }
import ./access { Bearer, Insider }
import ./best_exhibit { Listed }
import ./cups { Cup }
import ./fields { Year }
import ./names
import ./ranking { Ranked, TieBreak, explains }
import ./season
import ./standings { Season, Standings, Winner }
import ./years { Status }

pub fn add_routes(edit router: http.Router<Bearer>) {
  router.query("GET /years/:year/cups", trophy_table)
  router.query("GET /years/:year/cups/:id", cup_table)
}

pub data CupTable is Json { cup: Cup, standings: Flat<Standings> }

pub fn work_out(cup: Cup, season: Season, listed: [Listed]) -> CupTable {
  proved require season.lists_each_once()
  claim result.cup == cup
  claim match cup.definition.value.awarded_for {
    :points => result.standings.value == standings.standings(cup.terms(season.shows), season)
      and result.standings.value.is_consistent()
    :best_exhibit => result.standings.value
        == best_exhibit.work_out(cup.terms(season.shows), season, listed)
      and result.standings.value.has_no_ranking()
  }

  terms = cup.terms(season.shows)
  found = match cup.definition.value.awarded_for {
    :points => standings.standings(terms, season)
    :best_exhibit => best_exhibit.work_out(terms, season, listed)
  }

  CupTable { cup, standings: Flat(found) }
}

// A line of the trophy table. Its tie-breaks are the ones that decided the cup.
pub data Trophy is Json {
  cup_id: Int,
  name: Text,
  winners: List<Winner>,
  tie_breaks: List<TieBreak>,
}

pub fn CupTable.trophy(self) -> Trophy {
  proved require @standings.value.is_consistent() or @standings.value.has_no_ranking()
  claim result.cup_id == @cup.id and result.name == @cup.definition.value.name
  claim result.winners == @standings.value.winners

  // Each pair of neighbors who both have the most points gets a true tie-break, and there are no
  // others.
  spec lines = @standings.value.ranked
  claim every i in 1..lines.size {
    if are_leaders(lines[i - 1], lines[i], lines) {
      any tie in result.tie_breaks { explains(tie, lines[i - 1].tally, lines[i].tally) }
    }
  }

  claim every tie in result.tie_breaks {
    any i in 1..lines.size {
      are_leaders(lines[i - 1], lines[i], lines)
        and explains(tie, lines[i - 1].tally, lines[i].tally)
    }
  }

  // Nobody has as many points as the winner and goes without the cup, unless they're told why.
  claim every line in lines {
    if (any winner in result.winners { winner.points == line.tally.score.points }) {
      (any winner in result.winners { winner.member_id == line.tally.member_id })
        or any tie in result.tie_breaks { tie.below == line.tally.member_id }
    }
  }

  found = @standings.value
  most_points = found.winners.first()?.points
  leaders = Set.of(
    found.ranked
      .filter(line => line.tally.score.points == most_points)
      .map(line => line.tally.member_id)
  )
  Trophy {
    cup_id: @cup.id,
    name: @cup.definition.value.name,
    winners: found.winners,
    tie_breaks: found.tie_breaks.filter(tie => leaders.has(tie.above)),
  }
}

spec fn are_leaders(a: Ranked, b: Ranked, lines: [Ranked]) -> Bool {
  a.tally.score.points == b.tally.score.points
    and every other in lines { other.tally.score.points <= a.tally.score.points }
}

data TrophyTable is Json { status: Flat<Status>, cups_without_show: List<Int>, cups: List<Trophy> }

fn trophy_table(insider: Insider, edit tx: Tx, year: Year) -> TrophyTable {
  status = years.status(edit tx, year)
  TrophyTable {
    status: Flat(status),
    cups_without_show: if status.is_final { [] } else { cups_without_show(insider, edit tx, year) },
    cups: of_year(insider, edit tx, year),
  }
}

data CupForShow is Row { id: Int, show: Text }

fn cups_without_show(insider: Insider, edit tx: Tx, year: Year) -> List<Int> {
  held = Set.of(season.shows_of(edit tx, year).map(show => show.key))
  for_one_show = tx.all<CupForShow>(
    "select id, show from {access.cups(insider)} where show is not null order by id"
  )
  for_one_show.filter(cup => not held.has(names.key(cup.show))).map(cup => cup.id)
}

pub fn saved_for(insider: Insider, edit tx: Tx, year: Year) -> List<Trophy> {
  saved = tx.all<AsText<Trophy>>(
    "select trophy from {access.awarded_cups(insider)} where year = {year} order by cup_id"
  )
  saved.map(trophy => trophy.value)
}

pub fn of_year(insider: Insider, edit tx: Tx, year: Year) -> List<Trophy> {
  if years.is_awarded(edit tx, year) { return saved_for(insider, edit tx, year) }

  so_far = season.load(insider, edit tx, year)
  cups.all(insider, edit tx).map(cup => {
    // Other requests on this core get a turn between cups.
    if not tasks.yield_now() { fail error.unavailable("the request was canceled") }
    work_out(cup, so_far, season.listed_for(insider, edit tx, year, cup)).trophy()
  })
}

pub fn as_awarded(insider: Insider, edit tx: Tx, year: Year, cup_id: Int) -> CupTable? {
  saved = try tx.one<AsText<CupTable>>("""
    select cup_table from {access.awarded_cups(insider)} where year = {year} and cup_id = {cup_id}
    """)
  saved.value
}

data CupReply is Json { status: Flat<Status>, cup_table: Flat<CupTable> }

fn cup_table(insider: Insider, edit tx: Tx, year: Year, id: Int) -> CupReply {
  status = years.status(edit tx, year)
  if status.is_final {
    saved = error.found(as_awarded(insider, edit tx, year, id))
    return CupReply { status: Flat(status), cup_table: Flat(saved) }
  }

  every_cup = cups.all(insider, edit tx)
  cup = error.found(every_cup.first_where(each => each.id == id))
  listed = season.listed_for(insider, edit tx, year, cup)
  CupReply {
    status: Flat(status),
    cup_table: Flat(work_out(cup, season.load(insider, edit tx, year), listed)),
  }
}
