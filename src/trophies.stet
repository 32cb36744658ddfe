// A year's trophy table, and each cup's full standings.
import error
import format { Flat }
import json { Json }
import server/db { Tx }
import server/http
import server/verbs { Verbs }
import ./access { Insider }
import ./cups { Cup }
import ./fields { Year }
import ./ranking { TieBreak }
import ./season
import ./standings { Season, Standings, Winner }

pub fn add_routes(edit router: http.Router<Text>) {
  router.query("GET /years/:year/cups", trophy_table)
  router.query("GET /years/:year/cups/:id", cup_table)
}

pub data CupTable is Json { cup: Cup, standings: Flat<Standings> }

pub fn work_out(cup: Cup, season: Season) -> CupTable {
  CupTable { cup, standings: Flat(standings.standings(cup.terms(), season)) }
}

// A line of the trophy table. Its tie-breaks are the ones that decided the cup.
pub data Trophy is Json {
  cup_id: Int,
  name: Text,
  winners: List<Winner>,
  tie_breaks: List<TieBreak>,
}

pub fn CupTable.trophy(self) -> Trophy {
  found = @standings.value
  most_points = found.winners.first()?.points
  leaders = Set.of(
    found.ranked
      .filter(line => line.tally.score.points == most_points)
      .map(line => line.tally.member_id)
  )
  Trophy {
    cup_id: @cup.id,
    name: @cup.definition.value.name,
    winners: found.winners,
    tie_breaks: found.tie_breaks.filter(tie => leaders.has(tie.above)),
  }
}

pub data TrophyTable is Json { cups: List<Trophy> }

pub fn trophy_table(insider: Insider, edit tx: Tx, year: Year) -> TrophyTable {
  so_far = season.load(insider, edit tx, year)
  TrophyTable { cups: cups.all(insider, edit tx).map(cup => work_out(cup, so_far).trophy()) }
}

fn cup_table(insider: Insider, edit tx: Tx, year: Year, id: Int) -> CupTable {
  every_cup = cups.all(insider, edit tx)
  work_out(
    error.found(every_cup.first_where(cup => cup.id == id)),
    season.load(insider, edit tx, year),
  )
}
