// Works out a year's cups from the database as it stands, whether that's to show them, to award
// them or to see what reopening would change.
import server/db { Tx }
import ./access { Insider }
import ./cups { Cup }
import ./fields { Year }
import ./points_cup { Contenders }
import ./season
import ./standings { Season }
import ./trophies { CupTable }

// What all of the year's cups share. They're worked out one at a time, since a large club's tables
// would take too much memory together.
pub type OpenYear { insider: Insider, season: Season, placed: Contenders }
  claim @placed.lists_each_once()

pub fn load(insider: Insider, edit tx: Tx, year: Year) -> OpenYear {
  OpenYear {
    insider,
    season: season.load(insider, edit tx, year),
    placed: season.contenders(insider, edit tx, year),
  }
}

pub fn OpenYear.work_out(self, edit tx: Tx, cup: Cup) -> CupTable {
  listed = season.listed_in_year(@insider, edit tx, @season.year, cup)
  trophies.work_out(cup, @season, @placed, listed)
}
