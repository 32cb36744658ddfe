// Where a year stands. It's *awarded* once its cups have been, and *closed* once it or a later year
// is awarded, since its winners decide who was a novice in those.
import error
import json { Json }
import server/db { Tx }
import ./access
import ./fields { Year }

fn first_awarded_from(edit tx: Tx, year: Int) -> Int? {
  tx.one<Int>(
    "select year from {access.awarded_years()} where year >= {year} order by year limit 1"
  )
}

pub fn is_awarded(edit tx: Tx, year: Year) -> Bool { first_awarded_from(edit tx, year) == year }

pub fn has_later_award(edit tx: Tx, year: Year) -> Bool {
  first_awarded_from(edit tx, year + 1) is not none
}

pub fn require_not_closed(edit tx: Tx, year: Year) {
  if first_awarded_from(edit tx, year) is not none {
    fail error.conflict("The cups of that year or a later one are awarded.", code: "year_closed")
  }
}

// The earlier years that have to be awarded first. Their winners will change who is a novice.
pub fn waiting_for(edit tx: Tx, year: Year) -> List<Int> {
  tx.all<Int>("""
    select distinct year from {access.shows()}
    where year < {year} and year not in (select awarded_year.year from {access.awarded_years()})
    order by year
    """)
}

// Each of a year's tables begins with this.
pub data Status is Json { is_final: Bool, waiting_for_years: List<Int> }

pub fn status(edit tx: Tx, year: Year) -> Status {
  Status { is_final: is_awarded(edit tx, year), waiting_for_years: waiting_for(edit tx, year) }
}
