// Catches a mistyped year in something that has already happened.
import error
import server/db { Tx }
import server/row
import ./fields { Year }

pub fn require_begun(edit tx: Tx, year: Year) {
  this_year =
    row.required(tx.one<Int>("select extract(year from now() at time zone 'UTC')::bigint"))
  error.check(year <= this_year, "That year hasn't begun.", code: "future_year")
}
