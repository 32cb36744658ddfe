// Reads all that a year's cups are worked out from.
import sql { Row }
import server/db { Tx }
import ./access { Insider }
import ./eligibility { Win }
import ./fields { Year }
import ./scoring { Placing }
import ./standings { Exhibitor, Season }

data PlacedMember is Row { id: Int, name: Text, born: Year?, placing: Placing }

// Exhibitors are in order of id, so that joint winners are always listed the same way.
pub fn load(insider: Insider, edit tx: Tx, year: Year) -> Season {
  rows = tx.all<PlacedMember>("""
    select member.*, show_id, class_id, section_key as section, place
    from {access.results(insider)} result
      join {access.classes()} on class.id = class_id
      join {access.members(insider)} member on member.id = member_id
    where year = {year} order by member.id, show_id, class_id, place
    """)

  var exhibitors = Map<Int, Exhibitor>()
  for row in rows {
    edit exhibitor = exhibitors.get_or_insert_by(row.id, () => {
      Exhibitor { id: row.id, name: row.name, born: row.born, placings: [] }
    })

    exhibitor.placings.push(row.placing)
  }

  // Only a member's first win matters to a novice cup.
  wins = tx.all<Win>(
    "select member_id, min(year) as year from {access.winners(insider)} group by member_id"
  )
  Season { year, exhibitors: exhibitors.values(), wins }
}
