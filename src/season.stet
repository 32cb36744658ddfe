// Reads all that a year's cups are worked out from.
import sql { Row, Rows }
import server/db { Tx }
import ./access { Insider, OwnedChoice, Secretary }
import ./best_exhibit { Listed }
import ./classes
import ./cup_shows { KeyedShow }
import ./cups { Cup }
import ./eligibility { Win }
import ./fields { Year }
import ./points_cup { Contenders, Exhibitor }
import ./scoring { Placing }
import ./standings { Season }

pub fn load(insider: Insider, edit tx: Tx, year: Year) -> Season {
  claim if succeeds { result.year == year }

  // Only a member's first win matters to a novice cup.
  wins = tx.all<Win>(
    "select member_id, min(year) as year from {access.winners(insider)} group by member_id"
  )
  Season { year, shows: shows_of(edit tx, year), wins }
}

data ShowName is Row { id: Int, name: Text }

pub fn shows_of(edit tx: Tx, year: Year) -> List<KeyedShow> {
  shows = tx.all<ShowName>("select id, name from {access.shows()} where year = {year} order by id")
  shows.map(show => cup_shows.keyed(show.id, show.name))
}

// ## For a best-exhibit cup

// The judges' lists for one cup at the year's published shows, whatever those are now called.
pub fn listed_in_year(insider: Insider, edit tx: Tx, year: Year, cup: Cup) -> List<Listed> {
  if cup.definition.value.awarded_for is :points { return [] }

  listed(insider, edit tx, access.published_choices(insider).where("year = {year}"), cup.id)
}

// One show's list for a cup, whether or not the show is published.
pub fn listed_at_show(
  secretary: Secretary,
  edit tx: Tx,
  show_id: Int,
  cup_id: Int,
) -> List<Listed> {
  at_show = access.choices_at_any_stage(secretary).where("show_id = {show_id}")
  listed(access.as_insider(secretary), edit tx, at_show, cup_id)
}

fn listed(insider: Insider, edit tx: Tx, choices: Rows<OwnedChoice>, cup_id: Int) -> List<Listed> {
  tx.all<Listed>("""
    select show_id, class_id, number, member_id, name, born
    from {choices} choice join {access.members(insider)} member on member.id = member_id
    where cup_id = {cup_id} order by show_id, rank
    """)
}

// ## For a points cup

data PlacedMember is Row { id: Int, name: Text, born: Year?, placing: Placing }

// Exhibitors are in order of id, so that joint winners are always listed the same way.
pub fn contenders(insider: Insider, edit tx: Tx, year: Year) -> Contenders {
  claim if succeeds { result.lists_each_once() }

  rows = tx.all<PlacedMember>("""
    select member.*, show_id, class_id, section, place
    from {access.results(insider)} result
      join {access.classes()} on class.id = class_id
      join {access.members(insider)} member on member.id = member_id
    where year = {year} order by member.id, show_id, class_id, place
    """)
  Contenders { exhibitors: by_member(rows), section_keys: classes.section_keys(edit tx) }
}

fn by_member(rows: [PlacedMember]) -> List<Exhibitor> {
  // Everyone who was placed is listed once, with their own placings and no others.
  claim result.all_distinct(member => member.id)
  claim every row in rows {
    any member in result { member.id == row.id }
  }

  claim every member in result { is_gathered_from(member, rows) }

  var exhibitors = Map<Int, Exhibitor>()
  for at, row in rows {
    invariant every seen in rows[..at] { exhibitors.has(seen.id) }
    invariant every id, member in exhibitors {
      member.id == id and is_gathered_from(member, rows[..at])
    }

    edit exhibitor = exhibitors.get_or_insert_by(row.id, () => {
      Exhibitor { id: row.id, name: row.name, born: row.born, placings: [] }
    })

    exhibitor.placings.push(row.placing)
  }

  exhibitors.values()
}

spec fn is_gathered_from(member: Exhibitor, rows: [PlacedMember]) -> Bool {
  member.placings == rows.filter(row => row.id == member.id).map(row => row.placing)
    and any row in rows {
      row.id == member.id and row.name == member.name and row.born == member.born
    }
}
