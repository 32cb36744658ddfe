// A card goes on the exhibit that takes a best-exhibit cup at a show. It's found in the same way as
// the cup's winners, but doesn't wait for the show to be published.
import server/db { Tx }
import ./access { Secretary }
import ./best_exhibit
import ./cups
import ./fields { Year }
import ./season
import ./standings { Choice }
import ./year_tables
import ./years

// The winning choice of each of these cups that has one at this show, by the cup's id.
pub fn at_show(
  secretary: Secretary,
  edit tx: Tx,
  show_id: Int,
  year: Year,
  cup_ids: [Int],
) -> Map<Int, Choice> {
  insider = access.as_insider(secretary)
  var cards = Map<Int, Choice>()
  if years.is_awarded(edit tx, year) {
    for cup_id in cup_ids {
      // A cup that was added since has no table.
      saved = year_tables.saved_table(insider, edit tx, year, cup_id) else continue
      found = saved.standings.value
      cards[cup_id] = best_exhibit.winning_choice(found.choices, show_id) else continue
    }
  } else {
    so_far = season.load(insider, edit tx, year)
    for cup in cups.all(insider, edit tx).filter(each => cup_ids.has(each.id)) {
      listed = season.listed_at_show(secretary, edit tx, show_id, cup.id)
      found = best_exhibit.work_out(cup.terms(so_far.shows), so_far, listed)
      cards[cup.id] = best_exhibit.winning_choice(found.choices, show_id) else continue
    }
  }

  cards
}
