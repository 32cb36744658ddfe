// Everyone who has ever won a cup, which decides who is still a novice. The secretary records those
// who won before the club had this service. A cup is named by text, since it may no longer exist.
import error
import json { Json }
import sql { Row }
import server/db { Page, Tx }
import server/http { Created }
import server/owned
import server/row
import server/verbs { Verbs }
import ./access { Bearer, Insider, Secretary }
import ./calendar
import ./fields { Name, Year }
import ./names

pub fn add_routes(edit router: http.Router<Bearer>) {
  router.read("GET /winners", list_winners)
  router.change("POST /winners", add_win)
  router.change("DELETE /winners/:id", remove_win)
}

data RollEntry is Json, Row { id: Int, year: Int, cup: Text, member_id: Int, name: Text }

fn list_winners(insider: Insider, paging: owned.Wanted<1000>) -> Page<RollEntry> {
  rows: sql.Rows<RollEntry> = """
    select winner.id, year, cup, member_id, member.name
    from {access.winners(insider)} join {access.members(insider)} member on member.id = member_id
    """
  db.page<RollEntry>(rows, "year desc, id desc", paging.page())
}

data PastWin is Json { year: Year, cup: Name, member_id: Int }
data Added is Json, Row { id: Int }

fn add_win(secretary: Secretary, edit tx: Tx, win: PastWin) -> Created<Added> {
  names.require_not_blank("cup", win.cup)
  _ = error.found(
    tx.one<Int>(
      "select id from {access.accounts(secretary)} where id = {win.member_id} and role = 'member'"
    )
  )

  // A mistyped year that's still to come would leave the member a novice.
  calendar.require_begun(edit tx, win.year)
  require_not_awarded(access.as_insider(secretary), edit tx, win)
  require_not_recorded(access.as_insider(secretary), edit tx, win)

  Created(row.required(tx.execute_one<Added>("""
    insert into {access.editable_winners(secretary)} (year, cup, member_id)
    values ({win.year}, {win.cup}, {win.member_id}) returning id
    """)))
}

// An awarded year still takes a win for a cup that isn't worked out here.
fn require_not_awarded(insider: Insider, edit tx: Tx, win: PastWin) {
  awarded = tx.all<Text>(
    "select trophy::json ->> 'name' from {access.awarded_cups(insider)} where year = {win.year}"
  )
  if awarded.any(name => names.are_same(name, win.cup)) { fail awarded_here() }
}

fn require_not_recorded(insider: Insider, edit tx: Tx, win: PastWin) {
  recorded = tx.all<Text>("""
    select cup from {access.winners(insider)}
    where member_id = {win.member_id} and year = {win.year}
    """)
  if recorded.map(names.key).has(names.key(win.cup)) {
    fail error.conflict("That win is already recorded.", code: "already_won")
  }
}

fn awarded_here() -> error.Error {
  error.conflict("That cup was awarded here. Reopen its year instead.", code: "year_closed")
}

fn remove_win(secretary: Secretary, edit tx: Tx, id: Int) {
  winners = access.editable_winners(secretary)
  if error.found(tx.one<Bool>("select awarded_year is not null from {winners} where id = {id}")) {
    fail awarded_here()
  }

  tx.must_change("delete from {winners} where id = {id}")
}
