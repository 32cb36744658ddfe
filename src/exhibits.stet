// Members enter exhibits. Each is numbered within its class, in order of entry, so a member has no
// number of their own for a judge to follow from class to class.
import error
import json { Json }
import sql { Row }
import server/db { Page, Tx }
import server/http { Created }
import server/owned
import server/row
import server/verbs { Verbs }
import ./access { Bearer, Insider, Member }
import ./quota
import ./shows

pub fn add_routes(edit router: http.Router<Bearer>) {
  router.query("GET /shows/:id/exhibits", list_exhibits)
  router.change("POST /shows/:id/classes/:class_id/exhibits", enter)
  router.change("DELETE /shows/:id/classes/:class_id/exhibits/:number", withdraw)
}

data Exhibit is Json, Row { show_id: Int, class_id: Int, number: Int, member_id: Int }

fn list_exhibits(
  insider: Insider,
  edit tx: Tx,
  id: Int,
  paging: owned.Wanted<1000>,
) -> Page<Exhibit> {
  _ = shows.find(edit tx, id)
  tx.page<Exhibit>(
    access.exhibits(insider).where("show_id = {id}"),
    "class_id, number",
    paging.page(),
  )
}

data Entry is Json { member_id: Int? }

fn enter(insider: Insider, edit tx: Tx, id: Int, class_id: Int, entry: Entry) -> Created<Exhibit> {
  member_id = access.entrant(insider, entry.member_id)
  _ = error.found(tx.find<Member>(access.members(insider), member_id))
  shows.find(edit tx, id).require_stage([:entries])

  exhibits = access.exhibits(insider)
  entered = tx.one<Int>("""
    select count(*) from {exhibits}
    where member_id = {member_id} and show_id = {id} and class_id = {class_id}
    """)
  quota.check_room(row.required(entered), quota.own_exhibits_in_a_class)

  number = error.found(tx.execute_one<Int>(access.take_number(insider, id, class_id)))
  exhibit = Exhibit { show_id: id, class_id, number, member_id }
  tx.insert(exhibits, exhibit)
  Created(exhibit)
}

// Another member's exhibit gets 404, as if it didn't exist. The placings' foreign key refuses a
// placed one with 409.
fn withdraw(insider: Insider, edit tx: Tx, id: Int, class_id: Int, number: Int) {
  shows.find(edit tx, id).require_stage([:entries])
  tx.must_change("""
    delete from {access.exhibits(insider)}
    where show_id = {id} and class_id = {class_id} and number = {number}
    """)
}
