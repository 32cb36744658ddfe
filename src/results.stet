// A published show's results, where the numbers get their names.
import json { Json }
import sql { Row }
import server/db { Tx }
import server/http
import server/verbs { Verbs }
import ./access { Bearer, Insider }
import ./money { Money }
import ./scoring { Place }
import ./shows

pub fn add_routes(edit router: http.Router<Bearer>) {
  router.query("GET /shows/:id/results", list_results)
}

data NamedResult is Json, Row {
  class_id: Int,
  class: Text,
  place: Place,
  number: Int,
  member_id: Int,
  name: Text,
  prize: Money,
}

fn list_results(insider: Insider, edit tx: Tx, id: Int) -> List<NamedResult> {
  shows.find(edit tx, id).require_stage([:published])
  var found = tx.all<NamedResult>("""
    select result.*, class.name as class, member.name
    from {access.results(insider)} result
      join {access.classes()} on class.id = class_id
      join {access.members(insider)} member on member.id = member_id
    where show_id = {id}
    """)
  found.sort_by(each => (each.class_id, Int(each.place)))
  found
}
