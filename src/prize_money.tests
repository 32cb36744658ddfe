import keys
import server/scenarios
import ./scenes { Club, CupTerms, add_cup, hold_show, secretary, with_club }

with scenarios, Keys, keys.KeyChecks = scenes.server_keys()

test "each placed exhibit is paid, and joint winners share a cup's purse" {
  with_club(club => {
    Club { judge, ann, bo, cy } = club
    _ = add_cup("Shared Cup", CupTerms { class_ids: [1, 2], purse: 10.01 })
    _ = add_cup("Unwon Cup", CupTerms { class_ids: [3], purse: 50 })
    _ = hold_show(judge, "2027-08-14", [(1, [ann, bo, ann]), (2, [bo, ann, cy])])
    _ = hold_show(judge, "2028-08-12", [(1, [cy])])

    members = `[{"member_id":3,"name":"Ann","from_classes":5.50,"from_cups":5.00,"total":10.50},`
      + `{"member_id":4,"name":"Bo","from_classes":5.00,"from_cups":5.00,"total":10.00},`
      + `{"member_id":5,"name":"Cy","from_classes":0.50,"from_cups":0.00,"total":0.50}]`
    rest = "\"waiting_for_years\":[],\"total\":21.00,\"members\":{members}"
    path = "/years/2027/prize-money"
    expect cy.client.get(path).body == "\{\"is_final\":false,{rest}}"

    // Next year's purse doesn't change what's owed for this one.
    _ = scenes.award(2027)
    bigger = CupTerms { class_ids: [1, 2], purse: 99 }
    expect scenes.redefine_cup(1, "Shared Cup", bigger).status() == 204
    expect cy.client.get(path).body == "\{\"is_final\":true,{rest}}"
  })
}
