// What the treasurer puts in each member's envelope.
import format { Flat }
import json { Json }
import sql { Row }
import server/db { Tx }
import server/http
import server/verbs { Verbs }
import ./access { Bearer, Insider }
import ./fields { Year }
import ./money { Money }
import ./trophies { Trophy }
import ./year_tables
import ./years { Status }

pub fn add_routes(edit router: http.Router<Bearer>) {
  router.query("GET /years/:year/prize-money", prize_money)
}

// One prize, from either a class or a cup.
data Won is Row { member_id: Int, name: Text, from_class: Money, from_cup: Money }

data Payout is Json {
  member_id: Int,
  name: Text,
  from_classes: Money,
  from_cups: Money,
  total: Money,
}

data PrizeMoney is Json { status: Flat<Status>, total: Money, members: List<Payout> }

fn prize_money(insider: Insider, edit tx: Tx, year: Year) -> PrizeMoney {
  class_prizes = tx.all<Won>("""
    select member_id, name, prize as from_class, 0 as from_cup
    from {access.results(insider)} result
      join {access.members(insider)} member on member.id = member_id
    where year = {year} order by member_id
    """)
  add_up(class_prizes, year_tables.trophies_of(insider, edit tx, year), years.status(edit tx, year))
}

fn add_up(class_prizes: [Won], cups: [Trophy], status: Status) -> PrizeMoney {
  claim result.members == payouts(all_prizes(class_prizes, cups))

  // The club pays out just what was won.
  claim result.total.units == result.members.sum(payout => payout.total.units)
  claim result.total.units
    == all_prizes(class_prizes, cups).sum(won => won.from_class.units + won.from_cup.units)

  members = payouts(all_prizes(class_prizes, cups))
  PrizeMoney { status: Flat(status), total: members.sum(each => each.total), members }
}

fn all_prizes(class_prizes: [Won], cups: [Trophy]) -> List<Won> {
  // Each member keeps their prizes from classes, and gains their share of each cup that they won.
  claim every member_id: Int {
    own = result.filter(won => won.member_id == member_id)
    before = class_prizes.filter(won => won.member_id == member_id)
    own.sum(won => won.from_class.units) == before.sum(won => won.from_class.units)
      and own.sum(won => won.from_cup.units)
        == before.sum(won => won.from_cup.units) + cups.sum(cup => share_of(cup, member_id))
  }

  class_prizes + cups.flat_map(cup => cup.winners.map(winner => Won {
    member_id: winner.member_id,
    name: winner.name,
    from_class: 0,
    from_cup: winner.prize,
  }))
}

// In pennies.
spec fn share_of(cup: Trophy, member_id: Int) -> Int {
  cup.winners.filter(winner => winner.member_id == member_id).sum(winner => winner.prize.units)
}

fn payouts(prizes: [Won]) -> List<Payout> {
  // Everyone who won a prize is listed once, and is paid their own prizes and no others.
  claim every won in prizes {
    any payout in result { payout.member_id == won.member_id }
  }

  claim every i in 0..result.size {
    every j in 0..i { result[i].member_id != result[j].member_id }
  }

  claim every payout in result {
    own = prizes.filter(won => won.member_id == payout.member_id)
    payout.from_classes == own.sum(won => won.from_class)
      and payout.from_cups == own.sum(won => won.from_cup)
      and payout.total == payout.from_classes + payout.from_cups
  }

  // This follows from the others. `add_up` needs it, to prove the year's total.
  claim result.sum(payout => payout.total.units)
    == prizes.sum(won => won.from_class.units + won.from_cup.units)

  by_member = prizes.group_by(won => won.member_id)
  proof sum_by_groups(prizes, won => won.member_id, by_member, won => won.from_class.units)
  proof sum_by_groups(prizes, won => won.member_id, by_member, won => won.from_cup.units)
  by_member.map((member_id, own) => {
    from_classes = own.sum(won => won.from_class)
    from_cups = own.sum(won => won.from_cup)
    Payout {
      member_id,
      name: own[0].name,
      from_classes,
      from_cups,
      total: from_classes + from_cups,
    }
  })
}
