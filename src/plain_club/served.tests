// Reads the server's replies into the model's types.
import json { Doc, Json, Node }
import ../scenes { Amount, secretary }
import ./model { Choice, Line, Outcome, Sections, ShowCup, Tie }

fn fetch(path: Str) -> Doc { json.parse(secretary().get(path).body) }
fn pennies(money: Node) -> Int { money.decode<Amount>().units }

data Class is Json { id: Int, section: Text }

pub fn sections() -> Sections {
  classes = fetch("/classes").root().decode<List<Class>>()
  Map.of(classes, class => (class.id, class.section))
}

pub data RollEntry is Json { id: Int, year: Int, member_id: Int, cup: Text }

pub fn roll() -> List<RollEntry> { fetch("/winners").at("items").decode<List<RollEntry>>() }

pub fn cups_at(show_id: Int) -> List<ShowCup> {
  fetch("/shows/{show_id}/cups").root().decode<List<ShowCup>>()
}

// ## A year's tables

// `standings` is by the cup's id.
pub type Tables { trophies: Doc, standings: Map<Int, Doc>, money: Doc }

pub fn tables(year: Int) -> Tables {
  trophies = fetch("/years/{year}/cups")
  cup_ids = trophies.at("cups").items().map(trophy => trophy.at("cup_id").int())
  Tables {
    trophies,
    standings: Map.of(cup_ids, id => (id, fetch("/years/{year}/cups/{id}"))),
    money: fetch("/years/{year}/prize-money"),
  }
}

// The winners and the ties are the trophy table's, and the rest is from each cup's standings.
pub fn Tables.outcomes(self) -> List<Outcome> {
  @trophies.at("cups").items().map(trophy => {
    cup_id = trophy.at("cup_id").int()
    standings = @standings[cup_id]
    Outcome {
      cup_id,
      cup: trophy.at("name").decode<Text>(),
      shares: trophy.at("winners")
        .items()
        .map(each => { (each.at("member_id").int(), pennies(each.at("prize"))) }),
      ranked: standings.at("ranked").items().map(each => line(each.at("tally"), [])),
      ineligible: standings.at("ineligible")
        .items()
        .map(each => { line(each.at("tally"), each.at("bars").decode<List<Text>>()) }),
      leading_ties: trophy.at("tie_breaks").decode<List<Tie>>(),
      choices: @choices(cup_id),
    }
  })
}

fn line(tally: Node, bars: List<Text>) -> Line {
  Line {
    member_id: tally.at("member_id").int(),
    score: ["points", "firsts", "seconds", "thirds"].map(name => tally.at("score").at(name).int()),
    counted: tally.at("counted").items().map(each => each.at("place").decode<Text>()),
    bars,
  }
}

pub fn Tables.choices(self, cup_id: Int) -> List<Choice> {
  @standings[cup_id].at("choices").decode<List<Choice>>()
}

pub fn Tables.winners_in_standings(self, cup_id: Int) -> List<Int> {
  @standings[cup_id].at("winners").items().map(each => each.at("member_id").int())
}

pub data Counted is Json { class_id: Int, section: Text }

// Every result that any cup's standings show.
pub fn Tables.counted(self) -> List<Counted> {
  var found = List<Counted>()
  for _, standings in @standings {
    for part in ["ranked", "ineligible"] {
      for each in standings.at(part).items() {
        found.append(each.at("tally").at("counted").decode<List<Counted>>())
      }
    }
  }

  found
}

pub fn Tables.cups_without_show(self) -> List<Int> {
  @trophies.at("cups_without_show").decode<List<Int>>()
}

// Each member who has a prize, with their total.
pub fn Tables.owed(self) -> List<(Int, Int)> {
  members = @money.at("members").items()
  members.map(each => (each.at("member_id").int(), pennies(each.at("total")))).sorted()
}

pub fn Tables.total_owed(self) -> Int { pennies(@money.at("total")) }

pub data Status is Json { is_final: Bool, waiting_for_years: List<Int> }

// One from each of the tables.
pub fn Tables.statuses(self) -> List<Status> {
  [@trophies.root().decode<Status>(), @money.root().decode<Status>()]
    + @standings.map((_, standings) => standings.root().decode<Status>())
}
