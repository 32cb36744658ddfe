// Awarding a year's cups saves their tables as they stand, and records their winners. Years are
// awarded in order and reopened in reverse, since each one's winners decide who is a novice in the
// next.
import error
import json { AsText }
import sql { Row }
import server/db { Tx }
import server/http
import server/verbs { Verbs }
import ./access { Bearer, Insider, Secretary }
import ./choices
import ./cup_refusals
import ./cups { Cup }
import ./fields { Year }
import ./money { Money }
import ./names
import ./open_year
import ./season
import ./shows { Stage }
import ./trophies { CupTable, Trophy }
import ./year_tables
import ./years

pub fn add_routes(edit router: http.Router<Bearer>) {
  router.change("POST /years/:year/awards", award)
  router.with_errors(cup_refusals.reply_with_names, group => {
    group.change("DELETE /years/:year/awards", reopen)
  })
}

data AwardedCup is Row {
  year: Int,
  cup_id: Int,
  trophy: AsText<Trophy>,
  cup_table: AsText<CupTable>,
}

data AwardedWin is Row {
  year: Int,
  awarded_year: Int,
  cup: Text,
  member_id: Int,
  is_novice_cup: Bool,
}

fn award(secretary: Secretary, edit tx: Tx, year: Year) {
  require_ready(edit tx, year)
  insider = access.as_insider(secretary)
  every_cup = cups.all(insider, edit tx)
  require_unwon(insider, edit tx, year, every_cup)
  require_chosen(edit tx, year)

  whole_year = open_year.load(insider, edit tx, year)
  tx.execute("insert into {access.editable_awarded_years(secretary)} (year) values ({year})")

  for cup in every_cup {
    cup_table = whole_year.work_out(edit tx, cup)
    trophy = cup_table.trophy()
    wins = trophy.winners.map(winner => AwardedWin {
      year,
      awarded_year: year,
      cup: trophy.name,
      member_id: winner.member_id,
      is_novice_cup: cup.definition.value.novices_only,
    })

    tx.insert(access.editable_awarded_cups(secretary), AwardedCup {
      year,
      cup_id: cup.id,
      trophy: AsText(trophy),
      cup_table: AsText(cup_table),
    })

    _ = tx.insert_all(access.editable_winners(secretary), wins)
  }
}

fn require_ready(edit tx: Tx, year: Year) {
  if years.is_awarded(edit tx, year) {
    fail error.conflict("That year's cups are already awarded.", code: "year_closed")
  }

  stages = tx.all<Stage>("select stage from {access.shows()} where year = {year}")
  if stages.is_empty() {
    fail error.conflict("That year has no shows.", code: "no_shows")
  }

  if stages.any(stage => stage is not :published) {
    fail error.conflict("Some of the year's shows aren't published.", code: "not_published")
  }

  if not years.waiting_for(edit tx, year).is_empty() {
    fail error.conflict(
      "An earlier year's cups have to be awarded first.",
      code: "earlier_year_open",
    )
  }
}

// A win that was recorded by hand would stay on the roll, beside the cup's real winners.
fn require_unwon(insider: Insider, edit tx: Tx, year: Year, every_cup: [Cup]) {
  cup_keys = Set.of(every_cup.map(cup => names.key(cup.definition.value.name)))
  recorded = tx.all<Text>("select cup from {access.winners(insider)} where year = {year}")
  if recorded.any(name => cup_keys.has(names.key(name))) {
    fail error.conflict(
      "One of the cups already has a winner recorded for that year. Remove that win first.",
      code: "already_won",
    )
  }
}

// A cup can come to await a choice after its show is published, as when it's added late.
fn require_chosen(edit tx: Tx, year: Year) {
  for show in season.shows_of(edit tx, year) { choices.require_made(edit tx, show) }
}

// ## Reopening

data Reopening is http.Query { accept_changes: Bool = false }

// The year's saved tables and winners are deleted with it, and it then follows the current terms.
fn reopen(secretary: Secretary, edit tx: Tx, year: Year, asked: Reopening) {
  if not years.is_awarded(edit tx, year) { fail error.not_found() }
  if years.has_later_award(edit tx, year) {
    fail error.conflict("A later year has to be reopened first.", code: "later_year_closed")
  }

  if not asked.accept_changes {
    require_same_wins(access.as_insider(secretary), edit tx, year)
  }

  tx.must_change("delete from {access.editable_awarded_years(secretary)} where year = {year}")
}

// The year's own wins can stay on the roll for this, since they only bar members in later years.
fn require_same_wins(insider: Insider, edit tx: Tx, year: Year) {
  awarded = year_tables.saved_trophies(insider, edit tx, year).map(cup_wins)
  whole_year = open_year.load(insider, edit tx, year)
  reopened =
    cups.all(insider, edit tx).map(cup => { cup_wins(whole_year.work_out(edit tx, cup).trophy()) })

  changed = changed_cups(awarded, reopened)
  if changed.is_empty() { return }

  fail cup_refusals.with_names(
    error.conflict("Some cups' wins would change.", code: "wins_would_change"),
    `Send ?accept_changes=true to reopen the year and change the wins of these cups: {cups}.`,
    changed,
  )
}

// Each of the `wins` is a member's id and their prize.
data CupWins { name: Text, key: Text, wins: List<(Int, Money)> }

fn cup_wins(trophy: Trophy) -> CupWins {
  CupWins {
    name: trophy.name,
    key: names.key(trophy.name),
    wins: trophy.winners.map(winner => (winner.member_id, winner.prize)),
  }
}

// The names of the cups whose wins differ between the two tables.
fn changed_cups(before: [CupWins], after: [CupWins]) -> List<Text> {
  // A cup is named just if it gains or loses a winner, or has another prize for one.
  claim every name: Text {
    result.has(name) == any cup in before + after {
      cup.name == name and not has_same_wins(cup.key, before, after)
    }
  }

  changed = (before + after).filter(cup => not has_same_wins(cup.key, before, after))
  Set.of(changed.map(cup => cup.name)).keys()
}

fn has_same_wins(key: Str, before: [CupWins], after: [CupWins]) -> Bool {
  claim result == is_permutation(wins_under(key, before), wins_under(key, after))

  wins_under(key, before).sorted() == wins_under(key, after).sorted()
}

// Stored cups can have names that match, so a member may have the same win twice.
fn wins_under(key: Str, table: [CupWins]) -> List<(Int, Money)> {
  table.filter(cup => cup.key == key).flat_map(cup => cup.wins)
}
