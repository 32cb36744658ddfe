// Compares what the server shows with the model, and with what the server shows elsewhere.
import ../spellings { are_alike }
import ./model { Exhibit, Model, Outcome, Show, years }
import ./served { RollEntry, Status, Tables }

pub fn compare(club: Model) {
  // Whatever the step was, every cup can still be won.
  sections = served.sections()
  expect club.cups.all((_, cup) => cup.can_be_won(sections))

  roll = served.roll()
  expect roll.map(win => (win.year, win.member_id, win.cup)).sorted()
    == club.wins.map(win => (win.year, win.member_id, win.cup)).sorted()

  for year in years {
    tables = served.tables(year)
    compare_tables(club, year, tables)
    if club.awarded.has(year) {
      check_roll(roll.filter(win => win.year == year), tables.outcomes())
    }

    for show in club.shows_in(year) { compare_cups_at(club, show, tables) }
  }
}

fn compare_tables(club: Model, year: Int, tables: Tables) {
  expect tables.outcomes() == club.outcomes(year)
  expect tables.cups_without_show() == club.cups_without_show(year)
  expect tables.owed() == club.owed(year)
  expect tables.total_owed() == club.owed(year).sum(each => each.1)

  status = Status { is_final: club.awarded.has(year), waiting_for_years: club.waiting_for(year) }
  for each in tables.statuses() { expect each == status }

  // Every result has its own class's section, letter for letter.
  typed = club.awarded.get(year)?.sections else club.sections
  for counted in tables.counted() { expect counted.section == typed[counted.class_id] }
}

// The roll of winners gives an awarded cup to just those whom its trophy table does.
fn check_roll(wins_that_year: [RollEntry], awarded: [Outcome]) {
  for outcome in awarded {
    listed = wins_that_year.filter(win => are_alike(win.cup, outcome.cup))
    expect listed.map(win => win.member_id).sorted() == outcome.shares.map(share => share.0)
  }
}

fn compare_cups_at(club: Model, show: Show, tables: Tables) {
  cups = served.cups_at(show.id)
  expect cups == club.cups_at(show)
  if not show.is_published { return }

  // Each card agrees with the server's own standings, and its owner wins the cup.
  for cup in cups {
    choices = tables.choices(cup.cup_id)
    best = choices.first_where(each => each.show_id == show.id and each.bars.is_empty())
    expect cup.winning_choice
      == best.map(choice => Exhibit { class_id: choice.class_id, number: choice.number })
    if best is some(choice) {
      expect tables.winners_in_standings(cup.cup_id).has(choice.member_id)
    }
  }
}
