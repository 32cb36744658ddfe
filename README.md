# Garden Show Trophy Table

An HTTP service on Postgres for a gardening club. Members enter classes, judges place numbered exhibits without seeing names, and the secretary defines the cups, which go to the most points or to the judges' choice of the best exhibit. The service works out each cup's standings, the prize money and an explanation of every tie-break. NOTES.md has the choices that were made where SPEC.md is silent.

## Running it
`stet build` writes tmp/main. It needs an empty database on Postgres 14 or later, and creates its own tables.

    export ADMIN_TOKEN=$(openssl rand -hex 16)    # the first secretary's token
    DATABASE_URL=postgres://club@localhost/club tmp/main &

It listens on 127.0.0.1:8080, unless you set HOST and PORT. To try it on a development database, run `kit/bin/with-database tmp/main &` instead. Then hold a show:

    call() { curl -s -X "$1" "127.0.0.1:8080$2" -H "Authorization: Bearer ${TOKEN:-$ADMIN_TOKEN}" ${3:+--json "$3"}; }
    call POST /accounts '{"name": "Ann", "role": "member"}'    # 2
    call POST /accounts '{"name": "Bo", "role": "member"}'     # 3
    call POST /accounts '{"name": "Jo", "role": "judge"}'      # 4
    judge=$(call POST /accounts/4/token | cut -d'"' -f4)
    call POST /classes '{"name": "Onions", "section": "Vegetables"}'
    call POST /cups '{"name": "Onion Cup", "class_ids": [1], "purse": 10}'
    call POST /shows '{"name": "Summer Show", "held_on": "2027-08-14"}'
    call PUT /shows/1/classes/1 '{"first_prize": 3, "second_prize": 2}'
    call POST /shows/1/classes/1/exhibits '{"member_id": 2}'
    call POST /shows/1/classes/1/exhibits '{"member_id": 3}'
    call PUT /shows/1/stage '{"stage": "judging"}'
    TOKEN=$judge call PUT /shows/1/classes/1/judging '{"first": 2, "second": 1}'
    call PUT /shows/1/stage '{"stage": "published"}'
    call POST /years/2027/awards
    call GET /years/2027/cups           # Bo wins
    call GET /years/2027/prize-money    # Ann gets 2.00, and Bo 13.00

Stop a running build before you start a newer one, which brings the way that stored names are compared up to date as it starts. A build from before the migration `add_cup_awarded_for` won't start on a database that has run it.

## Routes
"Club" means members and secretaries, but not judges.

| Route | Who | What |
|-|-|-|
| `GET, POST /accounts`, `PUT /accounts/:id` | secretary | `name`, an optional year `born`, and for a new one its `role`: `member`, `judge` or `secretary` |
| `POST /accounts/:id/token` | secretary | A new token, which ends the last one. For account 1, change ADMIN_TOKEN and restart instead |
| `GET /classes` | all | The club's classes |
| `POST /classes`, `PUT /classes/:id` | secretary | `name` and `section`. A change that would leave a cup with too few sections gets 409 `unwinnable`, so alter the cup first |
| `GET /years/:year/shows`, `GET /shows/:id/classes` | all | The shows, and each one's schedule, with the classes that await judging |
| `POST /shows`, `PUT, DELETE /shows/:id` | secretary | `name` and `held_on` |
| `PUT, DELETE /shows/:id/classes/:class_id` | secretary | `first_prize`, `second_prize` and `third_prize` |
| `PUT /shows/:id/stage` | secretary | `stage`: `entries`, `judging` or `published`. Publishing gets 409 `not_chosen` while a cup awaits a choice there |
| `POST /shows/:id/classes/:class_id/exhibits` | club | A member sends `{}`, and a secretary a `member_id`. The reply has the exhibit's number |
| `DELETE /shows/:id/classes/:class_id/exhibits/:number`, `GET /shows/:id/exhibits` | club | A member's own exhibits, or for a secretary everyone's |
| `GET, PUT /shows/:id/classes/:class_id/judging` | judge | The numbers placed `first`, `second` and `third`. Changing them cancels the show's lists for the cups that have the class, so send those last |
| `GET /shows/:id/cups` | secretary, or a judge at `judging` | The show's best-exhibit cups, each with `cup_id`, `name`, `class_ids`, `choices` and `awaits_choice`. A secretary also gets `winning_choice` at any stage: the `class_id` and `number` of the exhibit that takes the cup's card, if one does. They get `waiting_for_years` too, since awarding those may move the card |
| `PUT /shows/:id/cups/:cup_id/choices` | judge | `choices`: up to 20 placed exhibits, best first, each a `class_id` and a `number`. An empty list withholds the cup |
| `GET /shows/:id/results` | club | A published show's placings, with names |
| `GET /cups`, `GET /winners` | club | The cups' terms, and everyone who has won a cup |
| `POST /cups`, `PUT, DELETE /cups/:id` | secretary | The terms below |
| `POST /winners`, `DELETE /winners/:id` | secretary | A win from before the service: `year`, `cup` and `member_id` |
| `GET /years/:year/cups` | club | The trophy table: each cup's winners, and the tie-breaks among its leaders. `cups_without_show` has the ids of those whose `show` the year doesn't have |
| `GET /years/:year/cups/:id` | club | One cup's standings, with the results counted, every tie-break, and who is ineligible and why. A best-exhibit cup has `choices` instead, each with its owner and any `bars` |
| `GET /years/:year/prize-money` | club | What each member is owed |
| `POST, DELETE /years/:year/awards` | secretary | Makes the year's cups final, or reopens them. Awarding gets 409 `not_chosen` while a cup awaits a choice. Reopening gets 409 `wins_would_change` if it would change who won a cup or their prize, unless you send `?accept_changes=true` |
| `GET /healthz` | anyone | Whether the server is up |

A PUT replaces the whole record. Exhibits and winners come in pages, so pass a page's `next` as `?after=`. To retry an entry safely, send an `Idempotency-Key` header. A refusal is `{"error": "…"}`, often with a `code`.

A year's trophy table, standings and prize money each have `is_final`, and `waiting_for_years`: the earlier years that have to be awarded first, which may change who is a novice.

| A cup's term | Meaning | Default |
|-|-|-|
| `name`, `class_ids` | What it's called, and the classes that count | required |
| `show` | Only the year's shows of this name count | every show |
| `awarded_for` | `points`, or `best_exhibit` for the first of a judge's choices that isn't barred. That needs a `show`, and leaves `points`, `best_results`, `ties_on`, `min_classes` and `min_sections` at their defaults | `points` |
| `points` | For `first`, `second` and `third` | 3, 2 and 1 |
| `best_results` | How many of a member's best results earn points | all |
| `ties_on` | Whether ties look at `counted_results` or `all_results` | `counted_results` |
| `min_classes`, `min_sections` | How many different ones a member has to be placed in | 1 |
| `novices_only` | Bars anyone who won a cup in an earlier year | false |
| `max_age` | The oldest that a member may become in that year | none |
| `purse` | The prize money that goes with it | 0 |

## Limits
**Sizes**
- A club may have 2,000 accounts, 1,000 classes and 50 cups. A year may have 100 shows, with 2,000 classes among them, and a member 20 exhibits in a class. One more gets 409 `over_quota`.
- A name or a section is one line of up to 100 characters, a judge's list has up to 20 exhibits, and a request's body up to 64 KiB.
- A place earns from 1 to 1,000 points, a prize or a purse is at most 1,000,000.00, `max_age` is at most 150, and years run from 1 to 9999.

**Names**
- Names and sections are compared without regard to case, spacing, or the six invisible characters and the styles of apostrophe, quotation mark and hyphen that NOTES.md lists. Letters that only look alike, such as a Latin and a Cyrillic A, stay different, and any other invisible character or mark counts.
- Turkish capitals are the exception to ignoring case: a cup for "IŞIK SERGİSİ" misses the show "Işık Sergisi".
- A member who is renamed after an award keeps the old name in that year's trophy table and standings, but has the new one on the roll and in the prize money.
- A year that an older build awarded may show its sections in lower case, until it's reopened.

**Cups**
- A cup finds its show by name, so renaming a show takes it out of its cups in a year that isn't awarded. That doesn't block the award, and nothing says afterwards why nobody won, so look at `cups_without_show` first.
- A cup whose show has scheduled too few of its classes or sections has no winner, and isn't in `cups_without_show`.
- A cup's variety can be met by a result that isn't among the member's best. The standings don't show that result, and the ones that earn the points needn't have the variety.
- A show that's taken back from `published` drops out of the year's tables and prize money, and they don't say so. Pay out only once `is_final` is true.
- A reopened year's wins leave the roll until it's awarded again. Meanwhile a later year's tables treat its winners as novices, and name it in `waiting_for_years`.
- A win that's recorded by hand is taken on trust. So the roll can show an earlier winner with a cup that's now for novices, or a second winner of an awarded cup under a name that the cup was given later.

**Judging**
- Exhibits are numbered in order of entry, so a judge who knows who entered first can guess whose an exhibit is.
- A secretary is trusted not to judge, though they issue the judges' tokens.
- A judge is never sent `winning_choice`, but one who sees the card on the bench can tell that their higher choices were barred.
- Only a change of placings cancels a list, so adding a class that's already judged to its cup doesn't. A list that an older build let outlive its placings stands too.
- An awarded year's card leaves `GET /shows/:id/cups` if the show is renamed or the cup is deleted, though the year's table keeps the winner.

**The server**
- Withdrawing a placed exhibit, canceling a show with placings and dropping a class with exhibits all get 409 "a link to another record doesn't allow this change", with no `code`. At a show that went back to `entries` unpublished, the first tells a member that their exhibit was placed.
- `GET /healthz` doesn't check the database, so it says "ok" while that's down and other requests get 503.
- There's no rate limit. A member in a loop can store about 500 idempotency keys a second, each for a day, and the remedy is to replace their token.
- In the largest club that the quotas allow, dozens of requests at once for an open year's tables can take 2 GB, and some get 503.

## What's proved and what's tested
**Proved,** about the calculations:
- A cup is worked out by its own terms, and each member is listed once, with their own placings. A cup for one show counts just the placings and choices at shows of that name.
- Only a member's best exhibit in a class earns points, and the points come from their best results. The results that are shown are just those, and add up to the points.
- A member is ineligible for a points cup exactly when an earlier win, their age, or too few different classes or sections bars them, and is given every such reason.
- A points cup's winners are exactly the eligible members whom no other eligible member beats on points, then firsts, seconds and thirds.
- In a cup's standings, each eligible member who is level on points with the next has a tie-break that names what decided it, and no tie-break is made up. The trophy table has the same winners, and just the tie-breaks among those level with them on points. The tie-breaks' wording, their order and that none is repeated are only tested.
- A best-exhibit cup's winners are exactly the owners of each show's highest choice that isn't barred, each listed once. Every choice is shown, with exactly the bars that apply: an earlier win, age, or a class that has left the cup.
- With either kind of cup, nobody on record as winning in an earlier year takes a novice cup. A cup with an age limit goes only to a member whose year of birth is known and meets it.
- A cup's card (`winning_choice`) goes on the show's highest choice that isn't barred, and there's no card only if there's no such choice. Other shows' lists can't move it. Once the standings count that show's list, the card's owner is one of the cup's winners.
- Joint winners get one equal share each. The shares never add up to more than the purse, and less than a penny each is left over.
- Each member's prize money is their own prizes from classes plus their shares of cups, and the year's total is the sum of everyone's.
- When a year's awarded and reopened tables are compared, a cup is named exactly when its winners or their prizes differ. Gathering each cup's wins under its name, and refusing to reopen, are only tested.

All of these assume that the calculation was given the right facts. What comes before and after it is only tested:
- Finding those facts: the cups' terms, sections, years of birth, earlier wins, placings, the prize for each place, and the judges' lists in order. That includes leaving out other years and unpublished shows, and deciding which names and sections match.
- Handing each cup its own facts, and putting its answer in the reply.
- Saving an awarded year, adding its winners to the record of wins, and reading it back.
- That a request succeeds.

**Checked by the database at each commit,** whichever route made the change:
- No novice cup is awarded to an earlier winner. A win that's recorded by hand isn't checked against its cup's terms.
- No year is awarded while an earlier one with shows is open.
- An awarded year's shows stay published. Its saved tables and winners are never edited, and are deleted only by reopening it. That `POST /winners` can't give its cups another winner is only tested, and holds only for the names that they had when awarded.
- Placings change only while a show is being judged, and a published show's prizes don't change. An exhibit keeps its owner, and a show its year.
- In a class, no exhibit takes two places and no place goes to two exhibits.
- Every exhibit on a judge's list is placed at that show, and is on that list once.
- No class or cup is given a name that matches another's, and nor is an account within its role. Which names match is only tested.

**Only tested:**
- The SQL, and that valid requests are accepted. Beside the scenes, src/plain_club.tests takes 1,800 random steps on both the server and a plain model, such as judging, choosing exhibits, renaming a show, moving a class, recording a win, awarding and reopening. It compares the cups, winners, results' sections, prize money and years waited for after each.
- That no request leaves a cup's variety impossible to meet, which those steps check too, even when two changes race (src/classes.tests).
- That names and sections match however they're spaced and whichever style their marks have, including those that an older build stored (src/names.tests and src/database.tests), and that a win is recorded once (src/winners.tests).
- Which lists are accepted, kept and canceled, and that a cup that awaits a choice holds up its show and its year (src/choices.tests, and the plain model). So are `cups_without_show` (src/year_tables.tests), and opening a year that an older build awarded (src/database.tests).
- That the route sends each cup's `winning_choice` from the right list, or from the saved standings of an awarded year, that publishing never moves it, and that no award moves one whose `waiting_for_years` was empty (src/cards.tests, and the plain model).
- That nothing a judge is sent depends on whose an exhibit is or whether they're eligible, or shows an entry as it arrives (src/judging.tests), and that each role can do only its own job (src/main.tests).
- That no request panics or breaks one of the database's rules. Two searches in src/main.tests try every route that writes between them. Each reports some of the other's routes as not tested: the second is the one that awards and reopens years, withdraws and chooses exhibits, and removes past wins.
- That reopening is refused just when its year's wins would change, and otherwise leaves that year's wins and prize money as they were (src/awards.tests, and the plain model).
- That a replaced token can't begin a write (src/accounts.tests).
- That a year is awarded whole or not at all, even with races and crashes.

The scripts in test/ run the built server, with many callers at once and with the most classes, cups and choices. slow/largest_club.py runs the largest club that the quotas allow. It takes over a minute, so the gate leaves it out: after `stet build`, run `DATA=$(mktemp -d) PORT=8081 PROGRAM=tmp/main kit/bin/with-database slow/largest_club.py`. That club's cups take about 10 s and 600 MB to award, and 5 s to reopen.
