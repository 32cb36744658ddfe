# Garden Show Trophy Table

This service works out who wins a gardening club's cups. Members enter exhibits in a show's classes, and judges place them by number, without seeing names. The secretary defines each cup, which goes either to the member with the most points or to the judges' choice of the best exhibit. From the year's published shows, the service gives each cup's standings, explains every tie-break and adds up the prize money.

It's an HTTP API that keeps its data in Postgres. [The rules for picking winners and sharing money are proved](#whats-proved-and-whats-tested), and the storage and the routes around them are tested. NOTES.md has the rules that this page doesn't give.

## Holding a show
Paste this into a shell at the top of the project. It starts the server on a new development database, holds a show with one class, and awards the year's one cup. The first build takes about two minutes.

```sh
stet build
export ADMIN_TOKEN=$(openssl rand -hex 16)    # the first secretary's token
DATA=$(mktemp -d) kit/bin/with-database tmp/main > tmp/server.log 2>&1 &
curl -s --retry 60 --retry-delay 1 --retry-connrefused 127.0.0.1:8080/healthz > /dev/null

call() { curl -s -X "$1" "127.0.0.1:8080$2" -H "Authorization: Bearer ${TOKEN:-$ADMIN_TOKEN}" --json "$3"; }
{
  call POST /accounts '{"name": "Ann", "role": "member"}'    # account 2
  call POST /accounts '{"name": "Bo", "role": "member"}'     # account 3
  call POST /accounts '{"name": "Jo", "role": "judge"}'      # account 4
  judge=$(call POST /accounts/4/token | cut -d'"' -f4)
  call POST /classes '{"name": "Onions", "section": "Vegetables"}'
  call POST /cups '{"name": "Onion Cup", "class_ids": [1], "purse": 10}'
  call POST /shows '{"name": "Summer Show", "held_on": "2027-08-14"}'
  call PUT /shows/1/classes/1 '{"first_prize": 3, "second_prize": 2}'
  call POST /shows/1/classes/1/exhibits '{"member_id": 2}'   # exhibit 1
  call POST /shows/1/classes/1/exhibits '{"member_id": 3}'   # exhibit 2
  call PUT /shows/1/stage '{"stage": "judging"}'
  TOKEN=$judge call PUT /shows/1/classes/1/judging '{"first": 2, "second": 1}'
  call PUT /shows/1/stage '{"stage": "published"}'
  call POST /years/2027/awards
} > /dev/null
call GET /years/2027/cups; echo
call GET /years/2027/prize-money; echo
kill $!
```

It prints the trophy table and the prize money, each on one line. Bo wins the cup and is owed 13.00, and Ann is owed 2.00.

```json
{"is_final":true,"waiting_for_years":[],"cups_without_show":[],"cups":[
  {"cup_id":1,"name":"Onion Cup","winners":[{"member_id":3,"name":"Bo","points":3,"prize":10.00}],"tie_breaks":[]}]}
{"is_final":true,"waiting_for_years":[],"total":15.00,"members":[
  {"member_id":2,"name":"Ann","from_classes":2.00,"from_cups":0.00,"total":2.00},
  {"member_id":3,"name":"Bo","from_classes":3.00,"from_cups":10.00,"total":13.00}]}
```

For a real club, run tmp/main with ADMIN_TOKEN set, and with DATABASE_URL naming a database on Postgres 14 or later, as in `postgres://club@localhost/club`. It creates its own tables in an empty one. It listens on 127.0.0.1:8080, unless you set HOST and PORT.

## Routes
Each caller sends their account's token as `Authorization: Bearer …`. "Club" means members and secretaries, but not judges.

| Route | Who | What |
|-|-|-|
| `GET, POST /accounts`, `PUT /accounts/:id` | secretary | `name`, an optional year `born`, and for a new one its `role`: `member`, `judge` or `secretary` |
| `POST /accounts/:id/token` | secretary | A new token, which ends the last one. For account 1, change ADMIN_TOKEN and restart instead |
| `GET /classes` | all | The club's classes |
| `POST /classes`, `PUT /classes/:id` | secretary | `name` and `section`. A change that would leave a cup with too few sections gets 409 `unwinnable`, so alter the cup first |
| `GET /years/:year/shows`, `GET /shows/:id/classes` | all | The shows, and each one's schedule, with the classes that await judging |
| `POST /shows`, `PUT, DELETE /shows/:id` | secretary | `name` and `held_on` |
| `PUT, DELETE /shows/:id/classes/:class_id` | secretary | `first_prize`, `second_prize` and `third_prize` |
| `PUT /shows/:id/stage` | secretary | `stage`: `entries`, `judging` or `published`. Publishing gets 409 `not_chosen` while a cup awaits a choice there |
| `POST /shows/:id/classes/:class_id/exhibits` | club | A member sends `{}`, and a secretary a `member_id`. The reply has the exhibit's number |
| `DELETE /shows/:id/classes/:class_id/exhibits/:number`, `GET /shows/:id/exhibits` | club | A member's own exhibits, or for a secretary everyone's |
| `GET, PUT /shows/:id/classes/:class_id/judging` | judge | The numbers placed `first`, `second` and `third`. Changing them cancels the show's lists for the cups that have the class, so send those last |
| `GET /shows/:id/cups` | secretary, or a judge at `judging` | The show's best-exhibit cups, each with `cup_id`, `name`, `class_ids`, `choices` and `awaits_choice`. A secretary also gets `winning_choice` at any stage: the `class_id` and `number` of the exhibit that takes the cup's card, if one does. They get `waiting_for_years` too, since awarding those may move the card |
| `PUT /shows/:id/cups/:cup_id/choices` | judge | `choices`: up to 20 placed exhibits, best first, each a `class_id` and a `number`. An empty list withholds the cup at that show |
| `GET /shows/:id/results` | club | A published show's placings, with names |
| `GET /cups`, `GET /winners` | club | The cups' terms, and everyone who has won a cup |
| `POST /cups`, `PUT, DELETE /cups/:id` | secretary | The terms below |
| `POST /winners`, `DELETE /winners/:id` | secretary | A win from before the service: `year`, `cup` and `member_id` |
| `GET /years/:year/cups` | club | The trophy table: each cup's winners, and the tie-breaks among its leaders. Until the year is awarded, `cups_without_show` has the ids of those whose `show` it doesn't have at any stage |
| `GET /years/:year/cups/:id` | club | One cup's standings, with the results counted, every tie-break, and who is ineligible and why. A best-exhibit cup has `choices` instead, each with its owner and any `bars` |
| `GET /years/:year/prize-money` | club | What each member is owed |
| `POST, DELETE /years/:year/awards` | secretary | Makes the year's cups final, or reopens them. Awarding gets 409 `not_chosen` while a cup awaits a choice. Reopening gets 409 `wins_would_change` if it would change who won a cup or their prize, unless you send `?accept_changes=true` |
| `GET /healthz` | anyone | Whether the server is up |

A PUT replaces the whole record. Exhibits and winners come in pages of 1,000, or fewer if you ask with `?limit=`. To get the following page, pass a page's `next` as `?after=`. To retry an entry safely, send an `Idempotency-Key` header. A refusal is `{"error": "…"}`, often with a `code`.

A year's trophy table, standings and prize money each have `is_final`, which is true once the year is awarded. Their `waiting_for_years` lists the earlier years that have to be awarded first, which may change who is a novice.

## A cup's terms
| Term | Meaning | Default |
|-|-|-|
| `name`, `class_ids` | What it's called, and the classes that count | required |
| `show` | Only the year's shows of this name count | every show |
| `awarded_for` | `points`, or `best_exhibit` for the first of a judge's choices that isn't barred. That needs a `show`, and leaves `points`, `best_results`, `ties_on`, `min_classes` and `min_sections` at their defaults, or it gets 400 `bad_terms` | `points` |
| `points` | For `first`, `second` and `third`. No place earns more than the one above it | 3, 2 and 1 |
| `best_results` | How many of a member's best results earn points | all |
| `ties_on` | Whether ties look at `counted_results` or `all_results` | `counted_results` |
| `min_classes`, `min_sections` | The cup's variety: how many different ones a member has to be placed in | 1 |
| `novices_only` | Bars anyone who won a cup in an earlier year | false |
| `max_age` | The oldest that a member may become in that year | none |
| `purse` | The prize money that goes with it | 0 |

## Limits
**Sizes**
- A club may have 2,000 accounts, 1,000 classes and 50 cups. A year may have 100 shows, with 2,000 classes among them, and a member 20 exhibits in a class. One more gets 409 `over_quota`.
- A name or a section is one line of up to 100 characters, a judge's list has up to 20 exhibits, and a request's body up to 64 KiB.
- A place earns from 1 to 1,000 points, a prize or a purse is at most 1,000,000.00, `max_age` is at most 150, and years run from 1 to 9999.

**Names**
- Names and sections are compared without regard to case, spacing, or the six invisible characters and the styles of apostrophe, quotation mark and hyphen that NOTES.md lists. Letters that only look alike, such as a Latin and a Cyrillic A, stay different, and any other invisible character or mark counts.
- Turkish capitals are the exception to ignoring case: a cup for "IŞIK SERGİSİ" misses the show "Işık Sergisi".
- A member who is renamed after an award keeps the old name in that year's trophy table and standings, but has the new one on the roll and in the prize money.

**Cups**
- A cup finds its show by name, so renaming a show takes it out of its cups in a year that isn't awarded. A cup without its show has no winner and doesn't block the award. Nothing says afterwards why nobody won, so look at `cups_without_show` first.
- A cup whose show has scheduled too few of its classes or sections has no winner, and isn't in `cups_without_show`.
- A cup's variety can be met by a result that isn't among the member's best. The standings don't show that result, and the ones that earn the points needn't have the variety.
- A show that's taken back from `published` drops out of the year's tables and prize money, and they don't say so. Pay out only once `is_final` is true.
- A reopened year's wins leave the roll until it's awarded again. Meanwhile a later year's tables treat its winners as novices, and name it in `waiting_for_years`.
- A win that's recorded by hand is taken on trust. So the roll can show an earlier winner with a cup that's now for novices, or a second winner of an awarded cup under a name that the cup was given later.

**Judging**
- Exhibits are numbered in order of entry, so a judge who knows who entered first can guess whose an exhibit is.
- A secretary is trusted not to judge, though they issue the judges' tokens.
- A judge is never sent `winning_choice`, but one who sees the card on the bench can tell that their higher choices were barred.
- Only a change of placings cancels a list, so adding a class that's already judged to its cup doesn't.
- An awarded year's card leaves `GET /shows/:id/cups` if the show is renamed or the cup is deleted, though the year's table keeps the winner.

**The server**
- Withdrawing a placed exhibit, canceling a show with placings and dropping a class with exhibits all get 409 "a link to another record doesn't allow this change", with no `code`. At a show that went back to `entries` unpublished, the first tells a member that their exhibit was placed.
- `GET /healthz` doesn't check the database, so it says "ok" while that's down and other requests get 503.
- There's no rate limit. A member in a loop can store up to about 600 idempotency keys a second, each for a day, and the remedy is to replace their token.
- The largest club that the quotas allow takes 9 to 13 s to award and 3 to 5 s to reopen on four cores, and the server grows to about 600 MB. Dozens of requests at once for that club's tables in an open year can take over 3 GB, and some get 503.

## Coming from an older build
- Stop the running build before you start a newer one, which updates how stored names are compared as it starts. Records whose names come to match are both kept.
- A build from before the migration `add_cup_awarded_for` won't start on a database that has run it.
- A cup that was stored before cups had `show` and `awarded_for` is a points cup for every show.
- A year that an older build awarded may show its sections in lower case, until it's reopened.
- A judge's list that an older build let outlive its placings still stands.

## What's proved and what's tested
`stet prove --thorough` checks the proofs, and `stet test --thorough --scripts` runs the tests.

**These are proved,** for whatever facts the calculations are given:
- A cup is worked out by its own terms, and a cup for one show counts just the placings and choices at shows of that name.
- Each member is listed once, with their own placings. Only their best exhibit in a class earns points, and the results that are shown are just their best ones, which add up to those points.
- A member is ineligible for a points cup exactly when an earlier win, their age or too little variety bars them, and is given every such reason.
- A points cup's winners are exactly the eligible members whom no other beats on points, then firsts, seconds and thirds.
- Each eligible member who is level on points with the next has a tie-break that names what decided it, and none is made up. The trophy table has the same winners, and just the tie-breaks among the leaders.
- A best-exhibit cup's winners are exactly the owners of each show's highest choice that isn't barred. Every choice is shown, with exactly the bars that apply.
- A cup's card goes on that choice if there is one, and other shows' lists can't move it. Once the standings count the show's list, the card's owner is one of the winners.
- Nobody on record as winning in an earlier year takes a novice cup. A cup with an age limit goes only to a member whose year of birth is known and meets it.
- Joint winners get one equal share each. The shares never exceed the purse, and less than a penny each is left over.
- Each member is owed their own prizes from classes plus their shares of cups, and the year's total is the sum of everyone's.
- When the awarded and the reopened wins are compared, a cup is named exactly when its winners or their prizes differ.

**The database checks these at each commit,** whichever route made the change:
- No novice cup is awarded to an earlier winner, and no year is awarded while an earlier one with shows is open.
- An awarded year's shows stay published. Its saved tables and winners are never edited, and are deleted only by reopening it.
- Placings change only while a show is being judged, and a published show's prizes don't change. An exhibit keeps its owner, and a show its year.
- In a class, no exhibit takes two places and no place goes to two exhibits. Every exhibit on a judge's list is placed at that show, and is on that list once.
- No class or cup is given a name that matches another's, and nor is an account within its role.

**Everything else is only tested,** and that includes:
- Finding the facts in the database, deciding which names and sections match, handing each cup its own facts, and putting its answer in the reply.
- The tie-breaks' wording and order, and that none is repeated.
- Saving an awarded year whole or not at all, even with races and crashes, and reading it back, even if an older build awarded it.
- Gathering each cup's wins under its name, refusing to reopen a year just when they would change, and refusing a win by hand that repeats one or names an awarded cup.
- Which lists are accepted, kept and canceled, that a cup that awaits one holds up its show and its year, and that each card comes from the right list.
- That nothing a judge is sent depends on whose an exhibit is, that each role can do only its own job, and that a replaced token can't begin a write.
- That valid requests succeed, and that no request panics or leaves a cup impossible to win.

Beside the tests of each feature, src/plain_club.tests takes 1,800 random steps on both the server and a plain model, and compares them after each. Two searches in src/main.tests try every route that writes between them, so each reports some of the other's routes as not tested. The scripts in test/ run the built server under load.

The gate leaves out slow/largest_club.py, which takes about a minute to run the largest club. After `stet build`, run it with `DATA=$(mktemp -d) PORT=8081 PROGRAM=tmp/main kit/bin/with-database slow/largest_club.py`.
