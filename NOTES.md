# Notes

## Open questions
- Does rule 14 cover later years? A reopened year's wins leave the roll until it's awarded again, so meanwhile a later year's tables can give one of its winners a novice cup and its purse. Those tables aren't final, and name the year in `waiting_for_years`. Reopening is to go ahead when its own table has the same wins, so this doesn't stop it.

## What must always hold
1. Only my best exhibit in a class earns me cup points, and a cup counts my best results.
2. A points cup goes to the eligible member with the most points. A tie goes to the most firsts, then seconds, then thirds, and is otherwise shared. Every tie-break is explained.
3. Nobody who won a cup in an earlier year takes a novice cup.
4. Nothing that a judge is sent, even a refusal, depends on whose an exhibit is or whether they're eligible. Only a judge places or chooses exhibits.
5. Everyone gets the prize money that they won, and a cup never pays out more than its purse.
6. Once a year's cups are awarded, they don't change unless the secretary reopens the year.
7. No request makes two accounts in one role, two classes or two cups match in name when they didn't before.
8. No request turns a cup whose classes can meet its variety into one whose classes can't.
9. A year's tables, and for a secretary its shows' cups, name every earlier year that has to be awarded before it.
10. A best-exhibit cup goes to just the owners of each show's highest choice that isn't barred, and every choice that's passed over says why.
11. Nothing at a show of another name changes the standings of a cup for one show, apart from wins in earlier years.
12. At a published show, a cup's `winning_choice` is that show's first choice without bars in the cup's standings, so its owner wins the cup.
13. Publishing a show never moves a cup's card to another exhibit.
14. Unless the secretary accepts the changes, reopening a year never by itself gives or takes a win in its tables, or changes what anyone is owed for it.
15. Names and sections that differ only in the style of their apostrophes, quotation marks or hyphens, as listed below, always match.
16. No list survives a change to the placings in its cup's classes at its show.

## Other rules
- Only members exhibit, and an account's role never changes. A secretary who exhibits has a member's account too.
- Once a token is replaced, no write begins with it, even from a request that had already signed in. One whose transaction is under way may finish.
- Two accounts in one role, two classes or two cups can't be given the same name. Wherever names or sections are compared, U+00AD, U+200B to U+200D, U+2060 and U+FEFF are ignored, then each run of white space is one space, and case and outer spaces are ignored. U+2018, U+2019 and U+02BC count as `'`, U+201C and U+201D as `"`, and U+2010 to U+2014 as `-`. Names and sections are shown as typed, and each result in a cup's standings has its own class's section.
- A new name or section with nothing left is blank, and gets 400. That includes a show's name, a cup's `show`, and the cup of a win by hand.
- What's already stored is compared in the same way, and records that have come to match are both kept. A stored name that matches another's, or is blank, can be kept by sending it exactly as it is. Any other spelling is a new name, so it gets `name_taken` while the other record has that name.
- A show belongs to the calendar year of its date, and can't move to another.
- Exhibits are entered and withdrawn only at a show's `entries` stage, and are seen and placed by judges only at `judging`. A schedule can change until the show is published.
- While a show's entries are open, a judge is told that none of its classes awaits judging, so that they can't see an entry arrive.
- Exhibits are numbered from 1 within a class at a show, and a withdrawn number isn't used again, unless the class is dropped from the show and added afresh.
- Any judge may place any class, and may withhold a place. The last placings sent replace the earlier ones.
- A show can't be published until every class with exhibits has been judged. It can go back to an earlier stage, and a late entry then has its class judged again.
- A placed exhibit can't be withdrawn, and a class with exhibits can't be dropped. A show can be canceled, with its entries, only at the `entries` stage and with nothing placed.
- Only published shows count toward cups and prize money.
- Onions at one show and onions at another each earn their own points, but are one class for a cup's variety.
- Variety is met by all of a member's placings in the cup's classes. Their best results are then counted whatever their classes.
- Each cup says whether ties look at only the counted results (the default) or at all of the member's results in its classes. A member's second exhibit in a class is never looked at.
- Each class at a show pays for its three places, even two to one member, and each cup may have a purse. Joint winners get equal shares, and the odd pennies stay with the club.
- Nobody moves up a place because the exhibit above theirs earned no points, or its owner was ineligible.
- A place never earns more points than the place above it.
- A class that's moved to another section counts there in every year that isn't awarded. The change gets 409 `unwinnable`, naming each cup, if a cup's classes could meet its variety before it and couldn't after. A cup that was already impossible doesn't block it.
- A cup is refused if its own classes can't meet its variety. A cup that nobody is eligible for has no winner, and pays nothing.
- A year of birth that hasn't begun is refused. A member with none, or with one that's after the cup's year, can't take a cup that has an age limit.
- A shared win ends a member's time as a novice. A win in the same year doesn't.
- Until a year is awarded, its tables say `"is_final": false`, follow the cups' current terms, and know only the wins that have been recorded or awarded.
- Leading a year that isn't awarded is no win, so a later year's tables can give that leader a novice cup. The trophy table, a cup's standings and the prize money warn of it in `waiting_for_years`: the earlier years that have a show, at any stage, and aren't awarded, earliest first.
- A year is awarded once it has a show, all of its shows are published, and every earlier year with shows is awarded. No show can then be added to it or to an earlier year.
- An awarded year keeps its cups' terms and the names and sections in their tables as they were. Only the latest awarded year can be reopened, and it then takes the current terms.
- Reopening gets 409 `wins_would_change`, after any other refusal, if the reopened trophy table would have different wins for any reason. A win is a cup's name, a member and a prize, so points, ranks and cups that nobody wins don't matter. The message names each cup whose wins differ, under both its awarded and its current name.
- A past win can't be recorded for a year that hasn't begun, or while its winner holds a later year's novice cup. A win that was awarded here is removed only by reopening its year.
- A win that's recorded by hand can't name a cup that was awarded here in that year, and a year can't be awarded while such a win names one of the club's cups. A cup that isn't worked out here can be recorded even in an awarded year.
- A member's win of one cup in one year is recorded once, and a repeat gets `already_won`. Another member's win of it can be recorded, since a cup can be shared.

### Cups for one show, and for the best exhibit
- A cup with a `show` counts only the year's shows of that name, for points, ties and variety. If the year has none at any stage, the cup has no winner, doesn't block the award, and is in `cups_without_show` until the year is awarded.
- Whether a cup can meet its variety goes by its own classes, whatever its show has scheduled.
- A `best_exhibit` cup needs a `show`, and the default `points`, `best_results`, `ties_on`, `min_classes` and `min_sections`, sent or not. Otherwise it gets 400 `bad_terms`, ahead of `bad_classes` and `unwinnable`.
- At `judging`, a judge lists up to 20 different exhibits for such a cup, best first, each placed at that show in one of the cup's classes. Any other list gets 400 `bad_choice`. The last list sent stands, and an empty one withholds the cup at that show.
- A list at the wrong stage gets `wrong_stage` whatever cup it names. At `judging`, any cup but a best-exhibit cup of that show gets 404.
- A cup awaits a choice at a matching show that has a placed exhibit in its classes and no list for it. Publishing that show or awarding its year then gets 409 `not_chosen`, after any other refusal. So a cup that's added late sends a published show back to `judging`.
- When a class's placings at a show change, even from none, every list at that show is canceled whole if its cup has that class or it has an exhibit in it. That includes an empty list, and one that doesn't apply just then. Sending the same placings again cancels nothing.
- A choice is barred by the cup's limits on novices and age, and by `not_in_cup`, which comes last, if its class has left the cup. A list whose choices are all barred still counts as made.
- Different winners at several shows share the cup equally, however many of the shows each won. They have 0 points, and it's a win like any other.
- Lists are kept when a cup's terms or a show's name change, and count whenever they apply again. Deleting a cup or canceling a show removes its lists.
- A cup that was stored before cups had these terms is a points cup for every show.

### A best-exhibit cup's card
- The card goes on the cup's `winning_choice` at that show: the class and number of the highest choice on the show's list that has no bars in the show's year. A secretary sees it at any stage, and a judge never does.
- It's left out if there's no list, the list is empty or every choice is barred. Only the first of those can hold up publishing or the award.
- Until the year is awarded, it follows the current list, terms, years of birth and earlier wins, so awarding or reopening an earlier year can move it. For a secretary, each of the show's cups has the same `waiting_for_years` as the tables of the show's year, even if it has no card.
- In an awarded year it goes by the cup's standings as they were awarded, and is left out if those have no such choice at that show, as when the cup was added or came to match the show later.
