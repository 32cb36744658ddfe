# Notes

## What must always hold
1. Only a member's best exhibit in a class counts for a points cup, even in a tie-break, and a cup counts their best results.
2. A points cup goes to the eligible member with the most points. A tie goes to the most firsts, then seconds, then thirds, and is otherwise shared. Every tie-break is explained.
3. Nobody who won a cup in an earlier year takes a novice cup. A share of a cup is a win, and so is a best-exhibit cup, but leading a year that isn't awarded is not.
4. Nothing that a judge is sent, even a refusal, depends on whose an exhibit is or whether they're eligible. Only a judge places or chooses exhibits.
5. Everyone gets the prize money that they won, even for two places in one class, and a cup never pays out more than its purse. Joint winners get equal shares, and the odd pennies stay with the club.
6. Once a year's cups are awarded, they keep their terms, winners, names and sections unless the secretary reopens the year.
7. No request makes two accounts in one role, two classes or two cups match in name when they didn't before.
8. No request stores a cup whose own classes can't meet its variety, or moves a class so that they no longer can. The refusal of a move names each such cup, and a cup that was already impossible doesn't block it.
9. A year's tables, and for a secretary each of its shows' cups, have in `waiting_for_years` every earlier year that has a show at any stage and isn't awarded, earliest first.
10. A best-exhibit cup goes to just the owners of each show's highest choice that isn't barred. Every choice that's passed over says why: the cup's limits on novices and age, and then `not_in_cup` if its class has left the cup.
11. Nothing at a show of another name changes the standings of a cup for one show, apart from wins in earlier years.
12. At a published show, a cup's card (`winning_choice`) is on that show's first choice without bars in the cup's standings, so its owner wins the cup. If there's no such choice, there's no card. In an awarded year, those are the standings as they were awarded.
13. Publishing a show never moves a cup's card to another exhibit.
14. Unless the secretary accepts the changes, reopening a year never by itself gives or takes a win in that year's tables, or changes what anyone is owed for that year. A win is a cup's name, a member and a prize, so points, ranks and cups that nobody wins don't matter.
15. Names and sections are shown as they were typed, and are always compared in one way. U+00AD, U+200B to U+200D, U+2060 and U+FEFF are ignored, then each run of white space is one space, and case and outer spaces are ignored. U+2018, U+2019 and U+02BC count as `'`, U+201C and U+201D as `"`, and U+2010 to U+2014 as `-`.
16. When a class's placings at a show change, even from none, every list at that show is canceled whole if its cup has that class or it has an exhibit in it. That includes an empty list, and one that doesn't apply just then. Sending the same placings again cancels nothing.

## Other rules
### Accounts and names
- Only members exhibit, and an account's role never changes. A secretary who exhibits has a member's account too.
- Once a token is replaced, no write begins with it, even from a request that had already signed in. One whose transaction is under way may finish.
- A year that hasn't begun is refused, both as a year of birth and for a past win.
- A new name or section that rule 15 leaves empty gets 400. That includes a show's name, a cup's `show`, and the cup of a win by hand.
- A stored name that matches another's, or is blank, can be kept by sending it exactly as it is. Any other spelling is a new name, so it gets `name_taken` while the other record has that name.

### Shows and judging
- A show belongs to the calendar year of its date, and can't move to another. Its schedule can change until it's published.
- Exhibits are entered and withdrawn only at a show's `entries` stage, and are seen and placed by judges only at `judging`. While entries are open, a judge is told that no class awaits judging, so that they can't see an entry arrive.
- Exhibits are numbered from 1 within a class at a show, and a withdrawn number isn't used again, unless the class is dropped from the show and added afresh.
- Any judge may place any class, and may withhold a place. The last placings sent replace the earlier ones.
- A show can't be published until every class with exhibits has been judged. It can go back to an earlier stage, and a late entry then has its class judged again. It can be canceled, with its entries, only at `entries`.

### Cups
- Onions at one show and onions at another each earn their own points, but are one class for a cup's variety.
- Nobody moves up a place because the exhibit above theirs earned no points, or its owner was ineligible.
- A member with no year of birth, or with one that's after the cup's year, can't take a cup that has an age limit.
- A cup that nobody is eligible for has no winner, and pays nothing.
- A cup is refused for the first of these that applies: `name_taken`, `bad_terms`, `bad_classes` and `unwinnable`.

### Judges' lists
- A list is sent at `judging`, and has different exhibits that are each placed at that show in one of the cup's classes. Any other list gets 400 `bad_choice`. The last list sent stands.
- A list at the wrong stage gets `wrong_stage` whatever cup it names. At `judging`, any cup but a best-exhibit cup of that show gets 404.
- A cup awaits a choice at a matching show that has a placed exhibit in its classes and no list for it. A list that's empty, or whose choices are all barred, still counts as made. `not_chosen` comes after any other refusal to publish or to award, and a cup that's added late sends a published show back to `judging`.
- Different winners at several shows share the cup equally, however many of the shows each won. They have 0 points.
- Lists are kept when a cup's terms or a show's name change, and count whenever they apply again. Deleting a cup or canceling a show removes its lists.

### Years and wins
- Until a year is awarded, its tables and cards follow the current terms, sections, years of birth, lists and wins. So awarding or reopening an earlier year can change who takes a novice cup.
- A year is awarded once it has a show, all of its shows are published, and every earlier year with shows is awarded. No show can then be added to it or to an earlier year.
- Only the latest awarded year can be reopened. `wins_would_change` comes after any other refusal, and names each cup whose wins differ, under both its awarded and its current name.
- A past win can't be recorded while its winner holds a later year's novice cup. A win that was awarded here is removed only by reopening its year.
- A win that's recorded by hand can't name a cup that was awarded here in that year, and a year can't be awarded while such a win names one of the club's cups. A cup that isn't worked out here can be recorded even in an awarded year.
- A member's win of one cup in one year is recorded once, and a repeat gets `already_won`. Another member's win of it can be recorded, since a cup can be shared.
