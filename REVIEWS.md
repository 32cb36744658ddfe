# Reviews
The owner has settled the 16 questions below. The bug and questions 1, 2, 4, 7 and 10 were fixed, apart from Turkish capitals. For those and the rest, the behavior stays, and README.md lists it under Limits. A judge is never sent `winning_choice`.

## 2027-01-08, at 9241841
**No bug found.**

### What was tried, on the built server
- 4,500 random steps over three years, against a model written for this review: late entries, judging again, lists, changed terms, renamed shows, past wins, awarding and reopening. Ranks, winners, bars, cards, prize money and the roll agreed after every step.
- Odd names, dates, amounts and ids, misspelled fields, and most routes as a stranger, a judge and a member.
- Repeats, with and without an `Idempotency-Key`. Up to 32 callers at once on two copies of the server, with races between awarding, publishing, judging and choosing. A restart, and a kill during an award, which saved none of it.
- 15 statements that break the database's rules, sent by hand. All were refused.
- Two years of the largest club, with 199,800 wins. An award took 9 to 11 s, reopening under 4 s, and the money added up.

### For the owner to decide
Each of these was seen, and all but the Turkish names follow from what README.md or NOTES.md says. The most harmful are first.

1. **Reopening a year rewrites it with today's cups, without warning.** Ann is awarded the Onion Cup and 10.00 for 2025. Delete that cup, add a Rose Bowl, then reopen 2025 and award it again, as you would to correct one placing. Ann's win and money are gone, Bo is paid 20.00 for a 2025 Rose Bowl, and Ann takes the 2026 novice cup. Should a reopened year keep the cups that it had?
2. **A straight and a curly apostrophe make different names,** and phones type the curly one. A cup for "Members' Evening" leaves out a show called "Members’ Evening". With one show of each spelling, the cup went to Ann on 3 points when Bo had 5 from the two, and `cups_without_show` was empty. "Pat O’Neill" can also be added beside the past winner "Pat O'Neill", as a new member with no wins. Likewise a cup for "IŞIK SERGİSİ" misses the show "Işık Sergisi", though README.md says that case is ignored: Turkish capitals are the exception. Should these match?
3. **A cup whose show was renamed is awarded to nobody.** Rename "Summer Show" to "Summer Show 2025" after the judge's list is in. The award succeeds, Best Novice has no winner, and `cups_without_show` is then empty, so nothing says why. Should the award ask first?
4. **A card can go on the wrong exhibit while last year is open.** Ann leads a 2024 cup, and is first choice for Best Novice in 2025. `GET /shows/:id/cups` gives her exhibit, with no `waiting_for_years`. Awarding 2024 moves the card to Bo's. Should this route warn, as the year's tables do?
5. **A win by hand can give an awarded cup a second winner.** Award the "President's Cup" to Ann for 2025. Recording it for Cy in 2025 is refused, but is accepted as "President’s Cup", or under the cup's new name once it's renamed. The roll then has both. A past winner can also be recorded as winning a novice cup.
6. **An awarded year's card can vanish.** Rename the show or delete the cup, and `GET /shows/:id/cups` no longer lists the cup, though the year's table still has its winner.
7. **An empty list sent before any placing withholds the cup.** Place an exhibit afterwards, and the cup awaits no choice and the show can be published.
8. **Judging is only as blind as the club keeps it.** Exhibits are numbered in order of entry, a secretary can issue a judge's token and judge with it, and a card on the bench shows which choices were barred. Whether a judge should be sent `winning_choice` is still open in NOTES.md.
9. **Nothing slows a caller down.** A member who entered and withdrew in a loop stored 470 idempotency keys a second. In the largest club, 24 requests at once for an open year's prize money took the server to 2.3 GB, and 8 got 503.

## 2027-01-08, again, at 602c09c
**One small bug,** in how a section is shown. No wrong winner, wrong sum or lost data was found.

### The bug
**A cup's standings don't show a section as it was typed.**
- **Input:** add the classes Jam in "WI Preserves" and Posy in "Sträuße", and a cup of both. Ann is first in each at a published show of 2026. Read `GET /years/2026/cups/1`.
- **Right answer:** her `counted` results have the sections "WI Preserves" and "Sträuße". NOTES.md ends its rule on comparing names and sections with "Names are shown as typed", and `GET /classes` and `GET /shows/:id/classes` show them so.
- **What it did:** it gave "wi preserves" and "sträusse", which match no class's `section`, and awarding the year saved them that way. Some tests expect the lower case, but neither README.md nor NOTES.md mentions it.

### What was tried, where the last review didn't look
- Upgrading databases that the builds of 58f6015 and 2efd968 wrote, with names that now match. Awarded years, tokens and idempotency keys came through, and the open year changed only by the newer rules on sections and years of birth. Then a dump and a restore, which kept the answers.
- A database that goes away or goes silent, a reply to a commit that's lost, and connections cut at random. Callers got 503 or the right answer, and 300 entries retried by key were each stored once.
- 12,000 entries from up to 200 callers at once, 12 judges at once, and awarding and reopening while members read and enter. None was refused or lost.
- 40 awarded years of a 300-member club, whose tables and awards stayed under 0.2 s. A class of 39,960 exhibits was judged and canceled in under 1 s.
- Paging at several sizes, with cut, foreign and other members' cursors. One idempotency key across members, routes and a replaced token. Empty, doubled and malformed bodies, and a cup's terms at their limits.

### For the owner to decide
The nine questions above are still open. Each of these was seen too, and the most harmful are first.

10. **A judge's list outlives the judging that it was based on.** Jo lists Ann's first-placed onions, then judges the class again, with Bo first and Ann third. The list stands, the show is published, and Ann takes the best-exhibit cup and its 20.00. Nor does the cup await a new choice when a late entry wins one of its classes. Should either send the judge back to the list?
11. **A show that goes back a stage drops out of the year's tables, and they don't say so.** Take the Autumn Show back to `judging`: the Onion Cup passes from Ann to Bo, and the prize money falls from 39.00 to 34.00. `is_final` was false already. The award is refused meanwhile, but a treasurer could fill envelopes from it. Should the tables name the shows that aren't published?
12. **A cup can be won on results that don't have its variety.** With `best_results` 2 and `min_sections` 2, Ann wins on two firsts in Vegetables, since she has an uncounted third in Flowers. Bo's 5 points from both sections lose, though hers from both would be 4. NOTES.md chooses this, but her standings don't show the third that made her eligible. Is that the club's rule?
13. **A cup that its show can't meet gets no warning.** One that needs two sections, at a show that scheduled only one, has no winner and isn't in `cups_without_show`.
14. **An awarded year can give one member two names.** Rename Ann to Ann Lee after the award. The trophy table says "Ann", while the prize money, though `is_final`, and the roll say "Ann Lee". Which should they keep?
15. **Three refusals don't say what's wrong.** Withdrawing a placed exhibit, canceling a show with placings and dropping a class with exhibits all get "a link to another record doesn't allow this change", with no `code`. At a show that went back to `entries` unpublished, the first also tells a member that their exhibit was placed.
16. **`GET /healthz` says "ok" while the database is down** and other requests get 503. Should it check?
