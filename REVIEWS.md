# Reviews

## 2027-01-08, at 9241841
**No bug found.**

### What was tried, on the built server
- 4,500 random steps over three years, against a model written for this review: late entries, judging again, lists, changed terms, renamed shows, past wins, awarding and reopening. Ranks, winners, bars, cards, prize money and the roll agreed after every step.
- Odd names, dates, amounts and ids, misspelled fields, and most routes as a stranger, a judge and a member.
- Repeats, with and without an `Idempotency-Key`. Up to 32 callers at once on two copies of the server, with races between awarding, publishing, judging and choosing. A restart, and a kill during an award, which saved none of it.
- 15 statements that break the database's rules, sent by hand. All were refused.
- Two years of the largest club, with 199,800 wins. An award took 9 to 11 s, reopening under 4 s, and the money added up.

### For the owner to decide
Each of these was seen, and all but the Turkish names follow from what README.md or NOTES.md says. The most harmful are first.

1. **Reopening a year rewrites it with today's cups, without warning.** Ann is awarded the Onion Cup and 10.00 for 2025. Delete that cup, add a Rose Bowl, then reopen 2025 and award it again, as you would to correct one placing. Ann's win and money are gone, Bo is paid 20.00 for a 2025 Rose Bowl, and Ann takes the 2026 novice cup. Should a reopened year keep the cups that it had?
2. **A straight and a curly apostrophe make different names,** and phones type the curly one. A cup for "Members' Evening" leaves out a show called "Members’ Evening". With one show of each spelling, the cup went to Ann on 3 points when Bo had 5 from the two, and `cups_without_show` was empty. "Pat O’Neill" can also be added beside the past winner "Pat O'Neill", as a new member with no wins. Likewise a cup for "IŞIK SERGİSİ" misses the show "Işık Sergisi", though README.md says that case is ignored: Turkish capitals are the exception. Should these match?
3. **A cup whose show was renamed is awarded to nobody.** Rename "Summer Show" to "Summer Show 2025" after the judge's list is in. The award succeeds, Best Novice has no winner, and `cups_without_show` is then empty, so nothing says why. Should the award ask first?
4. **A card can go on the wrong exhibit while last year is open.** Ann leads a 2024 cup, and is first choice for Best Novice in 2025. `GET /shows/:id/cups` gives her exhibit, with no `waiting_for_years`. Awarding 2024 moves the card to Bo's. Should this route warn, as the year's tables do?
5. **A win by hand can give an awarded cup a second winner.** Award the "President's Cup" to Ann for 2025. Recording it for Cy in 2025 is refused, but is accepted as "President’s Cup", or under the cup's new name once it's renamed. The roll then has both. A past winner can also be recorded as winning a novice cup.
6. **An awarded year's card can vanish.** Rename the show or delete the cup, and `GET /shows/:id/cups` no longer lists the cup, though the year's table still has its winner.
7. **An empty list sent before any placing withholds the cup.** Place an exhibit afterwards, and the cup awaits no choice and the show can be published.
8. **Judging is only as blind as the club keeps it.** Exhibits are numbered in order of entry, a secretary can issue a judge's token and judge with it, and a card on the bench shows which choices were barred. Whether a judge should be sent `winning_choice` is still open in NOTES.md.
9. **Nothing slows a caller down.** A member who entered and withdrew in a loop stored 470 idempotency keys a second. In the largest club, 24 requests at once for an open year's prize money took the server to 2.3 GB, and 8 got 503.
