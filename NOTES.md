# Notes

## Open questions
- **Is onions at the summer show the same class as onions at the autumn show?** For "only a member's best exhibit in a class", no: each show's class earns its own points. For a cup's variety, yes: they are one class.
- **Does a cup's variety have to be among the results that it counts?** No. Variety is a qualification, met by all of a member's placings in the cup's classes. The best results are then counted whatever their classes.
- **Which firsts, seconds and thirds break a tie?** The order is the same for every cup, but each cup says whether it looks at only the counted results (the default) or at all of the member's results in its classes. A member's second exhibit in a class is never looked at.
- **What is prize money?** Each class at a show pays for its three places, even two to one member, and each cup may have a purse. Joint winners get equal shares, and the odd pennies stay with the club.

## What must always hold
1. Only my best exhibit in a class earns me cup points, and a cup counts my best results.
2. A cup goes to the eligible member with the most points. A tie goes to the most firsts, then seconds, then thirds, and is otherwise shared. Every tie-break is explained.
3. Nobody who won a cup in an earlier year takes a novice cup.
4. A judge never learns from the service whose an exhibit is, and only a judge places exhibits.
5. Everyone gets the prize money that they won, and a cup never pays out more than its purse.
6. Once a year's cups are awarded, they don't change unless the secretary reopens the year.
