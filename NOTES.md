# Notes

## Open questions
- **What is "the same trolley"?** Slips give counts, not serial numbers, so rent is charged once a day for each trolley *owed*. If one trolley goes from A to B to C to A and on to B again, B owes two and is owed one. Until that circle is canceled, B pays rent on two and receives it on one. Waiving that rent would cancel the circle in all but name, without anyone's agreement.
- **Does a party agree to each circle, or to canceling in general?** In general, until they withdraw. Nobody has agreed to begin with. It matters because a cancellation ends the rent that a party receives as well as the rent that they pay, and the two can differ.

## Rules that always hold
1. No trolley or bucket appears or vanishes. What everyone has on hand adds up to what was purchased, less what was lost.
2. What I return settles my oldest loans first.
3. Canceling a circle never changes my net holding: what I have, plus what I'm owed, less what I owe.
4. No circle that I'm in is canceled unless I've agreed.
5. I pay no rent for the free days, and never pay twice for a trolley that I owe on one day.
6. A slip counts once, however often it's loaded.
7. Once my statement is final, it never changes.
