# Notes

## Open questions
None.

## Rules that always hold
1. No trolley or bucket appears or vanishes. What everyone has on hand adds up to what was purchased, less what was lost.
2. What I return settles my oldest loans first.
3. Canceling a circle never changes my net holding: what I have, plus what I'm owed, less what I owe.
4. No circle that I'm in is canceled unless I've agreed.
5. I pay no rent for the free days, and never pay twice for a trolley that I owe on one day.
6. A slip counts once, however often it's loaded.
7. Once my statement is final, it never changes.
8. No load brings a look-alike of another slip's number into the book, or a number that a spreadsheet has rounded.
9. No command records a slip or a cancellation for a day that hasn't really come, or closes a week that isn't really over.
10. A book that opens today goes on opening, with the same statements.
11. A buyout never settles more than I owe that lender, and changes no other debt and nothing that anyone has on hand.
12. Each buyout is charged exactly once, and the lender receives exactly what I pay.
13. From the day that I buy an item out, I pay no rent for it.
14. A rename changes nothing that anyone has on hand, owes or pays, nor who has agreed.
15. A name never stands for two parties, and no command gives a party a name that counts as another party's.
16. A file that loads has had every row counted.

## Other rules
- A debt is between the two parties on a slip. Passing equipment along doesn't pass the debt along.
- "The same trolley" means one trolley owed, since slips have no serial numbers. One that comes round to the same borrower again is owed twice.
- Whoever loses equipment still owes it, and its rent runs on, until they buy it out.
- A borrower needn't be short to buy a debt out. What they've bought out is theirs, so handing it to the lender on a later day is a return or a new loan like any other. That goes for a buyout that's loaded late too.
- A line break in a cell is a line feed or a carriage return. Other characters can't end a row, so a remark may have them.
- A price has no sign or exponent, and has a digit on each side of its point or comma. In a file with commas, a price with a comma needs quotes.
- The borrower pays rent to the lender, in whole cents. Terms go by the kind of equipment, and a party's role is only a label.
- Free days are calendar days, and the day of the loan is the first. A later day is charged if the item is still owed when it ends, so the day of a return, a cancellation or a buyout is free.
- A week runs from Monday to Sunday, and can be closed from the next Monday on. New terms apply to every week that isn't closed, even to loans that are already out.
- A slip can't be dated after today. One that turns up after its week was closed has to be given a date in an open week.
- `load`, `cancel` and `close` need the machine's time zone even with `--today`, and exit with 2 if it's unknown.
- The limits on a count and a rent are for what's typed or loaded. A debt or a circle can be larger. Larger numbers that a book has already are still used, and don't stop a week from being closed.
- A day's slips may come in any order. Those that are loaded after that day's cancellation count as having followed it, but a replaced slip keeps its place. Buyouts come last, whenever they were loaded.
- A late or corrected slip is refused if a later cancellation would then cancel more than was owed. That cancellation has to be undone whole first.
- A change that would leave a buyout too large is refused, and the message names the first such buyout, even if something else would go wrong before it. A cancellation that no longer fits counts as undone for that.
- `--replace` replaces a whole slip, so the file needs all of its rows. A replaced or voided slip leaves no trace, and a voided one comes back if it's loaded again.
- A circle has one kind of equipment, and settles its oldest loans. `cancel` leaves no circle among those who have agreed. Where circles overlap, it doesn't look for the choice that cancels the most.
- `circles` lists what `cancel` would cancel now, and then the waiting circles among the debts that would be left. Where those overlap, it shows one choice, and with `--party` that party's circles come first.
- Agreement is general and undated, and stands until it's withdrawn. Nobody has agreed to begin with. A clerk who's catching up may cancel with an earlier `--today`.
- A cancellation can't be dated before the book's latest entry. Withdrawing agreement doesn't undo earlier ones.
- A loan is on the pickup list from the first day after its free days. A borrower with too few on hand serves the oldest loans first, and on a tie the lender whose present name sorts first. So a rename can change who collects, or whose loan is short.
- `shortfalls` takes everything that a party is owed as coming back, even from a borrower who is short too.
- A party keeps every name that they've had, for good, so a mistyped one can't be given to anyone else. If both names in a `rename` are at fault, the message gives OLD.
- Where an older book has two parties whose names count as the same, that name fits both for good, even once they're renamed. Neither can take it back or change its capitals.
- A party or a kind that has an invisible name already can still be named in every command, but not as a `rename`'s NEW.
- `party`, `agree` and `withdraw` repeat names as they were typed. A message about a damaged book spells them as the file does, whose slips and agreements have each party's first name. Other messages give the present name.
- In the order of names, an accent is a mark that Unicode can take off its letter. So ø, ł and æ come after z, and ß counts as ss. Names that tie go by their characters' codes, as kinds and slip numbers do.
- A final statement has the names of when its week was closed, and any of a party's names finds it with `--party`. Drafts and all other reports have the present names, even for a closed week's days.
- `circles` and `cancel` go by the order of the present names. A circle that's canceled already is listed in the order that it was recorded.
- Only `rename` changes how a name is spelled. Slip numbers are stored in capitals, with plain spaces and without invisible characters, so two that read the same are one slip.
- A closed week isn't sealed against edits by hand.
- A book that was edited by hand in one of the ways that README.md calls damage is refused by every command that reads it. The message names what's at fault, and the file has to be mended or restored. Nothing is repaired automatically, since either copy could be the right one.
- If an edit by hand leaves someone with less than nothing, or a buyout too large, the reports from that day on are refused, and so is every change but one that mends it.
