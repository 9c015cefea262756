# Notes

## Rules that always hold
1. No trolley or bucket appears or vanishes. What everyone has on hand adds up to what was purchased, less what was lost.
2. What I return settles my oldest loans first.
3. Canceling a circle never changes my net holding: what I have, plus what I'm owed, less what I owe.
4. No circle that I'm in is canceled unless I've agreed.
5. I pay no rent for the free days, and never pay twice for a trolley that I owe on one day.
6. A slip counts once, however often it's loaded.
7. Once my statement is final, it never changes.
8. No load brings a look-alike of another slip's number into the book, or a number that a spreadsheet has rounded.
9. No command records a slip or a cancellation for a day that hasn't really come, or closes a week that isn't really over.
10. A book that opens today goes on opening, with the same statements.
11. A buyout never settles more than I owe that lender, and changes no other debt and nothing that anyone has on hand.
12. Each buyout is charged exactly once, and the lender receives exactly what I pay.
13. From the day that I buy an item out, I pay no rent for it.
14. A rename changes nothing that anyone has on hand, owes or pays, nor who has agreed.
15. A name never stands for two parties, and no command gives a party a name that counts as another party's.
16. A file that loads has had every row counted.

## Other rules

### Debts and rent
- A debt is between the two parties on a slip. Passing equipment along doesn't pass the debt along.
- "The same trolley" means one trolley owed, since slips have no serial numbers. One that comes round to the same borrower again is owed twice.
- Whoever loses equipment still owes it, and its rent runs on, until they buy it out.
- A borrower needn't be short to buy a debt out. What they've bought out is theirs, even if the buyout was loaded late, so handing it to the lender on a later day is a return or a new loan like any other.
- Rent is in whole cents. Terms go by the kind of equipment, and a party's role is only a label.
- Free days are calendar days, and the day of the loan is the first. A later day is charged if the item is still owed when it ends, so the day of a return or a cancellation is free.
- A week can be closed from the next Monday on. New terms apply to every week that isn't closed, even to loans that are already out.
- A loan is on the pickup list from the first day after its free days. A borrower with too few on hand serves the oldest loans first, and a shortfall falls on the oldest loans too. A tie goes by the lenders' present names, so a rename can change who collects, or whose loan is short.
- `shortfalls` takes everything that a party is owed as coming back, even from a borrower who is short too.

### Slips
- A line break in a cell is a line feed or a carriage return. Other characters can't end a row, so a remark may have them.
- A price has no sign or exponent, and has a digit on each side of its point or comma. In a file with commas, a price with a comma needs quotes.
- The limits on a count and a rent are for what's typed or loaded. A debt or a circle can be larger.
- Slip numbers are stored in capitals, with plain spaces and without invisible characters, so two that read the same are one slip.
- A slip can't be dated after today. One that turns up after its week was closed has to be given a date in an open week.
- `load`, `cancel` and `close` need the machine's time zone even with `--today`, and exit with 2 if it's unknown.
- A day's slips may come in any order. Those that are loaded after that day's cancellation count as having followed it, but a replaced slip keeps its place.
- `--replace` replaces a whole slip, so the file needs all of its rows. A replaced or voided slip leaves no trace, and a voided one comes back if it's loaded again.
- A late or corrected slip is refused if a later cancellation would then cancel more than was owed. That cancellation has to be undone whole first.
- When a change would leave a buyout too large, the refusal names the first such buyout, even if something else would go wrong before it. A cancellation that no longer fits counts as undone for that.

### Circles
- A circle has one kind of equipment. `cancel` leaves no circle among those who have agreed. Where circles overlap, it goes by the order of the present names, and doesn't look for the choice that cancels the most. A circle that's been canceled is always listed in the order that it was recorded.
- `circles` lists what `cancel` would cancel now, and then the waiting circles among the debts that would be left. Where those overlap, it shows one choice, and with `--party` that party's circles come first.
- Agreement is general and undated. Nobody has agreed to begin with, and withdrawing doesn't undo earlier cancellations.
- A clerk who's catching up may cancel with an earlier `--today`, but not with one before the book's latest entry.

### Names
- A name is spelled as it was registered, until a `rename`. Reports and messages give the present name, even for a closed week's days, except that a final statement has the names of when its week was closed, `party`, `agree` and `withdraw` repeat what was typed, and a message about a damaged book spells names as the file does. The file's slips and agreements have each party's first name.
- A party keeps every name that they've had, for good, so a mistyped one can't be given to anyone else. If both names in a `rename` are at fault, the message gives OLD.
- In the order of names, an accent is a mark that Unicode can take off its letter. So ø, ł and æ come after z, and ß counts as ss. Names that tie go by their characters' codes, as kinds and slip numbers do.

### Edits by hand
- A damaged book is refused by every command that reads it, with a message that names what's at fault. It has to be mended or restored, and nothing is repaired automatically, since either copy could be the right one. If an edit only leaves someone with less than nothing, or a buyout too large, the reports from that day on are refused, and so is every change but one that mends it.
