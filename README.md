# trolleys

Flowers leave a Dutch auction on trolleys and in buckets, which growers, haulers and buyers borrow and pass along. `trolleys` is a command for the clerk who keeps track of them. Each evening the clerk loads the day's slips, which say who handed what to whom. From those it works out who owes equipment to whom and since when, what each lender can fetch, and what rent everyone pays each week.

These are the words that it uses:
- A **party** is a grower, a hauler, a buyer or the auction. A **kind** is a kind of equipment, such as a trolley or a bucket.
- A **slip** records a handover, a purchase, a loss or a buyout. A handover is a return as far as the giver owes the taker, and a new **loan** beyond that. A return settles the oldest loans first.
- A loan costs nothing during its kind's **free days**. After those, the borrower pays the lender **rent** for each item and each day.
- A **statement** lists what one party pays and receives in a week, from Monday to Sunday. It's a draft until the clerk **closes** that week, and then it's final.
- A **circle** is a ring of debts, as when A owes B, B owes C and C owes A. If they all agree, it can be canceled without a truck moving.
- The **book** is the one file that holds all of this. It's trolleys.json in the current folder, or the file that `--book` names.

## From slips to statements

Build the command with `stet release -o out/trolleys`, and put out/ on your PATH. The examples on this page follow on from one another, and run as shown from the top folder of this project.

**Once, to begin with,** start a book, and register the parties and the kinds. A slip may only name those that are registered, so a misspelled name is refused.

```console
$ trolleys init
Started an empty book.
$ trolleys party grower Roos
Registered as grower: Roos.
$ trolleys party hauler Snel
Registered as hauler: Snel.
$ trolleys party buyer Bloem
Registered as buyer: Bloem.
$ trolleys kind trolley --free-days 3 --rent 0.75
trolley: 3 free days, then EUR 0.75 a day.
$ trolleys kind bucket --free-days 5 --rent 0.02
bucket: 5 free days, then EUR 0.02 a day.
```

**Each evening,** load the slips from a CSV file. This sample has a whole week of them. `debts` then shows every loan that's still open.

```console
$ cat sample/slips.csv
slip,date,type,from,to,kind,count
P1,2026-03-02,purchase,,Roos,trolley,20
P1,2026-03-02,purchase,,Roos,bucket,300
H1,2026-03-02,handover,Roos,Snel,trolley,10
H1,2026-03-02,handover,Roos,Snel,bucket,200
H2,2026-03-03,handover,Snel,Bloem,trolley,8
H3,2026-03-05,handover,Roos,Snel,trolley,5
H4,2026-03-06,handover,Bloem,Roos,trolley,6
L1,2026-03-06,loss,Snel,,bucket,15
$ trolleys load sample/slips.csv
Loaded 6 new slips.
$ trolleys debts
Borrower  Lender  Kind     Since       Count
Bloem     Snel    trolley  2026-03-03      8
Roos      Bloem   trolley  2026-03-06      6
Snel      Roos    bucket   2026-03-02    200
Snel      Roos    trolley  2026-03-02     10
Snel      Roos    trolley  2026-03-05      5
```

**Before the trucks go out,** print the pickup lists. They show the loans whose free days are over, and how much of that the borrower has on hand. Snel lost 15 buckets, so Roos can collect only 185 of the 200. Without a date, the lists are for tomorrow.

```console
$ trolleys pickups 2026-03-07 --party Roos
Pickups for Roos on 2026-03-07
From  Kind     Owed since  Due  Collect
Snel  bucket   2026-03-02  200      185
Snel  trolley  2026-03-02   10        7
```

**When the week is over** and all its slips are in, close it by any of its dates, and print the statements. Closing also closes all earlier weeks, and can't be undone, so run `statement` first to check the drafts. Each day's column shows how many items are charged that day. Without `--party`, everyone's statement is printed.

```console
$ trolleys close 2026-03-08
The statements through 2026-03-08 are final.
$ trolleys statement 2026-03-08 --party Snel
Rent for Snel, 2026-03-02 to 2026-03-08 (final)
Rent        Kind     Mon  Tue  Wed  Thu  Fri  Sat  Sun  Rate    EUR
to Roos     bucket     -    -    -    -    -  200  200  0.02   8.00
to Roos     trolley    -    -    -   10   10   10   15  0.75  33.75
from Bloem  trolley    -    -    -    -    8    8    8  0.75  18.00
To pay: EUR 41.75. To receive: EUR 18.00. On balance, Snel pays EUR 23.75.
```

`trolleys stock` shows what everyone has on hand. It also shows their net holding, which is what they'd have if every loan were returned. `trolleys --help` lists every command.

## Other jobs

### Canceling a circle

In the sample week, six trolleys went from Roos to Snel to Bloem and back to Roos, so each of the three owes another. `circles` finds such rings, `agree` records who has agreed to have them canceled, and `cancel` takes the same count off each debt in the ring. `withdraw` ends a party's agreement.

```console
$ trolleys circles
6 trolley: Bloem owes Snel owes Roos owes Bloem (waiting for Bloem, Snel, Roos)
$ trolleys agree Roos Snel Bloem
Agreed to cancel circles: Roos, Snel, Bloem.
$ trolleys cancel --today 2026-03-09
Canceled circle 1, 6 trolley: Bloem owes Snel owes Roos owes Bloem
```

`--today` makes a command act as if it were that day, and in daily use you leave it out. Reports take any day, but `load`, `cancel` and `close` refuse one that's later than the machine's local date.

### Buying out a loss

Snel still owes Roos the 15 lost buckets, and pays rent for them until they're paid for. `shortfalls` shows what borrowers couldn't return even if they got back all that they're owed, and a `buyout` slip settles it.

```console
$ trolleys shortfalls
Borrower  Lender  Kind    Since       Short
Snel      Roos    bucket  2026-03-02     15
$ cat sample/buyout.csv
slip,date,type,from,to,kind,count,price
B1,2026-03-09,buyout,Snel,Roos,bucket,15,1.50
$ trolleys load sample/buyout.csv
Loaded 1 new slip.
$ trolleys shortfalls
Nobody is short.
$ trolleys statement --today 2026-03-09 --party Snel
Rent for Snel, 2026-03-09 to 2026-03-15 (draft, through 2026-03-09)
Rent        Kind     Mon  Tue  Wed  Thu  Fri  Sat  Sun  Rate   EUR
to Roos     bucket   185    -    -    -    -    -    -  0.02  3.70
to Roos     trolley    9    -    -    -    -    -    -  0.75  6.75
from Bloem  trolley    2    -    -    -    -    -    -  0.75  1.50
Buyout   Kind    Date        Slip  Count  Price    EUR
to Roos  bucket  2026-03-09  B1       15   1.50  22.50
To pay: EUR 32.95. To receive: EUR 1.50. On balance, Snel pays EUR 31.45.
```

A buyout settles the borrower's oldest loans from that lender as its day ends, after that day's other slips and cancellations. That day is free of rent for them, and earlier rent stands. Nothing moves, and it needs no `agree`. One that's for more than is then owed is refused, and so is any `load`, `void` or `uncancel` that would make it so.

### Correcting a mistake

Until its week is closed, a slip can be loaded late, corrected with `load --replace FILE` or struck with `void NUMBER`, and a cancellation can be undone with `uncancel NUMBER`. `journal DATE` shows the numbers.

### Renaming a party

Snel now trades as De Vlugt. It's the same party, with the same role, agreement, slips, stock and loans.

```console
$ trolleys rename Snel "De Vlugt"
Renamed Snel to De Vlugt.
$ trolleys debts --party snel
Borrower  Lender    Kind     Since       Count
Bloem     De Vlugt  trolley  2026-03-03      2
De Vlugt  Roos      bucket   2026-03-02    185
De Vlugt  Roos      trolley  2026-03-02      4
De Vlugt  Roos      trolley  2026-03-05      5
```

The reports show the new name and sort by it, also for what was recorded earlier. Only a statement that's final already stays as it was, with the names of when its week was closed.

Every earlier name still finds the party, in a slip file and on the command line. A party can take one of those back, or change just the capitals. Another party's present or earlier name is refused, so parties are never merged. Kinds of equipment can't be renamed.

## Reference

### Slip files

A slip file is CSV in UTF-8, with commas or semicolons, like [sample/slips.csv](sample/slips.csv). A slip has one row for each kind of equipment on it. A file is loaded whole or not at all, and slips that the book has already are skipped. It has these columns. Others are ignored, but no two may have the same name.

| Column | Holds |
|-|-|
| `slip` | The slip's number, which no other slip in the book has |
| `date` | The day it happened, as 2026-03-02 |
| `type` | `handover`, `purchase`, `loss` or `buyout` |
| `from`, `to` | Registered parties, by any name that they've had. A purchase has only `to`, and a loss only `from`. A buyout is from the borrower to the lender |
| `kind`, `count` | A registered kind of equipment, and how many, from 1 to 1000000. A count has no thousands separators, so write 1000 and not 1,000 or 1.000 |
| `price` | On a buyout, the euros for one item, from 0 to 10000.00, with at most two decimals after a point or a comma, and no thousands separators. Other types ignore this column, and don't need it |

Every row, the header too, is one line. A file is refused if it has a line break inside any cell, even in a harmless remark, because stray quotes such as ditto marks can hide whole rows that way. The message gives the line where that row begins. Remove the stray quote, or put the cell on one line.

Two slip numbers are *look-alikes* if both have only the digits 0 to 9 and they differ only in their leading zeros, like 0012 and 12. Spreadsheets drop those zeros, so a file is refused if it would add a look-alike of a number in the book or in that file, even with `--replace`.

Spreadsheets also round a long number, so that 871234567890123 is saved as 8.71235E+14. A file is refused if it would add a slip whose whole number has that form, even with `--replace`: digits, optionally a point or a comma and more digits, `E+` or `e+`, and digits. 12E4 is an ordinary number. Other respellings, such as another kind of hyphen, still make a second slip.

### Names

Wherever a party or a kind is named, two names are the same if they differ only in:
- capitals and small letters, or whether an accent was typed as a character of its own
- invisible characters, such as a zero-width space or a soft hyphen
- the kind or number of spaces between words
- i, ı, I and İ, which count as one letter, so that YILMAZ finds Yılmaz.

Other accents still matter, so Élan and Elan are two parties. So do hyphens and other punctuation, whether there's a space at all, and letters from another alphabet that look the same. None of this changes how a name is printed. A new name with nothing visible is a wrong command line.

Parties are sorted by their names as they read, in small letters and without accents, character by character. So a space comes before any letter: Aker, de Jong, Dekker, Élan, van Dam, Zon. That order also decides ties, such as which of two lenders of the same day collects first.

### Limits and exit codes

`--rent` is at most 1000.00. Each command reads and checks the whole book. With half a million slips among 2,000 parties, that took up to 4 seconds and about 500 MB. Half a million buyouts among a million other slips took 3 seconds and 1 GB.

The exit code is 1 if a request is refused, 2 for a wrong command line or a file that's damaged or can't be read or saved, and 3 if output was lost. A closed pipe, as with `| head`, ends it quietly with 141.

### Damaged books

A book that was edited by hand is refused as damaged if it has any of these:
- a slip, a cancellation, a party or a kind that's listed twice
- a slip or an agreement with a name that isn't spelled as in the register
- a name that stands for two parties, or for nobody
- a buyout that lacks two parties or a price in range
- closings that are out of order, or one that has no terms for a kind in use.

Other edits, such as a changed count or a deleted slip, may go unnoticed, even in a closed week.

## What's proved, and what's only tested

A rule that's proved holds for every book, and one that's tested held in the cases that were tried. The proofs say what's right when a command goes ahead. They begin at the slips that were read from a file, and end at the balances and the single charges.

### Proved

The balances and charges are proved against [src/history.stet](src/history.stet), which says in slow, plain terms what a book's entries mean. So read it as part of these claims.

- **Nothing appears or vanishes.** At the end of any day, what all parties have on hand of a kind is the book's purchases less its losses through that day. Each party has what their own slips add up to. No entry is skipped, played twice or played out of order.
- **Oldest first.** A handover settles what the giver owes the taker, oldest loan first, and the rest is a loan that dates from that day. Nobody else's stock or debts change.
- **Circles.** Canceling one takes the same count off each of its debts, oldest loan first, and changes no other debt and nobody's stock. A party's net holding is always what they purchased or bought out, less what they lost and what was bought out from them.
- **Agreement.** A party only comes to agree by an `agree` command that names them. `withdraw` ends their agreement and nobody else's.
- **Rent.** A week's charges are for exactly the items that were owed and past their free days as each day ended, at that week's rates. Every kind that's on a slip has terms. Each debt has at most one charge for each kind, never for more items than were owed, and no day is in two weeks. A party's statement is made from each of their charges once. This counts items that are *owed*, so a trolley that comes round to the same borrower again is charged twice until that circle is canceled.
- **Buyouts.** A buyout settles the borrower's oldest loans from that lender, after its day's other entries, and changes no other debt and nobody's stock. From that day on, those items are in no day's rent. Each of its rows is charged once, at count times price, in the week of its date. The borrower's statement and the lender's are made from that same charge.
- **A slip counts once.** No two slips in a book have the same number, and no command adds a number that has a look-alike there, or that looks rounded. Loading puts each slip in the book, changes nothing if they're all there already, and alters no other entry. `void` and `uncancel` remove just the entries named.
- **Renames.** `rename` changes that party's name, and nothing that anyone has on hand, owes or pays, nor who has agreed.
- **Names.** No command gives a party a name that counts as another party's, or adds a kind whose name counts as another's. None takes a name away from the party who has had it. A typed name finds the party who has had that spelling, or else the only one whom it fits, and nobody otherwise.
- **Final means final.** No command changes a closed week's entries, terms or names, or the rule that its names are sorted by, or opens it again. So its statements always have the same charges and the same names.
- **Never ahead.** Whatever `--today` says, no command records a slip or a cancellation for a day after the date that it got from the machine, or closes a week that isn't over by then.
- **Pickups.** The step that shares a number of items among loans never gives out more than that number, or more than a loan is for.

### Checked on every run

These rules hold because the program checks them each time, and stops if they're broken. It's proved that no save skips the checks on agreement, on what's on hand and on buyouts.

- A circle is only canceled if all its parties have agreed and really owe that much.
- No change is saved that leaves anyone ending a day with less than nothing, or a buyout for more than was then owed.
- A book is refused if it's [damaged](#damaged-books).

### Only tested

- **Going ahead.** It's only tested that a command goes ahead when it should, and acts on all that you typed.
- **Input.** Reading the command line and the slip file is only tested. That includes the limits on a count, a rent and a price, that a new name is visible, and that a file that loads has had every row counted.
- **What counts as the same.** The proofs take as given which spellings are one name, which slip numbers read the same, and which look rounded. Those rules are only tested, and so is finding a kind by its name.
- **The date.** Getting it from the clock and the time zone is only tested.
- **Circles, pickups and shortfalls.** Finding the circles and working out the shortfalls are only tested. So is the rule that a pickup list shares out the borrower's real stock, among the right loans and in the right order.
- **Output.** All that's printed is only tested. That includes the names and their order, that everyone with a charge gets a statement, a statement's "To pay", "To receive" and "On balance", and which buyout a refusal names.
- **The book's file.** Reading and writing it, opening older books, and saving through crashes and with two clerks at once are only tested.

The tests also compare the real command with a slow model that keeps a note for each item owed ([src/model.tests](src/model.tests)). That covers two kinds of equipment, late, repeated, replaced and voided slips, buyouts, canceling and undoing it, new terms, renames and closed weeks. It checks which changes are refused, and what `debts`, `stock`, `shortfalls`, `pickups` and `statement` print.

[NOTES.md](NOTES.md) lists the rules that must always hold, and the finer points that this page leaves out.

## Older books

You only need this section if your book was begun with an earlier build. Such a book still opens, and its final statements stay as they were, in the order that they had.

**Don't use an earlier build on a book once this one has closed a week in it.** Closing a week saves the order of its names, and an earlier build would refuse the book or drop that order.

An older book may hold things that would be refused today:
- **Larger numbers.** A count or a rent above today's limits is still used, and doesn't stop a week from being closed. So put it right with `kind`, `load --replace` or `void` before you close its week.
- **Look-alike or rounded slip numbers.** Each such slip can be loaded again, replaced or voided by its exact number.
- **Two parties or kinds with the same name.** The book keeps both, and each is still found by every spelling that found it before. Any other spelling that fits both is refused. To tell two such parties apart, rename them. The name that they shared goes on fitting both, so neither can take it back or change its capitals.
- **An invisible name.** That party or kind can still be named in every command, but the name can't be the new one in a `rename`.
