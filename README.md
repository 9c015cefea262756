# trolleys

A command that keeps track of who owes returnable flower trolleys and buckets to whom, and since when. A clerk loads each day's slips. It cancels circles of debt among parties who have agreed, and prints pickup lists and weekly rental statements.

Build it with `stet release -o out/trolleys`, and put out/ on your PATH.

## A first week

Everything is kept in trolleys.json, or in the file that `--book` names. The example uses `--today` to act on a past day. In daily use, leave it out.

```console
$ trolleys init
Started an empty book.
$ trolleys party grower Roos
Registered as grower: Roos.
$ trolleys party hauler Snel
Registered as hauler: Snel.
$ trolleys party buyer Bloem
Registered as buyer: Bloem.
$ trolleys kind trolley --free-days 3 --rent 0.75
trolley: 3 free days, then EUR 0.75 a day.
$ trolleys kind bucket --free-days 5 --rent 0.02
bucket: 5 free days, then EUR 0.02 a day.
$ trolleys load sample/slips.csv
Loaded 6 new slips.
$ trolleys circles
6 trolley: Bloem owes Snel owes Roos owes Bloem (waiting for Bloem, Snel, Roos)
$ trolleys agree Roos Snel Bloem
Agreed to cancel circles: Roos, Snel, Bloem.
$ trolleys cancel --today 2026-03-06
Canceled circle 1, 6 trolley: Bloem owes Snel owes Roos owes Bloem
$ trolleys debts
Borrower  Lender  Kind     Since       Count
Bloem     Snel    trolley  2026-03-03      2
Snel      Roos    bucket   2026-03-02    200
Snel      Roos    trolley  2026-03-02      4
Snel      Roos    trolley  2026-03-05      5
$ trolleys pickups 2026-03-07 --party Roos
Pickups for Roos on 2026-03-07
From  Kind     Owed since  Due  Collect
Snel  bucket   2026-03-02  200      185
Snel  trolley  2026-03-02    4        4
$ trolleys close 2026-03-08
The statements through 2026-03-08 are final.
$ trolleys statement 2026-03-08 --party Snel
Rent for Snel, 2026-03-02 to 2026-03-08 (final)
Rent        Kind     Mon  Tue  Wed  Thu  Fri  Sat  Sun  Rate    EUR
to Roos     bucket     -    -    -    -    -  200  200  0.02   8.00
to Roos     trolley    -    -    -   10    4    4    9  0.75  20.25
from Bloem  trolley    -    -    -    -    2    2    2  0.75   4.50
To pay: EUR 28.25. To receive: EUR 4.50. On balance, Snel pays EUR 23.75.
```

`trolleys stock` shows what everyone has on hand and their net holding, and `trolleys --help` lists every command.

## Slips

A slip file is CSV in UTF-8, with commas or semicolons, like [sample/slips.csv](sample/slips.csv). A slip has one row for each kind of equipment on it. Other columns are ignored.

| Column | Holds |
|-|-|
| `slip` | The slip's number, which no other slip in the book has |
| `date` | The day it happened, as 2026-03-02 |
| `type` | `handover`, `purchase` or `loss` |
| `from`, `to` | Registered parties. A purchase has only `to`, and a loss only `from` |
| `kind`, `count` | A registered kind of equipment, and how many |

A handover is a return as far as the giver owes the taker, and a new loan beyond that. A file is loaded whole or not at all, and slips that the book has already are skipped.

Until its week is closed, a slip can be loaded late, corrected with `load --replace FILE` or struck with `void NUMBER`, and a cancellation can be undone with `uncancel NUMBER`. `journal DATE` shows the numbers. Closing a week can't be undone.

The exit code is 1 if a request is refused, 2 for a wrong command line or a file that can't be read or saved, and 3 if output was lost.

## What's proved, and what's tested

Proved, for every input:
- What all parties have on hand of a kind is what was purchased, less what was lost. Applying a handover or a cancellation never changes that total.
- A handover settles what the giver owes the taker, oldest loan first, and changes nobody's net holding.
- Canceling a circle takes the same count off each of its debts. It changes nobody's net holding, moves no equipment, and touches no debt of anyone outside it.
- When a day is tallied, each debt is charged for exactly the items past their free days, and never for more than are owed. A week's counts are priced exactly.
- No change to the book alters the slips, cancellations or saved terms of a closed week.
- Sharing a borrower's stock among pickups never gives out more than they have, or more than a loan is for.

Checked on every run: a circle is only canceled if all its parties have agreed and really owe that much, and no change is saved that leaves anyone ending a day with less than nothing.

Only tested: reading slips and counting each once, playing them in date order, finding the circles, choosing the days and terms for a statement and the loans for a pickup list, all that's printed, and saving through crashes and with two clerks at once. Balances and rent are compared with a slow model that keeps a note for each trolley owed.

Each command reads the whole book. With half a million slips among 2,000 parties, that took up to 4 seconds and 500 MB.
