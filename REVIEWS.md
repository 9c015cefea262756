# Reviews

## 2027-01-08, at bb8d469

Two small bugs, both in reading what people type. I found no fault in the balances, circles or charges.

The cases begin with a book that has Roos, Snel and Bloem, and `kind trolley --free-days 3 --rent 0.75`.

### Bugs

**1. Ditto marks can hide a row whose type is mistyped, and the file loads without it.**

```
slip,date,type,from,to,kind,count,driver
1,2026-03-02,purchase,,Roos,trolley,10,Jan
2,2026-03-02,handover,Roos,Snel,trolley,10,"
3,2026-03-03,return,Snel,Roos,trolley,10,"
```

- Right: exit 1, and nothing loaded. README.md says that a file is loaded whole or not at all, and is refused if ditto marks would hide one of its rows. Either mistake alone does get this file refused.
- Seen: `Loaded 2 new slips.`, exit 0. Slip 3 is gone without a word, and `statement 2026-03-08` charges Snel EUR 30.00 for trolleys that went back within the free days. The row is lost too if its type is `handovr`, or blank.

**2. A name with a Turkish ı or İ doesn't match its own capitals.** Run `rename Snel Yılmaz`, and then one of these:

| Command | Right | Seen |
|-|-|-|
| `debts --party YILMAZ` | Finds that party | `no party is called "YILMAZ"`, exit 1 |
| `party hauler YILMAZ` | Adds nobody | Opens a second account, which can never be merged |
| `rename Roos YILMAZ` | Refused, exit 1 | `Renamed Roos to YILMAZ.` |

The ticket, README.md and NOTES.md all say that names match "in any case", and YILMAZ is how Yılmaz is written in capitals. Likewise ÇİÇEK doesn't find Çiçek.

### For the owner to decide

I saw each of these. They may be deliberate, but could hurt someone.

- **Two parties can have names that look the same.** After `rename Snel "De Vlugt"`, Roos can be renamed to `De Vlugt` with a no-break space, as pasted from a web page. `register` then shows De Vlugt twice. A zero-width space does the same, and is even taken as a whole name. Slip numbers are cleaned of both.
- **Names don't sort alphabetically.** Zon comes before de Jong, van Dam and Île. That decides ties: if both lent Snel 5 on one day and he has 5 left, Zon collects 5 and de Jong 0. After `rename "de Jong" "De Jong"` it's the other way round.
- **A slip still counts twice if its number is respelled in another way than by its zeros.** I loaded 871234567890123, and then the same row as a spreadsheet saves it, 8.71235E+14. Snel owed 10, not 5. A-1 with a non-breaking hyphen is a second slip too.
- **A mistyped past year is taken without a warning, until the first week is closed.** A loan dated 2016 for 2026 loads, the first `close` makes all ten years of rent final, and then the slip can't be voided.
- **`load --replace` drops the rows that the file leaves out** (in NOTES.md). Correcting the trolleys on a slip also struck its 50 buckets, and the command only said `Replaced 1.`
- **A voided slip comes back if its file is loaded again** (in NOTES.md), as `Loaded 1 new slip.`
- **New terms reach back into every week that isn't closed** (in NOTES.md). A new rate took a week that was long over from EUR 47.25 to 472.50, and `kind` didn't mention it.
- **A final statement keeps the old name after a rename** (the open question in NOTES.md). `--party Vlugt` prints `Rent for Snel`. The ticket can be read either way.

### What else I tried

- 150 random histories of 150 steps, against a model of my own: late, replaced and voided slips, buyouts, agreeing, canceling and undoing it, renames, earlier names and closed weeks. Refusals, debts and statement totals all matched, `circles` foretold `cancel`, no circle was left, and no final statement changed.
- Slip files with stray quotes in other places, short and long rows, CR line ends, a byte-order mark, Latin-1, NUL bytes and Dutch thousands, and from a pipe. Odd rents and names, and both ends of the calendar.
- A book that's cut short, empty, behind a link or edited to list a party twice, the book as its own slip file, output to a full disk, and 30 clerks renaming and loading at once.
- Half a million slips as a hub, a ring, one pair, a dense web and a web with no circle, some of them over ten years. Commands took about 5 s at most, except that `circles` and `cancel` took 11 to 12 s with 40 kinds.

## 2027-01-08, second review, at da19665

Two more bugs, both in how a slip file's quotes are read. The first loses a slip without a word. The code hasn't changed since the review above, so its bugs are still open, and I didn't repeat its cases.

The cases begin with the same book as above.

### Bugs

**1. Ditto marks can hide a row that has no mistake in it, and the file loads without it.**

```
slip,date,type,from,to,kind,count,driver,truck,route
1,2026-03-02,purchase,,Roos,trolley,10,Jan,T1,Noord
2,2026-03-02,handover,Roos,Snel,trolley,10,",","
3,2026-03-03,handover,Snel,Roos,trolley,10,Piet,",Zuid
```

Slip 2 has the same driver, truck and route as slip 1, and slip 3 has the same truck.

- Right: exit 1, and nothing loaded. README.md says that a file is refused if ditto marks would hide one of its rows. With the dittos written out, all three slips load and there's no rent.
- Seen: `Loaded 2 new slips.`, exit 0. Slip 3 is gone, and `statement 2026-03-08` charges Snel EUR 30.00 for trolleys that went back within the free days.
- This isn't bug 1 above, since every type here is spelled right. I tried every pattern of dittos on three rows, with one to three extra columns before or after the others. Of the 512 patterns with three columns, 6 lose a row when those come last, and 3 when they come first. No other pattern did.
- With fewer extra columns, a row is lost if it's also a cell short. This too gives `Loaded 2 new slips.`, though the short row alone gets the file refused:

```
slip,date,type,from,to,kind,count,price,driver
1,2026-03-02,purchase,,Roos,trolley,10,,Jan
2,2026-03-02,handover,Roos,Snel,trolley,10,,"
3,2026-03-03,handover,Snel,Roos,trolley,10,"
```

**2. A sound file is refused because a remark mentions blossom.**

```
slip,date,type,from,to,kind,count,note
1,2026-03-02,purchase,,Roos,trolley,10,"roses, tulips, lilies, asters,
freesias, irises, peonies, cherry blossom"
```

- Right: `Loaded 1 new slip.` This is how a spreadsheet saves a cell of two lines. No quote is stray and no row is hidden, and README.md says that other columns are ignored.
- Seen: `line 2: a " isn't closed on this line, and hides the row after it`, exit 1, and nothing loaded. Without the word "blossom" it loads.

### For the owner to decide

I saw each of these too.

- **A count of `1,000` can load as 1.** In a file that ends with a `price` column, `1,2026-03-02,purchase,,Roos,trolley,1,000` is a purchase of 1, with a price of 000 that's ignored. It takes a row that was typed without its last comma, but README.md itself writes "1,000,000". Likewise, a price of `1,250` loads as 1.00 if the row leaves off a last column of remarks.
- **`uncancel` can't be taken back once the book has a later entry** (two rules in NOTES.md together). I undid a circle of 3 March, and `cancel --today 2026-03-03` was then refused. A week with no rent now had each of the three paying EUR 30.00, and receiving as much. The same goes for an undo that a late slip forces.
- **A return that's loaded after that day's `cancel` becomes a new loan** (in NOTES.md). Snel's 10 trolleys back to Roos left Roos owing Snel 10, with no warning. Dated a day earlier, the same slip is refused.
- **A buyout that's loaded late can do the same** (in NOTES.md). Snel borrowed 10 and returned them. A buyout dated between the two was taken, so Snel pays for them and Roos owes him 10.
- **A slip file that's cut short in its last number loads.** A count of 150 that was cut to 1 went in as 1. Loading the whole file later does report the difference.
- **`party buyer De Vlugt`, without quotes, registers De and Vlugt for good.** No party can be removed, so `rename Snel Vlugt` is refused from then on.
- **A book from the first version may not open.** The build at a223195 took é1 and É1 as two slips. Every command that reads that book now calls it damaged, so neither slip can be voided. The change is older than rule 10.
- **`circles` and `cancel` slow down with many parties.** With half a million slips between random pairs, each took under 20 s for 10,000 parties, and about 50 s for 20,000. Growers, haulers and buyers in a chain, 8,000 in all, took 11 to 17 s. The other commands took about 3 s at most.

### What else I tried

- 120 random fortnights over New Year, with shuffled rows, losses, buyouts and renames, against a model of my own. Every row of `pickups`, `shortfalls`, `stock` and the rent tables matched, with and without `--party`.
- Books written by four earlier builds, with accented names, a canceled circle and a closed week. They gave the same reports, and their files were skipped when loaded again. Those builds refuse a book with a rename, and don't overwrite it.
- 150 loads killed at random moments, a save over the limit on a file's size, a backup put back during a change, closed output, and a dangling link. The book was always whole. A change through a hard link reaches only that name.
- 6,000 random command lines, and each field of a saved book deleted or given odd values. Nothing panicked.
- Other spellings of counts, dates and rents, blank and repeated headers, a row twice, odd names in refusals, 13 settings of the time zone, and half a million bad rows.
