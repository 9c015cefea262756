# Reviews

## 2027-01-08, at bb8d469

Two small bugs, both in reading what people type. I found no fault in the balances, circles or charges.

The cases begin with a book that has Roos, Snel and Bloem, and `kind trolley --free-days 3 --rent 0.75`.

### Bugs

**1. Ditto marks can hide a row whose type is mistyped, and the file loads without it.**

```
slip,date,type,from,to,kind,count,driver
1,2026-03-02,purchase,,Roos,trolley,10,Jan
2,2026-03-02,handover,Roos,Snel,trolley,10,"
3,2026-03-03,return,Snel,Roos,trolley,10,"
```

- Right: exit 1, and nothing loaded. README.md says that a file is loaded whole or not at all, and is refused if ditto marks would hide one of its rows. Either mistake alone does get this file refused.
- Seen: `Loaded 2 new slips.`, exit 0. Slip 3 is gone without a word, and `statement 2026-03-08` charges Snel EUR 30.00 for trolleys that went back within the free days. The row is lost too if its type is `handovr`, or blank.

**2. A name with a Turkish ı or İ doesn't match its own capitals.** Run `rename Snel Yılmaz`, and then one of these:

| Command | Right | Seen |
|-|-|-|
| `debts --party YILMAZ` | Finds that party | `no party is called "YILMAZ"`, exit 1 |
| `party hauler YILMAZ` | Adds nobody | Opens a second account, which can never be merged |
| `rename Roos YILMAZ` | Refused, exit 1 | `Renamed Roos to YILMAZ.` |

The ticket, README.md and NOTES.md all say that names match "in any case", and YILMAZ is how Yılmaz is written in capitals. Likewise ÇİÇEK doesn't find Çiçek.

### For the owner to decide

I saw each of these. They may be deliberate, but could hurt someone.

- **Two parties can have names that look the same.** After `rename Snel "De Vlugt"`, Roos can be renamed to `De Vlugt` with a no-break space, as pasted from a web page. `register` then shows De Vlugt twice. A zero-width space does the same, and is even taken as a whole name. Slip numbers are cleaned of both.
- **Names don't sort alphabetically.** Zon comes before de Jong, van Dam and Île. That decides ties: if both lent Snel 5 on one day and he has 5 left, Zon collects 5 and de Jong 0. After `rename "de Jong" "De Jong"` it's the other way round.
- **A slip still counts twice if its number is respelled in another way than by its zeros.** I loaded 871234567890123, and then the same row as a spreadsheet saves it, 8.71235E+14. Snel owed 10, not 5. A-1 with a non-breaking hyphen is a second slip too.
- **A mistyped past year is taken without a warning, until the first week is closed.** A loan dated 2016 for 2026 loads, the first `close` makes all ten years of rent final, and then the slip can't be voided.
- **`load --replace` drops the rows that the file leaves out** (in NOTES.md). Correcting the trolleys on a slip also struck its 50 buckets, and the command only said `Replaced 1.`
- **A voided slip comes back if its file is loaded again** (in NOTES.md), as `Loaded 1 new slip.`
- **New terms reach back into every week that isn't closed** (in NOTES.md). A new rate took a week that was long over from EUR 47.25 to 472.50, and `kind` didn't mention it.
- **A final statement keeps the old name after a rename** (the open question in NOTES.md). `--party Vlugt` prints `Rent for Snel`. The ticket can be read either way.

### What else I tried

- 150 random histories of 150 steps, against a model of my own: late, replaced and voided slips, buyouts, agreeing, canceling and undoing it, renames, earlier names and closed weeks. Refusals, debts and statement totals all matched, `circles` foretold `cancel`, no circle was left, and no final statement changed.
- Slip files with stray quotes in other places, short and long rows, CR line ends, a byte-order mark, Latin-1, NUL bytes and Dutch thousands, and from a pipe. Odd rents and names, and both ends of the calendar.
- A book that's cut short, empty, behind a link or edited to list a party twice, the book as its own slip file, output to a full disk, and 30 clerks renaming and loading at once.
- Half a million slips as a hub, a ring, one pair, a dense web and a web with no circle, some of them over ten years. Commands took about 5 s at most, except that `circles` and `cancel` took 11 to 12 s with 40 kinds.
