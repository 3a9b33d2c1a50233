# pricelist

Turns a folder of suppliers' mismatched price files into one clean price list. It works out each
file's separator, where its table starts and which column is which, and asks about anything doubtful.

## Running it
Building needs Python 3.11 or later, and a C compiler. Keep `pricelist.foreign` beside the program.

    stet build -o tmp/pricelist
    export PATH="$PWD/tmp:$PATH"
    pricelist import samples tmp/list

That prints the columns that it used for each file, and writes three files into `tmp/list`:

| File | What's in it |
|-|-|
| `prices.csv` | Every item that came through, with its cost, where that's from, its quoted price and its terms |
| `set-aside.csv` | Every other row, as the supplier wrote it, with the reason |
| `questions.txt` | The questions, which are printed too |

A question about a column or a decimal mark comes with the commands that answer it:

    1. Corrigan price list.txt: Which column is the cost? More than one could be.
       "Net price": 21.60 | 23.40 | 10.80
           pricelist correct 'samples/Corrigan price list.txt' --cost 'Net price'
       "List price": 28.80 | 31.20 | 14.40
           pricelist correct 'samples/Corrigan price list.txt' --cost 'List price'

Paste the right one, and import again. You can also correct what it didn't ask about, or start afresh:

    pricelist correct samples/Delmas.txt --decimal comma --pack none
    pricelist forget delmas

The fields are `--code`, `--description`, `--pack`, `--cost`, `--currency` and `--barcode`.
Corrections are remembered for the supplier, which is the file's name without its date, so
`Delmas 2027-02.csv`, `Delmas 6 Feb 2027.csv` and `Q1 2027 Delmas.csv` are `delmas` too. Corrections
are in `~/.local/share/pricelist/corrections.json`, or under `$XDG_DATA_HOME` if that's set.

A name that has only dates, versions, copy numbers and words for a price list, such as
`Price list (1).csv`, doesn't say who sent the file. It's set aside, and can't be corrected, until you
put the supplier's name in it, whatever names you've given. Any other name that two suppliers share,
such as `export.csv` or `Copy of prices.csv`, is taken for one supplier, so you have to rename those
yourself.

It exits with 0 if there are no questions, 1 if there are some, and 2 if it couldn't do the job.

## Keeping a supplier's files together
Other words in a file's name make another supplier, as in `Tarn offers.csv`, until you give the name:

    pricelist supplier Tarn

From then on, a file whose name starts with those words, after any date, is from `tarn`, whatever
follows. It has their corrections and terms, and its items are compared with theirs for repeats. The
supplier needn't have sent a file yet.

The name is put in lower case and split into words as a file's is, but nothing is dropped, so
`Tarn-Hill` is `tarn hill`. Words match whole, so `tarn` takes `TARN_offers.csv`, but not
`Tarnside.csv` or `North Tarn.csv`. If two of your names match, the longer wins. `forget` drops the name
with that supplier's corrections and terms.

## What you really pay
If a supplier's prices aren't what you pay for one item, give your terms for one of their files:

    pricelist terms 'in/Lark Jan 2027.csv' --discount 'Discount %' --vat 20

| Option | What it says |
|-|-|
| `--pence` | Prices are in pence or cents, and may be written as `450p` |
| `--per X` | A price is for X items, a whole number from 1 |
| `--discount X` | You get X percent off |
| `--vat X` | Prices include VAT at X percent |

X is a figure, or else the heading of a column that has each row's figure. A percentage is from 0 to
under 100, with at most two decimals. Answer any question about the file's columns first.

The terms are applied together, and the cost is rounded once, half up, to four places. `prices.csv`
keeps the price under `Quoted` and the row's figures under `Terms`, and the summary shows each file's
first item, as in `terms: L1 at 12.00, less 25%, costs 9.00`.

A blank discount cell is 0. A row is set aside if another figure is blank, if any is bad, if its cost
rounds to zero, or if its price has a currency beside it under `--pence`. So is one with a percentage
such as `0.25` and no `%`, since that may mean 25%.

Terms are remembered for the supplier and the kind of file. Files are of one kind if they have the same
cost column, and agree on having a note about pence and on having one that VAT is included. Once a
supplier has terms, a file of another kind waits for its own, as does one that lacks a column they name.
Giving terms replaces those for that kind, so no options means "as quoted". `forget` drops them all.

## How it decides
- **The dialect.** Python's `csv.Sniffer` guesses, and `csv.reader` splits, in a sandbox. The guess
  stands if it gives known headings over rows of one width, with no quotes left on them. Otherwise
  the others are tried, and the one that puts the most cells in well-shaped rows, under known headings
  if any, wins.
- **The columns.** Each scores up to 60 for its heading and 40 for its contents, for each field, and
  needs more than 20. The assignment with the best total is taken. A pairing is *too close* if the
  best assignment without it is less than 15 points behind.
- **The cost.** No lead is enough. It's taken only if it's plainly headed as a cost or a price, and
  no other column could be it. A column with even one amount is a rival unless its whole heading
  plainly names something else, as `RRP inc VAT`, `Net Weight (kg)` and `Discount %` do.
  `RRP less 30%`, `Per Kg` and `Buying Group` don't.
- **Notes.** A note counts wherever it stands, and so does the file's name. One that says prices are in
  pence or cents sets every cost aside, until you give `--pence`. One that says they include VAT, or
  speaks of retail, raises the question about the cost. Retail is excused only by a heading such as
  `Cost` or `Trade price`, beside a retail column. Your answer covers the notes that were in that file,
  so a new warning is asked about.
- **The decimal mark.** `12,50` and `1.234,50` have one reading. `1,250` has two, so it waits until
  you've given that supplier's mark.

## Limits
Each of these can put a wrong cost in the list, with no question.
- **Notes in other words aren't understood,** such as `Prices in p`, `VAT is included` or
  `inkl. MwSt`.
- **Terms outlast a change that no note or heading shows.** If a supplier moves from pence to pounds,
  or starts to take off your discount, under the same heading and notes, your old terms still apply.
- **Words in a name make another supplier,** until you give the name. Before `supplier Quay`,
  `Quay inc VAT.csv` has none of the terms for `Quay.csv`. Even after it, nor has a file that doesn't
  start with that whole word, such as `New Quay.csv`, `Quay2027.csv`, `Quay(1).csv` or
  `04-2027 Quay.csv`, whose date isn't in a form that's skipped.
- **A name that you give takes every file that starts with it.** `tarn` takes `Tarn Hill.csv` too, until
  you give `tarn hill`. Meanwhile, what you'd saved for `tarn hill` is kept, but isn't used.
- **A figure that a comma split** can go unnoticed in a row that also lacks its last cell, so that an
  unquoted discount of `12,5` is 12, and a per of `1,000` is 1.
- **Whole numbers under an unknown heading** aren't a rival to a price with decimals. With `Price` 6.50
  beside `Yours` 4, you're asked at most about the pack size, and `Price` is imported.
- **A lost comma** isn't always noticed. 45 comes through among costs of 0,42, and so does 450 in a file
  where at most half of the costs have decimals.
- **A row's own words,** as `RRP` in a `Type` column, aren't noticed, and nor is a second table whose
  headings are all in unknown words. Those rows are imported as items, as is `Carriage,,7.50`.
- **A number from 1 to 31 just before a month and year is the day,** so `Depot 6 Jan 2027` is `depot`,
  and shares its answers with `Depot 7 Jan 2027`. Write `Depot 6 2027-01`, or give the name `depot 6`,
  which then takes any file from `depot` that's dated the 6th in that way too.

These two hold a file back needlessly.
- **"In pence" counts whatever it's said of.** `Deposit in pence` in a note stops every cost. Edit the
  file to release them, since `--pence` would divide them all by 100.
- **A first retail note reopens your answer** about the cost, once, even if `Cost` beside `RRP` would
  excuse it in a file that you'd never answered about.

## What's proved
The proofs start from a file's cells, once they're split and their spaces are tidied, and end at the
cells that are given to the CSV writer. They cover runs that don't crash.

The rules below all rely on these jobs, which are only tested:
- telling items from notes, headings and second tables
- understanding the words of a heading, a note or a file's name, and which cells are prices
- understanding what you type, such as a column, a figure or a name
- saving what you've said, and loading it again

The rules:
- **The cost column.** If even one row has a price in another column, with decimals or a currency,
  you're asked, unless that column's whole heading names something else, or you've chosen between the
  two before. Noticing rivals such as `4.20/kg`, `4.20*` and whole numbers is only tested. A column that
  you didn't choose is the cost only if its heading was read as a cost or a plain price, and has no word
  for retail. A heading can be misread, as `Net quantity` is (see REVIEWS.md).
- **Pence.** If a file's name, a note or the cost's heading was found to say pence or cents, a price
  comes through only under `--pence`, divided by 100.
- **Retail and VAT warnings.** A file that was found to have one waits until you've chosen its cost
  column in a file with the same warning. A retail warning is excused if the cost is headed as yours,
  beside a retail column. An answer covers just its own file's warnings. Telling whether two warnings
  are the same is only tested.
- **Doubts.** Nothing is imported from a file whose columns are in doubt. Such a file raises a question,
  as does one that wasn't read, and the import then doesn't exit with 0. The questions' words and
  commands, and the questions about rows and terms, are only tested.
- **An item.** Its code, description, pack size, barcode and price are from its own row, in the columns
  that were settled. Its currency is only tested.
- **Its quoted price.** That's exactly what the cell's digits say, rounded half up to four
  places. So `4.50` and `4,50` are never 450, whatever mark is remembered. A cell with two readings,
  such as `1,250`, is read only by the mark that you gave. In a comma-separated file, neither half of
  an unquoted `0,45` is taken, unless you said that the supplier uses points. The other checks on a
  price are only tested: those for other splits, moved cells, a lost comma, a mark that the file
  contradicts, signs, units and `450p`.
- **Its cost.** That's above zero, and is the quoted price with exactly the terms that are saved for
  that supplier and kind of file, each applied once, and rounded once. A figure from a column is from
  the item's own row. If the supplier has no terms, it's as quoted. If they have some, but none for
  this kind, nothing comes through. Giving terms changes no other kind's or supplier's, and correcting
  a column changes none. Reading a figure from a cell, saving terms under the right kind, and the words
  under `Terms` are only tested.
- **Repeats.** No supplier, code and pack size is in the list twice. Of the rows that would otherwise
  come through, the first does if they agree on the cost and currency, and none does if they don't.
  Codes and packs have to be spelled alike, so `12x400g`, `12 x 400g` and no pack are three items.
- **The tables.** Each file in the folder that isn't hidden is read or reported. Each line that isn't
  blank, in a file that's read, is in exactly one row. That row goes to `prices.csv` once, with
  exactly its cost under `Cost` and its price under `Quoted`, or else to `set-aside.csv` with a reason.
  That Python left no line out is checked on every call, and the file is refused if it did.
- **Corrections.** A file is read with what's saved for its own supplier, and no other. Correcting or
  forgetting one supplier changes no other's corrections, and an import changes none. A column that you
  chose is used again only if the file has no new candidate. That each file keeps the answer that you
  gave for it isn't proved, and an answer for one of a supplier's files can replace your answer for
  another (see REVIEWS.md).
- **Files' names.** A file whose name has only words such as `prices`, `jan`, `2027` and `v2` has no
  supplier. Nothing is imported from a file with no supplier, or saved for it. Refusing other dates,
  such as `6-1-27`, is only tested. Unless you've given a name that matches, the supplier is the file's
  name with nothing dropped but its extension, such words, numbers of one or two digits, and parts of a
  date such as `6th`, `Jan27` and `Q1`.
- **Names that you give.** `import`, `correct` and `terms` find a file's supplier by one rule. It's the
  longest of your names that the file's name starts with. A date at the start is skipped, unless it's
  just the first part of your name, as in `May 21 Foods`. If none matches, the supplier is what it would
  be with no names given. Only `supplier` adds a name, and that changes no saved corrections or terms,
  though a file that the name takes stops using its old supplier's. Forgetting a name drops no other.
- **Your suppliers' files.** An import saves nothing but its three files, and those only after OUT was
  found to be outside the suppliers' folder. Refusing a link in OUT, or one that may lead there, is only
  tested.

## What's only tested
The rest: decoding, choosing the dialect, finding the table, the scores, the assignment (against
trying every one), quoting the CSV, line numbers and the summary. The proofs mostly say what can't go
wrong, so that a clear file is settled, and that its sound rows come through, is tested too, on
made-up files. So are saving corrections through a crash, and two commands at once. The program's
limits, enforced as it runs, let it write only to the output folder and its corrections.

A file of 300,000 rows takes about 5 seconds and 500 MB, with terms or without.
