# pricelist

Turns a folder of suppliers' mismatched price files into one clean price list. It works out each
file's separator, where its table starts and which column is which, and asks about anything doubtful.

## Running it
Building needs Python 3.11 or later, and a C compiler. Keep `pricelist.foreign` beside the program.

    stet build -o tmp/pricelist
    export PATH="$PWD/tmp:$PATH"
    pricelist import samples tmp/list

That prints the columns that it used for each file, and writes three files into `tmp/list`:

| File | What's in it |
|-|-|
| `prices.csv` | Every item that came through, with the heading, file and line that its cost is from |
| `set-aside.csv` | Every other row, as the supplier wrote it, with the reason |
| `questions.txt` | The questions, which are printed too |

A question about a column or a decimal mark comes with the commands that answer it:

    1. Corrigan price list.txt: Which column is the cost? More than one could be.
       "Net price": 21.60 | 23.40 | 10.80
           pricelist correct 'samples/Corrigan price list.txt' --cost 'Net price'
       "List price": 28.80 | 31.20 | 14.40
           pricelist correct 'samples/Corrigan price list.txt' --cost 'List price'

Paste the right one, and import again. You can also correct what it didn't ask about, or start afresh:

    pricelist correct samples/Delmas.txt --decimal comma --pack none
    pricelist forget delmas

The fields are `--code`, `--description`, `--pack`, `--cost`, `--currency` and `--barcode`.
Corrections are remembered for the supplier, which is the file's name without its date, so
`Delmas 2027-02.csv` is `delmas` too. They're in `~/.local/share/pricelist/corrections.json`, or
under `$XDG_DATA_HOME` if that's set.

A name that has only dates, versions, copy numbers and words for a price list, such as
`Price list (1).csv`, doesn't say who sent the file. It's set aside, and can't be corrected, until you
put the supplier's name in it. Any other name that two suppliers share, such as `export.csv` or
`Copy of prices.csv`, is taken for one supplier, so you have to rename those yourself.

It exits with 0 if there are no questions, 1 if there are some, and 2 if it couldn't do the job.

## How it decides
- **The dialect.** Python's `csv.Sniffer` guesses, and `csv.reader` splits, in a sandbox. The guess
  stands if it gives known headings over rows of one width, with no quotes left on them. Otherwise
  the others are tried, and the one that puts the most cells in well-shaped rows, under known headings
  if any, wins.
- **The columns.** Each scores up to 60 for its heading and 40 for its contents, for each field, and
  needs more than 20. The assignment with the best total is taken. A pairing is *too close* if the
  best assignment without it is less than 15 points behind.
- **The cost.** No lead is enough. It's taken only if it's plainly headed as a cost or a price, and
  no other column could be it. A column of amounts is a rival unless its whole heading plainly names
  something else, as `RRP inc VAT`, `Net Weight (kg)` and `Discount %` do. `RRP less 30%`, `Per Kg`
  and `Buying Group` don't.
- **The decimal mark.** `12,50` and `1.234,50` have one reading. `1,250` has two, so it waits until
  you've given that supplier's mark.

## What's proved
- A cost column is never settled while another column shows a price that could be yours, unless
  you've chosen between those two before. That covers any column in which even one
  cell is a price with decimals, a currency or a unit, unless its whole heading names something else. Unless
  you chose it, the cost's heading reads as a cost or a plain price, and so not as retail. Reading
  what a heading names or means, and what cells look like, is only tested. So is asking about whole
  numbers under a heading that isn't worded like a price.
- Nothing is imported from a file whose columns are in doubt.
- An item's cost is above zero. If its cell ends in a comma and one or two digits, the cost is exactly
  that decimal, whatever mark is remembered. A comma before a cell's last digits is read as thousands
  only if there are exactly three, and you said that the supplier uses points or the cell has another
  comma. Catching a comma that split a cell in two, or was lost, is only tested.
- Each line that isn't blank, in a file that's read as a table, is in exactly one row, which is either
  an item or set aside with a reason. The two tables get as many rows as there are of each. Python's
  part in that is checked on every call, and a file is refused if its rows don't add up.
- Recording a correction changes nothing that's remembered for another supplier. A remembered column
  is used only if every candidate now was a candidate then.

## What's only tested
The rest: decoding, choosing the dialect, finding the table, the scores, the assignment (against
trying every one), naming suppliers and refusing a name that gives none, finding repeats, the text
that's written, and how the proved steps are joined up. So are saving corrections through a crash,
and two commands at once. The program's limits, enforced as it runs, let it write only to the output
folder and its corrections.
A file of 300,000 rows takes about 5 seconds and 460 MB.
