# Notes

## Open questions about the spec
1. Should a name that she has given take a file whose name is only dates, versions and words for a
   price list? It doesn't, since rule 7 comes first. After `supplier May`, `May offers.csv` is from
   `may`, but `May prices.csv` is still set aside.
2. What if a name that she has given starts with what looks like a date? It matches if it goes on
   past that date. So `may 21 foods` takes `May 21 Foods.csv`, but `may` doesn't take
   `May 2027 Tarn.csv`.
3. Should a new name take over the corrections and terms of the suppliers whose files it takes? It
   doesn't. What's saved for `tarn offers` isn't used for `tarn`, and is back after `forget tarn`.

## Rules that must always hold
1. If two columns could both be my cost, I'm asked, whatever other words are in their headings, and
   nothing from that file is imported until I answer.
2. A column that's headed as a retail price is never my cost, unless I chose it myself.
3. A decimal comma never makes something a hundred times dearer. A price that can be read in two
   ways waits until I've said which.
4. Every row either comes through or is set aside with a reason.
5. What I correct is remembered for that supplier, and is never used for another one, or for a
   choice that I wasn't shown.
6. My suppliers' files are never changed.
7. Nothing is imported from, or remembered for, a file whose name is only dates, versions and words
   for a price list.
8. A price that the file says is in pence never comes through as pounds.
9. My answer about the cost never covers a retail or VAT warning that I haven't answered for.
10. A cost is its own row's price, with exactly the terms that I gave for that supplier and kind of
    file, each applied once. Without terms, it's as quoted.
11. A file is from the same supplier for `import`, `correct` and `terms`.
12. Until I give a name, every file is read as before.

## Other rules
### Files
- Every file directly in the folder is read, apart from those whose names start with a dot. A
  workbook, a PDF, a subfolder or a file with no table is set aside whole, with a question.
- In a name with no supplier in it, a date may be written as in `6 Jan 2027`, `6-1-27`, `060127`,
  `Q1 2027` or `Jan2027`, and a number of one or two digits is a version or a copy, as in
  `Price list 2`. Any other number is taken for a supplier, and so is one that starts the name and
  isn't a date, as in `7-11`.
- A date is dropped from either end of a supplier's name if it's written as in `2027-01`, `2027-01-06`,
  `20270106`, `6-1-27`, `06.01.2027`, `Jan 2027`, `Jan27`, `6th January 27`, `January 6, 2027`,
  `(6 Jan 2027)`, `Q1 2027` or `2027 Q1`. The numbers of `Acme 01-2027`, `Acme 202701` and `Acme 6 Jan`
  aren't all dropped.
- A number from 1 to 31 just before a month and its year is the day, unless a bracket is between them
  or the date has a day already. So `Depot 6 (Jan 2027)` and `Depot 6 January 3 2027` are `depot 6`.
- A date such as `6-1-27` needs the same gap twice, so `Store 7-11 2027` is `store 7 11`.
- `Fisher Price` is `fisher`, and `J.Smith` and `J.Jones`, with no extension, are both `j`.
- "In pence" and "inc VAT" aren't dropped from a supplier's name, so `Quay inc VAT.csv` is from
  `quay inc vat` until she gives the name `quay`.
- A file that can't be read is reported as that, whatever its name.
- A file may be in UTF-8, Windows-1252, or UTF-16 with a byte-order mark. Its separator may be a
  comma, a semicolon, a tab, `|`, `~` or `:`. Columns that are lined up with spaces aren't read.
- An empty folder is refused, and so is an output folder that's inside the suppliers' one.
- Each output file is replaced whole. After a crash they may be from different runs, so import again.
  One that's a symbolic link is refused, since it could lead to a supplier's file.
- A supplier's file that's a link out of the folder isn't read. While there is one, the import is
  refused if it would replace a file in OUT that isn't from an earlier import.
- The CSV files have a byte-order mark, and a `'` before any cell that a spreadsheet would run.

### Names that she gives
- Words are split at spaces, `-`, `_` and `.` alone, and a file's extension isn't one of them.
- The longer name is the one with more words. In a tie, one that follows the file's date wins.
- A given name changes no warning in a file's name. Her answer for `Tarn RRP.csv` covers
  `Tarn RRP v2.csv` but not `Tarn RRP offers.csv`, whether she has named `tarn` or `tarn rrp`.
- `forget` takes a given name in any spelling that `supplier` does, as in `forget Tarn-Hill`. Any other
  supplier has to be written as in prices.csv, apart from capitals.

### Rows
- Blank lines aren't rows. Notes and headings are, so they're in set-aside.csv, though the printed
  count leaves out headings and rows of empty cells.
- A row is a note if it doesn't fit the table, or if it has no item code and either has no number or
  says "prices" or "costs". So is a heading with one of those words, if it says "all" or has no numbers
  under it, unless it plainly names something else, as `Retail prices` does.
- A row with too many or too few cells is set aside, even if the difference is blank cells, unless
  most rows end in the same extra separators.
- In a file that has short rows, a row of the right width is set aside too if it ends in a figure under
  a heading such as `Notes` or `Barcode`, or if its cost is a whole number just before a price with
  decimals, as in an unquoted `1,234.50`. Under `--pence`, a price with a `p` counts as one.
- Only a file's largest table is imported. Rows under different headings are set aside, even if just
  one price is headed anew, as by `Gift range,,Selling price`. They raise a question, whether they
  come before that table or after it.
- A row with a code under the code's heading isn't a row of headings, unless it heads a price too.
- An item needs a code and a cost. Its other fields are as the supplier wrote them, with the spaces
  tidied. A total, or a code such as `5.01E+12`, is set aside.
- Rows with the same supplier, code and pack size are one item. If their costs agree after terms, the
  first comes through. If not, none does, even if one file is newer.

### Costs
- Only her terms change a price. Nothing else is converted between packs, units or currencies.
- A price may have one of £, €, $, GBP, EUR, USD or CHF beside it. Anything else, such as `4.50/kg` or
  a minus sign, sets the row aside. So do `45p` and a heading in pence or cents, without `--pence`.
- A file's name counts as a note about retail, pence or VAT.
- A note says that prices are in pence if it has the words "in pence" or "in cents", whatever they're
  said of, or just `(p)`, pence or cents in the cost's column. Only `--pence` releases that file.
- A price is rounded half up to four places before any terms, and has at most 14 digits before them.
- A cost with no mark at all is set aside if it's at least 100, and 20 times the median, in a column
  that mostly has decimals. Writing it as `450.00` lets it through.
- In a comma-separated file, a cost that would make a decimal with the cell beside it, as in `6,12`,
  comes through only if the supplier is known to use points.
- If a file's name or notes speak of retail prices, the cost column is asked about, unless another is
  plainly headed as a retail price and the cost's heading says that she pays it. `Cost`, `Net` and
  `Trade price` say so, but `Price`, `Unit price` and `Your price` don't.
- A note says that VAT is included if it has inc, incl, include, includes, including or "inclusive of"
  just before "VAT", or included or inclusive just after it, and has neither "not" nor a word for
  retail. The cost is then asked about, and VAT is taken off only by `--vat`. Any other question about
  the cost takes that one's place.
- A column holds amounts if even one of its cells is a number or a price, whatever is beside it, as in
  `4.20/kg`, `45p`, `4.20*` or `420 SEK`. So one `0.75` among the packs under `Size` raises the
  question. A measure such as `0.75L` isn't an amount, and nor is a number after two or more words.
- A column of whole numbers is taken for counts, unless the file's prices are whole too, or its
  heading is worded like a price, as with "trade", "net", "less", `%` or a leading "per". Under a
  heading for a pack or an item, the prices must be whole, and the heading must be worded like a
  price or have an unknown word.
- The question about the cost lists the plainly headed prices first.

### Terms
- A per is plain digits, so `1,000`, `12.0` and `12 x 400g` are bad. A percentage needs a digit on each
  side of its point or comma, and may have a space before its `%`. `--discount 0.25` is 0.25%.
- A number is never a column's place, so `--per 3` is for three items. A heading is matched whatever
  its capitals, and is refused if two columns have it. If two have it later, the file waits for terms.
- `terms FILE` with no options counts as giving terms, so the supplier's other kinds of file wait.
- Under `--pence`, only a currency in the price's own cell sets a row aside, so 450 under `Price GBP`
  costs 4.50.
- A price is checked before its terms, so a row with both a bad price and a bad figure has the price's
  reason.
- Under `--pence`, `450p` and `450 p` are read and checked as `450` is, so an unquoted `12,650p` waits
  for the decimal mark. With or without terms, they count as prices in finding the table, and in
  ranking columns that have no heading.
- Of the notes that decide a file's kind, only whether there is one counts, and not its words.
- A file that waits for terms keeps the reasons for its notes, headings and misshapen rows.

### Corrections
- A question about any column holds back the whole file. One about the decimal mark holds back only
  the rows that depend on it.
- A chosen column is known by its heading, so it may move. Without a heading of its own, it's known
  by its place, and by how its prices rank among the other columns'.
- She's asked again if that column goes, if a new candidate appears, or if a note about retail appears
  where there was none.
- She's also asked again if a note would raise the question about retail or VAT, unless she has chosen
  that column in a file with the same note. Capitals, accents, punctuation, numbers and months' names
  don't make a note new. An answer that was saved without its notes covers none, nor a retail name.
- Files with different warnings keep their own answers, as do files with different candidates.
- A remembered decimal mark is ignored for a file in which any cost plainly has the other mark, as
  `4,50` and `9,-` do. If no cost shows a mark, the other columns that are headed as prices count. If a
  file has both, its costs with two readings are set aside, and no answer releases them.
- What's saved under a name with no supplier in it, such as `price`, isn't used unless she gives
  that name, but `forget` can drop it.
- Damaged corrections stop every command, and are never overwritten.
