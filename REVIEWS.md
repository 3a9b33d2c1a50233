# Reviews

## 2027-01-07, at 96c6438
I read the code, and ran the built program on given names (dates, punctuation, odd bytes, no words),
several kinds of file from one supplier, terms, notes, second tables, two-line headings, stray quotes,
links, a pipe, its own output, cut-off files and corrections, and 22 commands at once. I timed 300,000
rows (7 s), a million empty rows (5 s, 1 GB), 16,384 columns (1 s) and 200 files (16 s). Nothing panicked,
and I found no case where `supplier` breaks its ticket.

### Bugs
**1. An answer for one file silently changes the cost in another that she has already answered for.**

    in/Tarn Jan 2027.csv                      in/Tarn offers.csv
    Code,Description,Unit price,Case price    Code,Description,Unit price,Case price,Pallet price
    A1,Peas,0.30,3.60                         B1,Rice,1.00,12.00,900.00

    pricelist supplier Tarn
    pricelist correct 'in/Tarn Jan 2027.csv' --cost 'Unit price'
    pricelist correct 'in/Tarn offers.csv' --cost 'Case price'
    pricelist import in out

- Right: peas cost 0.30, and rice 12.00. NOTES.md says "Files with different warnings keep their own
  answers, as do files with different candidates", and rule 5 says that what she corrects is remembered.
- Seen: peas cost **3.60**, from `Case price`, with "There are no questions" and exit 0. Answering for
  January once more, after the offers, gives the right list. If she chooses `Pallet price` for the
  offers, January is asked about again, as having "changed".

The same happens with different warnings, and with no given name:

    in/Tarn Jan 2027.csv                 in/Tarn Feb 2027.csv
    Code,Description,Price,List price    Price is the suggested retail price
    A1,Peas,3.00,4.50                    Code,Description,Price,List price
                                         B1,Rice,2.00,1.20

After `--cost Price` for January, and then `--cost 'List price'` for February, peas should still cost
3.00. They cost **4.50**, the price that she turned down, with exit 0.

**2. A quantity is imported as the cost, with no question.**

    Code,Description,Net quantity,RRP
    A1,Peas,400,0.95
    A2,Beans,415,1.20

- Right: she's asked which column is the cost, as she is when the heading is just `Quantity`. README.md
  says that a cost is taken "only if it's plainly headed as a cost or a price".
- Seen: peas cost **400.00**, and beans 415.00, with no question. `Purchase qty`, `Trade unit` and
  `Price code` beside a retail column go the same way. So does `Net quantity` beside a `Price` column
  that's all `POA`.

**3. A price in `GBp`, the usual sign for pence, comes through as pounds.**

    Code,Description,Price GBp
    A1,Peas,300

- Right: it's set aside until `--pence`, by rule 8.
- Seen: peas cost **300.00 GBP**, with no question. A `Currency` cell of `GBp` is rewritten as `GBP` too.

### For the owner to decide
README.md or NOTES.md allows for each of these, but each gave a wrong cost with no question, unless
it says otherwise. The headings are `Code,Description,Price` where none are shown.

1. **Should more ways of saying pence hold a file?** Rule 8 says "never", but 45 costs 45.00 under a
   second line of headings such as `,,Price (pence)`, `,,Price (p)` or `,,pence each`. So it does under
   `Prices: pence` or `Prices in p`, beside a spare heading `Quoted in pence`, and with
   `All prices in pence` in a spare column of the first item's row. With `pence` or `GBX` under
   `Currency`, only that cell shows it.
2. **Should `supplier` warn when it hides terms?** After `terms 'Tarn Foods Jan 2027.csv' --discount 10`
   and `supplier Tarn`, peas are back at 3.00, not 2.70. That's the harm that the ticket set out to end.
3. **Should terms for one file replace those for another with the same heading?** After `supplier Tarn`,
   `--discount 40` for `Tarn RRP.csv` replaces the 10% for `Tarn.csv`, whose peas go from 2.70 to 1.80.
4. **Should a note that contradicts the terms hold the file?** With `--pence --vat 20` saved, 3.00 under
   `All prices are now in pounds, ex VAT` costs 0.025. README.md's limit speaks only of a change "that no
   note or heading shows".
5. **Should more VAT notes be asked about?** `Prices include VAT but not delivery` and `VAT is included`
   aren't. Nor is `All prices include VAT. RRP is a guide only`, over `Cost` and `RRP`.
6. **Should a heading on two lines be read as one?** `,,Selling` above `Price` is imported, though
   `Selling Price` is asked about.
7. **Should a given name match more loosely?** After `supplier Quay`, `Quay(1).csv`, `Quay, Feb 2027.csv`
   and `04-2027 Quay.csv` are other suppliers, and miss the discount, while `Quay Hill.csv` gets it. After
   `supplier '21 Club'`, `2027-01 21 Club.csv` is from `club`. `Depot 7 Jan 2027.csv` gets the terms for
   `Depot 6 Jan 2027.csv`.
8. **Should repeats be matched more loosely?** An item is listed twice, at 4.00 and 4.40, if just one of a
   supplier's files has a `Pack` column. And `£3.00` in one file with `3.00` in another is held back and
   asked about, as "two different costs".
9. **Are README.md's other limits acceptable?** They happen as it says: 45 among costs of 0,42, an unquoted
   discount of `12,5` taken as 12, `Price` taken beside whole numbers under `Yours`, and rows such as
   `Carriage,,7.50`, or with `RRP` under `Type`, imported as items. One that it doesn't name is a file
   that's cut off inside its last price, where `A2,Beans,1` costs 1.00.

## 2027-01-07, second review, at 0c62b0e
The code is as it was for the review above, so I looked elsewhere and haven't repeated its findings. I read
the code, and ran the built program on files that split evenly by two separators, files with no headings,
footnotes, abbreviations, tables side by side, ditto marks, answers about different fields, two decimal
marks from one supplier, the largest prices and pers, and an OUT reached through `..`. I ran 1,184 damaged
copies of the samples under odd names, and timed 50,000 stray quotes, 10,000 sections, 100,000 rows that
are mostly `POA`, and 150 columns of 20,000 rows (each under 3 s). Nothing panicked.

### Bugs
The file is `in/Tarn.csv` unless it's named, and each case starts with nothing remembered.

**1. A semicolon file is split at its decimal commas, so 0,30 costs 30.00.**

    Code;Product, size;Price
    A1;Peas 400g;0,30
    A2;Rice 1kg;1,20

- Right: `A1` costs 0.30 and `A2` 1.20, or she's asked. SPEC.md says "A decimal comma must never make
  something a hundred times dearer".
- Seen: the items are `A1;Peas 400g;0` at **30.00** and `A2;Rice 1kg;1` at **20.00**, with "There are no
  questions" and exit 0. A file of 2,000 such rows goes the same way.

The heading `Code;Description;Price, EUR` splits like that too, as does `Artikelnr;Bezeichnung;Preis, netto`.
She's then asked to choose between `Code;Description;Price` and `EUR`, and no answer gives the right
list: `--code 1 --cost EUR` gives 30.00 and 20.00. A file with tabs is split the same way.

A title with a comma does it too, above a table with no headings, or with unknown ones such as
`Varenr;Navn;Pris`. This gives 30.00 and 20.00, with exit 0:

    Tarn Foods, trade prices
    A1;Peas;0,30
    A2;Rice;1,20

**2. A numbered footnote is ignored, so pence come through as pounds, and retail prices as costs.**

    Code,Description,Price
    A1,Peas,45
    1,All prices are in pence,

- Right: peas are set aside until `--pence`, by rule 8, as they are with `*` in place of the `1`.
  README.md says "A note counts wherever it stands".
- Seen: peas cost **45.00**, with exit 0. The footnote is set aside as an item with no cost. `06/01/2027`
  in place of the `1` does the same. With `1,All prices are RRP,` the retail price is imported unasked.

**3. `R.R.P.` and `V.A.T.` aren't noticed next to a single letter, so a retail price is imported.**

    All prices are manufacturer's R.R.P.
    Code,Description,Price
    A1,Peas,0.95

- Right: she's asked about the cost, as she is under `All prices are R.R.P.` and `All prices are
  manufacturer's RRP`. README.md says that a note that "speaks of retail" raises the question.
- Seen: peas cost **0.95**, with exit 0. So they do under `Prices are R.R.P. E.&O.E.`, and with no note in a
  file named `Tarn's R.R.P.csv`. `Prices include V.A.T. E&OE` and `Prices include V.A.T. A delivery charge
  applies` aren't asked about either, though `Prices include V.A.T.` is.

**4. A short row with a comma in its description gets its retail price as its cost.**

    Code,Description,RRP,Cost,Stock
    A1,Peas,0.95,0.30,12
    A2,Rice,2.00,1.10
    A3,Beans, baked,1.20,0.40

- Right: beans cost 0.40, or are set aside, by rules 2 and 10. The file has short rows, and this one has
  `baked` under `RRP`. NOTES.md's check for moved cells doesn't reach it, and no limit in README.md names it.
- Seen: `Beans` cost **1.20**, with exit 0. With `Notes` for `Stock` it's the same, if no other row is short.

**5. Answers for two files undo each other, so the questions never end.**

    in/Tarn Jan 2027.csv          in/Tarn Feb 2027.csv
    Code,Description,Each,Case    Code,Description,Case,Size,Price
    A1,Peas,0.30,3.60             B1,Rice,12,1kg,1.20

    pricelist correct 'in/Tarn Jan 2027.csv' --cost Case
    pricelist correct 'in/Tarn Feb 2027.csv' --pack Case --cost Price
    pricelist import in out

- Right: both come through, since she gave answers that the questions offered. NOTES.md says that files
  with different candidates keep their own answers.
- Seen: January is held back, as having "changed". Answering it again holds February back for its pack
  size, and answering that holds January back. Unlike the first review's bug 1, the answers are about
  different fields. With `Item` as one file's code and the other's description, a lost answer was also
  replaced by another column, with exit 0.

**6. In a file with no headings, a first item with no price makes other items into headings.**

    A1,Peas,each,POA
    A2,Beans,each,0.45
    A3,Peas,each,0.60

- Right: after `--cost 4`, which answers its one question, `A2` and `A3` come through, and `A1` is set
  aside for its cost.
- Seen: "1 imported, **0 set aside**", with exit 0. `A1` and `A3` are in set-aside.csv as "a row of
  headings". An item after `A3` is held back as "in a second table".

**7. The offered command fails for a file whose name isn't UTF-8,** as `Br\xfcckner.csv` from an old zip is.
Pasting it should answer the question, but it exits with 2 and "no such file or folder". The command works
with the name's real bytes.

### For the owner to decide
Each of these follows README.md and NOTES.md, or they don't speak of it. Each ended with exit 0.

1. **Should the decimal mark be kept for each file?** After `--decimal comma`, January's `A1;Peas;1,250`
   costs 1.25. February's file has points, and its row `B1,Rice,6,12` raises the question again. Her true
   answer, `--decimal point`, makes January's peas **1250.00**. A remembered point also makes `1,250` 1250.00
   in a file that has `0,4` under `Weight` and a cost of `4,50/kg`.
2. **Should `--pence` hold back a price that looks like pounds?** In a column of `45p`, `99p` and `1.20`, the
   first two need `--pence`, and the third then costs 0.012.
3. **Should `Prices don't include VAT` count as saying that they do?** It does. If she has `--vat 20` for
   `Prices include VAT`, she's asked only which column is the cost, and 1.20 then costs 1.00. A change from
   `at 20%` to `at 5%` isn't asked about at all, and 1.05 costs 0.875.
4. **Should a chosen cost column be used once it holds counts?** After `--cost Case` for `Price` 0.30 and
   `Case` 3.60, a later file with `Price` 1.20 and `Case` 12 costs 12.00.
5. **Should two tables side by side raise a question of their own?** Under
   `Code,Description,Price,,Code,Description,Price` she's asked to choose columns. The other table's items
   are then in neither prices.csv nor set-aside.csv.
6. **Should a price under `Notes` be a rival?** `Price` 0.95 is imported beside `Your price 0.30`.
7. **Should a note give the currency?** Under `All prices in EUR`, `Currency` is left blank.
8. **Should a customs code be able to win?** Under `Item,Description,HS code,Price`, ten-digit HS codes are
   taken for the item codes, in place of `A1`, `A2` and `A3`.
