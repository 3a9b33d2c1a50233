# Reviews

## 2027-01-07, at 96c6438
I read the code, and ran the built program on given names (dates, punctuation, odd bytes, no words),
several kinds of file from one supplier, terms, notes, second tables, two-line headings, stray quotes,
links, a pipe, its own output, cut-off files and corrections, and 22 commands at once. I timed 300,000
rows (7 s), a million empty rows (5 s, 1 GB), 16,384 columns (1 s) and 200 files (16 s). Nothing panicked,
and I found no case where `supplier` breaks its ticket.

### Bugs
**1. An answer for one file silently changes the cost in another that she has already answered for.**

    in/Tarn Jan 2027.csv                      in/Tarn offers.csv
    Code,Description,Unit price,Case price    Code,Description,Unit price,Case price,Pallet price
    A1,Peas,0.30,3.60                         B1,Rice,1.00,12.00,900.00

    pricelist supplier Tarn
    pricelist correct 'in/Tarn Jan 2027.csv' --cost 'Unit price'
    pricelist correct 'in/Tarn offers.csv' --cost 'Case price'
    pricelist import in out

- Right: peas cost 0.30, and rice 12.00. NOTES.md says "Files with different warnings keep their own
  answers, as do files with different candidates", and rule 5 says that what she corrects is remembered.
- Seen: peas cost **3.60**, from `Case price`, with "There are no questions" and exit 0. Answering for
  January once more, after the offers, gives the right list. If she chooses `Pallet price` for the
  offers, January is asked about again, as having "changed".

The same happens with different warnings, and with no given name:

    in/Tarn Jan 2027.csv                 in/Tarn Feb 2027.csv
    Code,Description,Price,List price    Price is the suggested retail price
    A1,Peas,3.00,4.50                    Code,Description,Price,List price
                                         B1,Rice,2.00,1.20

After `--cost Price` for January, and then `--cost 'List price'` for February, peas should still cost
3.00. They cost **4.50**, the price that she turned down, with exit 0.

**2. A quantity is imported as the cost, with no question.**

    Code,Description,Net quantity,RRP
    A1,Peas,400,0.95
    A2,Beans,415,1.20

- Right: she's asked which column is the cost, as she is when the heading is just `Quantity`. README.md
  says that a cost is taken "only if it's plainly headed as a cost or a price".
- Seen: peas cost **400.00**, and beans 415.00, with no question. `Purchase qty`, `Trade unit` and
  `Price code` beside a retail column go the same way. So does `Net quantity` beside a `Price` column
  that's all `POA`.

**3. A price in `GBp`, the usual sign for pence, comes through as pounds.**

    Code,Description,Price GBp
    A1,Peas,300

- Right: it's set aside until `--pence`, by rule 8.
- Seen: peas cost **300.00 GBP**, with no question. A `Currency` cell of `GBp` is rewritten as `GBP` too.

### For the owner to decide
README.md or NOTES.md allows for each of these, but each gave a wrong cost with no question, unless
it says otherwise. The headings are `Code,Description,Price` where none are shown.

1. **Should more ways of saying pence hold a file?** Rule 8 says "never", but 45 costs 45.00 under a
   second line of headings such as `,,Price (pence)`, `,,Price (p)` or `,,pence each`. So it does under
   `Prices: pence` or `Prices in p`, beside a spare heading `Quoted in pence`, and with
   `All prices in pence` in a spare column of the first item's row. With `pence` or `GBX` under
   `Currency`, only that cell shows it.
2. **Should `supplier` warn when it hides terms?** After `terms 'Tarn Foods Jan 2027.csv' --discount 10`
   and `supplier Tarn`, peas are back at 3.00, not 2.70. That's the harm that the ticket set out to end.
3. **Should terms for one file replace those for another with the same heading?** After `supplier Tarn`,
   `--discount 40` for `Tarn RRP.csv` replaces the 10% for `Tarn.csv`, whose peas go from 2.70 to 1.80.
4. **Should a note that contradicts the terms hold the file?** With `--pence --vat 20` saved, 3.00 under
   `All prices are now in pounds, ex VAT` costs 0.025. README.md's limit speaks only of a change "that no
   note or heading shows".
5. **Should more VAT notes be asked about?** `Prices include VAT but not delivery` and `VAT is included`
   aren't. Nor is `All prices include VAT. RRP is a guide only`, over `Cost` and `RRP`.
6. **Should a heading on two lines be read as one?** `,,Selling` above `Price` is imported, though
   `Selling Price` is asked about.
7. **Should a given name match more loosely?** After `supplier Quay`, `Quay(1).csv`, `Quay, Feb 2027.csv`
   and `04-2027 Quay.csv` are other suppliers, and miss the discount, while `Quay Hill.csv` gets it. After
   `supplier '21 Club'`, `2027-01 21 Club.csv` is from `club`. `Depot 7 Jan 2027.csv` gets the terms for
   `Depot 6 Jan 2027.csv`.
8. **Should repeats be matched more loosely?** An item is listed twice, at 4.00 and 4.40, if just one of a
   supplier's files has a `Pack` column. And `£3.00` in one file with `3.00` in another is held back and
   asked about, as "two different costs".
9. **Are README.md's other limits acceptable?** They happen as it says: 45 among costs of 0,42, an unquoted
   discount of `12,5` taken as 12, `Price` taken beside whole numbers under `Yours`, and rows such as
   `Carriage,,7.50`, or with `RRP` under `Type`, imported as items. One that it doesn't name is a file
   that's cut off inside its last price, where `A2,Beans,1` costs 1.00.
