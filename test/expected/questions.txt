1. Corrigan price list.txt: Which column is the cost? More than one could be.
   "Net price": 21.60 | 23.40 | 10.80
       pricelist correct 'samples/Corrigan price list.txt' --cost 'Net price'
   "List price": 28.80 | 31.20 | 14.40
       pricelist correct 'samples/Corrigan price list.txt' --cost 'List price'

2. Delmas.txt: Does this supplier write decimals with a point or a comma? Some costs depend on it.
   Line 3: D-12 | Vanille, gousse | 1 | 1,875
   A point, so 1,250 is over a thousand, and 6,12 is two cells:
       pricelist correct samples/Delmas.txt --decimal point
   A comma, so 1,250 is one and a quarter:
       pricelist correct samples/Delmas.txt --decimal comma

3. Eastgate.csv: Which column is the cost? More than one could be.
   column 4: 9.90 | 12.40 | 7.08
       pricelist correct samples/Eastgate.csv --cost 4
   column 5: 14.99 | 19.80 | 11.88
       pricelist correct samples/Eastgate.csv --cost 5

4. Fenwick.csv: An item has two different costs. Is a row wrong, or is an old file still in the folder?
   Line 5: F4,Almond milk,6 x 1l,7.20
