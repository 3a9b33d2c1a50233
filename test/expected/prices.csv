Supplier,Code,Description,Pack,Cost,Currency,Barcode,Cost heading,File,Line,Quoted,Terms
ashby foods,AF100,Baked beans,24 x 400g,10.80,GBP,5012345000017,Trade Price,Ashby Foods 2027-01.csv,7,10.80,
ashby foods,AF101,"Tomatoes, chopped",12 x 400g,5.64,GBP,5012345000024,Trade Price,Ashby Foods 2027-01.csv,8,5.64,
ashby foods,AF200,"12"" margherita pizza",6 x 450g,11.10,GBP,5012345000048,Trade Price,Ashby Foods 2027-01.csv,11,11.10,
ashby foods,AF202,Fish fingers (cod),10 x 280g,17.50,GBP,5012345000062,Trade Price,Ashby Foods 2027-01.csv,13 to 14,17.50,
brueckner,00417,"Gewürzgurken, süß",12 x 670g,17.88,EUR,,EK netto €,Brueckner_2027-01-04.csv,5,17.88,
brueckner,00418,Sauerkraut,12 x 810g,12.50,EUR,,EK netto €,Brueckner_2027-01-04.csv,6,12.50,
brueckner,00520,"Senf, mittelscharf",15 x 200ml,9.00,EUR,,EK netto €,Brueckner_2027-01-04.csv,7,9.00,
brueckner,00733,Safran,50 x 4g,1234.50,EUR,,EK netto €,Brueckner_2027-01-04.csv,8,1234.50,
brueckner,00735,"Pfeffer, schwarz",10 x 50g,14.20,EUR,,EK netto €,Brueckner_2027-01-04.csv,10,14.20,
corrigan,CR-01,Irish breakfast tea,12,21.60,,,Net price,Corrigan price list.txt,2,21.60,
corrigan,CR-02,Earl Grey,12,23.40,,,Net price,Corrigan price list.txt,3,23.40,
corrigan,CR-03,Peppermint,6,10.80,,,Net price,Corrigan price list.txt,4,10.80,
delmas,D-11,Sel de Guérande,12 x 250g,14.40,EUR,,Prix d'achat HT €,Delmas.txt,2,14.40,
delmas,D-12,"Vanille, gousse",1,1.875,EUR,,Prix d'achat HT €,Delmas.txt,3,1.875,
delmas,D-13,Herbes de Provence,6 x 100g,8.70,EUR,,Prix d'achat HT €,Delmas.txt,4,8.70,
delmas,D-15,Moutarde de Dijon,12 x 370g,15.00,EUR,,Prix d'achat HT €,Delmas.txt,6,15.00,
eastgate,EG7001,Kitchen roll,6x4,9.90,,,,Eastgate.csv,1,9.90,
eastgate,EG7002,Bin bags large,20x10,12.40,,,,Eastgate.csv,2,12.40,
eastgate,EG7003,Washing up liquid,12x500ml,7.08,,,,Eastgate.csv,3,7.08,
fenwick,F1,Oat milk,6 x 1l,5.70,,,Cost,Fenwick.csv,2,5.70,
fenwick,F3,Rice milk,6 x 1l,6.30,,,Cost,Fenwick.csv,4,6.30,
