File,Line,Reason,Row
Ashby Foods 2027-01.csv,1,it's above the table,"Ashby Foods Ltd,,,,,"
"Ashby Foods 2027-01.csv","2","it's above the table","""Prices from 4 January 2027, excluding VAT"",,,,,"
Ashby Foods 2027-01.csv,3,it's above the table,"Account,40213,,,,"
Ashby Foods 2027-01.csv,5,it's a row of headings,"Item Code,Description,Pack Size,Trade Price,R.R.P.,Barcode"
Ashby Foods 2027-01.csv,6,"only one cell is filled, as in a note or a title","TINS,,,,,"
Ashby Foods 2027-01.csv,9,the cost isn't a plain price,"AF102,Mushy peas,12 x 300g,POA,£0.65,5012345000031"
Ashby Foods 2027-01.csv,10,"only one cell is filled, as in a note or a title","FROZEN,,,,,"
Ashby Foods 2027-01.csv,12,"it has too many or too few cells, so they may be in the wrong columns","AF201,Peas, garden,12 x 900g,£13.20,£1.65,5012345000055"
Ashby Foods 2027-01.csv,15,it repeats an item that was imported at the same cost,"AF100,Baked beans,24 x 400g,£10.80,£0.75,5012345000017"
"Ashby Foods 2027-01.csv","16","there's no item code",",Ask your rep about pallets,,£0.00,,"
Brueckner_2027-01-04.csv,1,it's above the table,"Brückner Feinkost GmbH, Großhandel, Köln"
Brueckner_2027-01-04.csv,2,it's above the table,"Preise in Euro, zzgl. MwSt, frei Haus"
"Brueckner_2027-01-04.csv","4","it's a row of headings","Art.-Nr.;Bezeichnung;VPE;UVP;EK netto €;MwSt"
"Brueckner_2027-01-04.csv","9","the cost is a whole number far above the rest, and may have lost its decimal mark","00734;Kümmel;10 x 50g;1,49;890;7%"
"Corrigan price list.txt","1","it's a row of headings","SKU	Product	Case	List price	Net price"
Delmas.txt,1,it's a row of headings,Réf. | Désignation | Colisage | Prix d'achat HT €
Delmas.txt,5,"it has a stray quote mark, so its cells can't be told apart","D-14 | ""Fleur de sel | 6 x 125g | 16,20"
Fenwick.csv,1,it's a row of headings,"Code,Name,Pack,Cost"
Fenwick.csv,3,"it has too many or too few cells, so they may be in the wrong columns","F2,Soya milk,6 x 1l,5,40"
Fenwick.csv,5,the supplier gives this item two different costs,"F4,Almond milk,6 x 1l,7.20"
Fenwick.csv,6,the supplier gives this item two different costs,"F4,Almond milk,6 x 1l,7.80"
Fenwick.csv,7,it's a total,"Total,,,32.40"
