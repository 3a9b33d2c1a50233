Ashby Foods Ltd,,,,,
"Prices from 4 January 2027, excluding VAT",,,,,
Account,40213,,,,

Item Code,Description,Pack Size,Trade Price,R.R.P.,Barcode
TINS,,,,,
AF100,Baked beans,24 x 400g,£10.80,£0.75,5012345000017
AF101,"Tomatoes, chopped",12 x 400g,£5.64,£0.79,5012345000024
AF102,Mushy peas,12 x 300g,POA,£0.65,5012345000031
FROZEN,,,,,
AF200,"12"" margherita pizza",6 x 450g,£11.10,£2.99,5012345000048
AF201,Peas, garden,12 x 900g,£13.20,£1.65,5012345000055
AF202,"Fish fingers
(cod)",10 x 280g,£17.50,£2.60,5012345000062
AF100,Baked beans,24 x 400g,£10.80,£0.75,5012345000017
,Ask your rep about pallets,,£0.00,,
