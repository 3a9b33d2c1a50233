Code,Name,Pack,Cost
F1,Oat milk,6 x 1l,5.70
F2,Soya milk,6 x 1l,5,40
F3,Rice milk,6 x 1l,"6,30"
F4,Almond milk,6 x 1l,7.20
F4,Almond milk,6 x 1l,7.80
Total,,,32.40
