EG7001,Kitchen roll,6x4,9.90,14.99
EG7002,Bin bags large,20x10,12.40,19.80
EG7003,Washing up liquid,12x500ml,7.08,11.88
