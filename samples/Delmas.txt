Réf. | Désignation | Colisage | Prix d'achat HT €
D-11 | Sel de Guérande | 12 x 250g | 14,40
D-12 | Vanille, gousse | 1 | 1,875
D-13 | Herbes de Provence | 6 x 100g | 8,70
D-14 | "Fleur de sel | 6 x 125g | 16,20
D-15 | Moutarde de Dijon | 12 x 370g | 15,00
