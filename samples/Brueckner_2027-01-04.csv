Brückner Feinkost GmbH, Großhandel, Köln
Preise in Euro, zzgl. MwSt, frei Haus

Art.-Nr.;Bezeichnung;VPE;UVP;EK netto €;MwSt
00417;Gewürzgurken, süß;12 x 670g;2,49;17,88;7%
00418;Sauerkraut;12 x 810g;1,79;12,5;7%
00520;Senf, mittelscharf;15 x 200ml;1,19;9,-;7%
00733;Safran;50 x 4g;39,90;1.234,50;7%
00734;Kümmel;10 x 50g;1,49;890;7%
00735;Pfeffer, schwarz;10 x 50g;2,29;14,20;7%
