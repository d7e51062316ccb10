Pos.;Menge;ME;Sachnummer;Benennung
1;1;Stück;RAHMEN;Rahmen, lackiert
1.1;0,25;l;LACK;Decklack
1.2;3;Stück;ROHR;Stahlrohr
