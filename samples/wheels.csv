Acme Cycles,,,,,
Item,Level,Part No.,Description,Qty,UOM
,0,BIKE,Touring bicycle,1,EA
10,1,WHEEL,"Wheel, 26"" road",2,EA
10,2,SPOKE,Spoke,72,EA
20,1,KIT,Spares kit,1,EA
10,2,WHEEL,,1,
10,3,SPOKE,,36,pcs
20,2,DIN 933,M6 x 20 bolt,1,BOX
