Level  Part     Qty   Description
-----  -------  ----  ----------------
0      BIKE     1     Touring bicycle
1      FRAME    1     Steel frame
1      WHEEL    2     Road wheel
2      RIM      2
2      SPOKE    72
2      TAPE     3.8   m Rim tape
1      SPARES   1     Spares kit
2      WHEEL    1     Road wheel
3      RIM      1
3      SPOKE    36
3      TAPE     1.9   m Rim tape
2      SPOKE    6
