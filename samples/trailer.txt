TRAILER 1
.AXLE 2
..WHEEL 4
...NUT 20
.WHEEL 1 see above
