0123456789 $£€¥%°
.##...#...##..###..#..#.####..##..####..##...##........#.....##....###.#...#.##.....#..
#..#.##..#..#....#.#..#.#....#.......#.#..#.#..#......####..#..#..#.....#.#..##..#.#.#.
#..#..#.....#....#.#..#.###..#.......#.#..#.#..#.....#.#....#....####..#####....#...#..
#..#..#....#...##..####....#.###....#...##...###......###..###....#......#.....#.......
#..#..#...#......#....#....#.#..#..#...#..#....#.......#.#..#....####..#####..#........
#..#..#..#.......#....#.#..#.#..#..#...#..#....#.....####...#.....#......#...#..##.....
.##..###.####.###.....#..##...##...#....##...##........#...#####...###...#......##.....
.......................................................................................

ABCDEFGHIJKLM
.###..####...###..####..#####.#####..###..#...#.###....#.#...#.#....#.....#.
#...#.#...#.#...#.#...#.#.....#.....#...#.#...#..#.....#.#..#..#....##...##.
#...#.#...#.#.....#...#.#.....#.....#.....#...#..#.....#.#.#...#....#.#.#.#.
#####.####..#.....#...#.####..####..#.###.#####..#.....#.##....#....#..#..#.
#...#.#...#.#.....#...#.#.....#.....#...#.#...#..#.....#.#.#...#....#.....#.
#...#.#...#.#...#.#...#.#.....#.....#...#.#...#..#..#..#.#..#..#....#.....#.
#...#.####...###..####..#####.#......###..#...#.###..##..#...#.####.#.....#.
............................................................................

NOPQRSTUVWXYZ
#...#..###..####...###..####...###..#####.#...#.#...#.#.....#.#...#.#...#.#####.
##..#.#...#.#...#.#...#.#...#.#...#...#...#...#.#...#.#.....#.#...#.#...#.....#.
##..#.#...#.#...#.#...#.#...#.#.......#...#...#.#...#.#.....#..#.#...#.#.....#..
#.#.#.#...#.####..#...#.####...###....#...#...#.#...#.#..#..#...#.....#.....#...
#..##.#...#.#.....#.#.#.#.#.......#...#...#...#..#.#..#..#..#..#.#....#....#....
#..##.#...#.#.....#..#..#..#..#...#...#...#...#..#.#..#.#.#.#.#...#...#...#.....
#...#..###..#......##.#.#...#..###....#....###....#....#...#..#...#...#...#####.
................................................................................

abcdefghijklm
.....#............#........#......#....#..#.#....#........
.....#............#.......#.......#.........#....#........
.##..###...###..###..##..###..###.###..#..#.#..#.#..####..
...#.#..#.#....#..#.#..#..#..#..#.#..#.#..#.#.#..#..#.#.#.
.###.#..#.#....#..#.####..#..#..#.#..#.#..#.##...#..#.#.#.
#..#.#..#.#....#..#.#.....#...###.#..#.#..#.#.#..#..#.#.#.
.###.###...###..###..###..#.....#.#..#.#..#.#..#..#.#.#.#.
.............................###.........#................

nopqrstuvwxyz
..............................#...................................
..............................#...................................
###...##..###...###.#.#..###.###.#..#.#...#.#...#.#...#.#..#.####.
#..#.#..#.#..#.#..#.##..#.....#..#..#.#...#.#...#..#.#..#..#....#.
#..#.#..#.#..#.#..#.#....##...#..#..#.#...#.#.#.#...#...#..#..##..
#..#.#..#.###...###.#......#..#..#..#..#.#..#.#.#..#.#...###.#....
#..#..##..#.......#.#...###....#..###...#....#.#..#...#....#.####.
..........#.......#.....................................###.......

¡! ¿? .,:; … -–—_ ~^
..#............###...............................................................#..
#.#.......#...#...#.............................................................#.#.
..#...............#..........#..#..........................................#........
#.#.......#......#..............................###.####.#######..........#.#.#.....
#.#......#......#............................................................#......
#.......#....................#..#...................................................
#.#.....#...#...#.......#..#...#......#.#.#.........................................
#........###..............#......................................####...............

‘a’ “b” 'c' "d" `
.#.......#......#..#.#.....#..#.....#......#.....#.#....#.#.#.....#..
#........#.....#..#..#.....#..#.....#......#.....#.#....#.#.#......#.
#...##..#......#..#..###..#..#.........###............###............
......#..............#..#.............#..............#..#............
....###..............#..#.............#..............#..#............
...#..#..............#..#.............#..............#..#............
....###..............###...............###............###............
.....................................................................

()[]{}<> /|\ +=*#&@
.#.#..##.##...#.#.................#.#.#.........................#.#...##....###..
#...#.#...#..#...#....#.#.........#.#.#.........#..........#....#.#..#..#..#...#.
#...#.#...#..#...#...#...#.......#..#..#........#...####.#.#.#.#####.#.#...#.###.
#...#.#...#.#.....#.#.....#......#..#..#......#####.......###...#.#...#....#.#.#.
#...#.#...#..#...#...#...#.......#..#..#........#...####.#.#.#.#####.#.#.#.#.###.
#...#.#...#..#...#....#.#.......#...#...#.......#..........#....#.#..#..#..#.....
.#.#..##.##...#.#...............#...#...#.......................#.#...##.#..###..
....................................#............................................

ÀÁÂÃÄÅ àáâãäå
.#.......#....#....##.#..#.#...###.......#.....#...##...#.#.#..#..##..
..#.....#....#.#..#.##.........#.#........#...#...#..#.#.#........##..
.###...###...###...###...###...###.......##...##...##...##...##...##..
#...#.#...#.#...#.#...#.#...#.#...#........#....#....#....#....#....#.
#####.#####.#####.#####.#####.#####......###..###..###..###..###..###.
#...#.#...#.#...#.#...#.#...#.#...#.....#..#.#..#.#..#.#..#.#..#.#..#.
#...#.#...#.#...#.#...#.#...#.#...#......###..###..###..###..###..###.
......................................................................

ÈÉÊË èéêë ÌÍÎÏ ìíîï
.#.......#....#....#.#.......#.....#...##..#..#.....#.....#..#..#.#.....#.....#..#..#.#.
..#.....#....#.#..............#...#...#..#...........#...#..#.#..........#...#..#.#.....
#####.#####.#####.#####......##...##...##...##......###.###.###.###.....................
#.....#.....#.....#.........#..#.#..#.#..#.#..#......#...#...#...#.......#...#...#...#..
####..####..####..####......####.####.####.####......#...#...#...#.......#...#...#...#..
#.....#.....#.....#.........#....#....#....#.........#...#...#...#.......#...#...#...#..
#####.#####.#####.#####......###..###..###..###.....###.###.###.###......#...#...#...#..
........................................................................................

ÒÓÔÕÖØ òóôõöø
.#.......#....#....##.#..#.#...####......#.....#...##...#.#.#..#.......
..#.....#....#.#..#.##........#..##.......#...#...#..#.#.#.............
.###...###...###...###...###..#.#.#......##...##...##...##...##...####.
#...#.#...#.#...#.#...#.#...#.#.#.#.....#..#.#..#.#..#.#..#.#..#.#..##.
#...#.#...#.#...#.#...#.#...#.#.#.#.....#..#.#..#.#..#.#..#.#..#.#.#.#.
#...#.#...#.#...#.#...#.#...#.##..#.....#..#.#..#.#..#.#..#.#..#.##..#.
.###...###...###...###...###..####.......##...##...##...##...##..####..
.......................................................................

ÙÚÛÜ ùúûü Ýýÿ
.#.......#....#....#.#.......#.....#...##..#..#........#....#..#..#.
..#.....#....#.#..............#...#...#..#............#....#........
#...#.#...#.#...#.#...#.....#..#.#..#.#..#.#..#.....#...#.#..#.#..#.
#...#.#...#.#...#.#...#.....#..#.#..#.#..#.#..#......#.#..#..#.#..#.
#...#.#...#.#...#.#...#.....#..#.#..#.#..#.#..#.......#...#..#.#..#.
#...#.#...#.#...#.#...#.....#..#.#..#.#..#.#..#.......#....###..###.
.###...###...###...###.......###..###..###..###.......#......#....#.
..........................................................###..###..

Ññ Çç Ææ Œœ ß
.##.#..#.#......###............######..............######..............##..
#.##..#.#......#...#..........#..#................#..#................#..#.
#...#.###......#......###.....#..#.....##.##......#..#.....##.##......#..#.
##..#.#..#.....#.....#........######.....#..#.....#..###..#..#..#.....#.#..
#.#.#.#..#.....#...#.#........#..#.....######.....#..#....#..####.....#..#.
#..##.#..#......###...###.....#..#....#..#........#..#....#..#........#..#.
#...#.#..#.......#.....#......#..####..##.###......######..##.###.....#.#..
................##....##...................................................

«Ÿ Šš Žž Ğğ Şş İı»
........#.#.......#.#...#.#......#.#...#.#......#..#.#..#......####...........#...........
...................#.....#........#.....#........##...##......#...........................
..#..#.#...#......####..###.....#####.####......####...........###...###.....###.#.#..#...
.#..#...#.#......#.....#...........#.....#.....#......###.........#.##........#..#..#..#..
#..#.....#........###...##........#....##......#..##.#..#.....#...#...##......#..#...#..#.
.#..#....#...........#....#......#....#........#...#..###......###..###.......#..#..#..#..
..#..#...#.......####..###......#####.####......###.....#.......#.....#......###.#.#..#...
.....................................................###.......##....##...................

‐ ‑ −
....................
....................
....................
###.....###.....###.
....................
....................
....................
....................

L L
#........#....
#........#....
#........#....
#........#....
#........#....
#........#....
####.....####.
..............
