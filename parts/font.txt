A     B     C     D     E     F     G     H     I   J    K     L    M
.###. ####. .###. ####. ##### ##### .###. #...# ### ...# #...# #... #.....#
#...# #...# #...# #...# #.... #.... #...# #...# .#. ...# #..#. #... ##...##
#...# #...# #.... #...# #.... #.... #.... #...# .#. ...# #.#.. #... #.#.#.#
##### ####. #.... #...# ####. ####. #.### ##### .#. ...# ##... #... #..#..#
#...# #...# #.... #...# #.... #.... #...# #...# .#. ...# #.#.. #... #.....#
#...# #...# #...# #...# #.... #.... #...# #...# .#. #..# #..#. #... #.....#
#...# ####. .###. ####. ##### #.... .###. #...# ### .##. #...# #### #.....#
..... ..... ..... ..... ..... ..... ..... ..... ... .... ..... .... .......

N     O     P     Q     R     S     T     U     V     W       X     Y     Z
#...# .###. ####. .###. ####. .###. ##### #...# #...# #.....# #...# #...# #####
##..# #...# #...# #...# #...# #...# ..#.. #...# #...# #.....# #...# #...# ....#
##..# #...# #...# #...# #...# #.... ..#.. #...# #...# #.....# .#.#. .#.#. ...#.
#.#.# #...# ####. #...# ####. .###. ..#.. #...# #...# #..#..# ..#.. ..#.. ..#..
#..## #...# #.... #.#.# #.#.. ....# ..#.. #...# .#.#. #..#..# .#.#. ..#.. .#...
#..## #...# #.... #..#. #..#. #...# ..#.. #...# .#.#. #.#.#.# #...# ..#.. #....
#...# .###. #.... .##.# #...# .###. ..#.. .###. ..#.. .#...#. #...# ..#.. #####
..... ..... ..... ..... ..... ..... ..... ..... ..... ....... ..... ..... .....

a    b    c    d    e    f   g    h    i j  k    l  m
.... #... .... ...# .... ..# .... #... # .# #... #. .....
.... #... .... ...# .... .#. .... #... . .. #... #. .....
.##. ###. .### .### .##. ### .### ###. # .# #..# #. ####.
...# #..# #... #..# #..# .#. #..# #..# # .# #.#. #. #.#.#
.### #..# #... #..# #### .#. #..# #..# # .# ##.. #. #.#.#
#..# #..# #... #..# #... .#. .### #..# # .# #.#. #. #.#.#
.### ###. .### .### .### .#. ...# #..# # .# #..# .# #.#.#
.... .... .... .... .... ... ###. .... . #. .... .. .....

n    o    p    q    r   s    t   u    v     w     x     y    z
.... .... .... .... ... .... .#. .... ..... ..... ..... .... ....
.... .... .... .... ... .... .#. .... ..... ..... ..... .... ....
###. .##. ###. .### #.# .### ### #..# #...# #...# #...# #..# ####
#..# #..# #..# #..# ##. #... .#. #..# #...# #...# .#.#. #..# ...#
#..# #..# #..# #..# #.. .##. .#. #..# #...# #.#.# ..#.. #..# .##.
#..# #..# ###. .### #.. ...# .#. #..# .#.#. #.#.# .#.#. .### #...
#..# .##. #... ...# #.. ###. ..# .### ..#.. .#.#. #...# ...# ####
.... .... #... ...# ... .... ... .... ..... ..... ..... ###. ....

0    1   2    3    4    5    6    7    8    9    $     £     €     ¥     %     °
.##. .#. .##. ###. #..# #### .##. #### .##. .##. ..#.. ..##. ..### #...# ##... .#.
#..# ##. #..# ...# #..# #... #... ...# #..# #..# .#### .#..# .#... .#.#. ##..# #.#
#..# .#. ...# ...# #..# ###. #... ...# #..# #..# #.#.. .#... ####. ##### ...#. .#.
#..# .#. ..#. .##. #### ...# ###. ..#. .##. .### .###. ###.. .#... ..#.. ..#.. ...
#..# .#. .#.. ...# ...# ...# #..# .#.. #..# ...# ..#.# .#... ####. ##### .#... ...
#..# .#. #... ...# ...# #..# #..# .#.. #..# ...# ####. .#... .#... ..#.. #..## ...
.##. ### #### ###. ...# .##. .##. .#.. .##. .##. ..#.. ##### ..### ..#.. ...## ...
.... ... .... .... .... .... .... .... .... .... ..... ..... ..... ..... ..... ...

! "   #     &     ' (  )  *     +     ,  -   . /   : ;  <   =    >   ?
# #.# .#.#. .##.. # .# #. ..... ..... .. ... . ..# . .. ... .... ... .###.
# #.# .#.#. #..#. # #. .# ..#.. ..#.. .. ... . ..# . .. ..# .... #.. #...#
# ... ##### #.#.. . #. .# #.#.# ..#.. .. ... . .#. # .# .#. #### .#. ....#
# ... .#.#. .#... . #. .# .###. ##### .. ### . .#. . .. #.. .... ..# ...#.
# ... ##### #.#.# . #. .# #.#.# ..#.. .. ... . .#. . .. .#. #### .#. ..#..
. ... .#.#. #..#. . #. .# ..#.. ..#.. .. ... . #.. # .# ..# .... #.. .....
# ... .#.#. .##.# . .# #. ..... ..... .# ... # #.. . #. ... .... ... ..#..
. ... ..... ..... . .. .. ..... ..... #. ... . ... . .. ... .... ... .....

@     [  \   ]  ^   _    `  {   | }   ~     ‘  ’  “     ”     –    —       …     ¡ ¿
.###. ## #.. ## .#. .... #. ..# # #.. ..... .# .# .#..# .#..# .... ....... ..... . .....
#...# #. #.. .# #.# .... .# .#. # .#. ..... #. .# #..#. .#..# .... ....... ..... # ..#..
#.### #. .#. .# ... .... .. .#. # .#. .#... #. #. #..#. #..#. .... ....... ..... . .....
#.#.# #. .#. .# ... .... .. #.. # ..# #.#.# .. .. ..... ..... #### ####### ..... # ..#..
#.### #. .#. .# ... .... .. .#. # .#. ...#. .. .. ..... ..... .... ....... ..... # .#...
#.... #. ..# .# ... .... .. .#. # .#. ..... .. .. ..... ..... .... ....... ..... # #....
.###. ## ..# ## ... .... .. ..# # #.. ..... .. .. ..... ..... .... ....... #.#.# # #...#
..... .. ... .. ... #### .. ... # ... ..... .. .. ..... ..... .... ....... ..... # .###.

À     Á     Â     Ã     Ä     Å     È     É     Ê     Ë     Ì   Í   Î   Ï
.#... ...#. ..#.. .##.# .#.#. .###. .#... ...#. ..#.. .#.#. #.. ..# .#. #.#
..#.. ..#.. .#.#. #.##. ..... .#.#. ..#.. ..#.. .#.#. ..... .#. .#. #.# ...
.###. .###. .###. .###. .###. .###. ##### ##### ##### ##### ### ### ### ###
#...# #...# #...# #...# #...# #...# #.... #.... #.... #.... .#. .#. .#. .#.
##### ##### ##### ##### ##### ##### ####. ####. ####. ####. .#. .#. .#. .#.
#...# #...# #...# #...# #...# #...# #.... #.... #.... #.... .#. .#. .#. .#.
#...# #...# #...# #...# #...# #...# ##### ##### ##### ##### ### ### ### ###
..... ..... ..... ..... ..... ..... ..... ..... ..... ..... ... ... ... ...

Ñ     Ò     Ó     Ô     Õ     Ö     Ù     Ú     Û     Ü     Ý     Æ       Œ       Ø     Ç
.##.# .#... ...#. ..#.. .##.# .#.#. .#... ...#. ..#.. .#.#. ...#. .###### .###### .#### .###.
#.##. ..#.. ..#.. .#.#. #.##. ..... ..#.. ..#.. .#.#. ..... ..#.. #..#... #..#... #..## #...#
#...# .###. .###. .###. .###. .###. #...# #...# #...# #...# #...# #..#... #..#... #.#.# #....
##..# #...# #...# #...# #...# #...# #...# #...# #...# #...# .#.#. ######. #..###. #.#.# #....
#.#.# #...# #...# #...# #...# #...# #...# #...# #...# #...# ..#.. #..#... #..#... #.#.# #...#
#..## #...# #...# #...# #...# #...# #...# #...# #...# #...# ..#.. #..#... #..#... ##..# .###.
#...# .###. .###. .###. .###. .###. .###. .###. .###. .###. ..#.. #..#### .###### ####. ..#..
..... ..... ..... ..... ..... ..... ..... ..... ..... ..... ..... ....... ....... ..... .##..

à    á    â    ã    ä    å    è    é    ê    ë    ì   í   î   ï
.#.. ..#. .##. .#.# #..# .##. .#.. ..#. .##. #..# #.. ..# .#. #.#
..#. .#.. #..# #.#. .... .##. ..#. .#.. #..# .... .#. .#. #.# ...
.##. .##. .##. .##. .##. .##. .##. .##. .##. .##. ... ... ... ...
...# ...# ...# ...# ...# ...# #..# #..# #..# #..# .#. .#. .#. .#.
.### .### .### .### .### .### #### #### #### #### .#. .#. .#. .#.
#..# #..# #..# #..# #..# #..# #... #... #... #... .#. .#. .#. .#.
.### .### .### .### .### .### .### .### .### .### .#. .#. .#. .#.
.... .... .... .... .... .... .... .... .... .... ... ... ... ...

ñ    ò    ó    ô    õ    ö    ù    ú    û    ü    ý    ÿ    æ       œ       ø     ç    ß
.#.# .#.. ..#. .##. .#.# #..# .#.. ..#. .##. #..# ..#. #..# ....... ....... ..... .... .##.
#.#. ..#. .#.. #..# #.#. .... ..#. .#.. #..# .... .#.. .... ....... ....... ..... .... #..#
###. .##. .##. .##. .##. .##. #..# #..# #..# #..# #..# #..# .##.##. .##.##. .#### .### #..#
#..# #..# #..# #..# #..# #..# #..# #..# #..# #..# #..# #..# ...#..# #..#..# #..## #... #.#.
#..# #..# #..# #..# #..# #..# #..# #..# #..# #..# #..# #..# .###### #..#### #.#.# #... #..#
#..# #..# #..# #..# #..# #..# #..# #..# #..# #..# .### .### #..#... #..#... ##..# .### #..#
#..# .##. .##. .##. .##. .##. .### .### .### .### ...# ...# .##.### .##.### ####. ..#. #.#.
.... .... .... .... .... .... .... .... .... .... ###. ###. ....... ....... ..... .##. ....

Ÿ     Š     Ž     Ğ     Ş     İ   š    ž    ğ    ş    ı «      »
.#.#. .#.#. .#.#. .#..# .#### .#. .#.# .#.# #..# .... . ...... ......
..... ..#.. ..#.. ..##. #.... ... ..#. ..#. .##. .... . ...... ......
#...# .#### ##### .#### .###. ### .### #### .... .### # ..#..# #..#..
.#.#. #.... ...#. #.... ....# .#. #... ...# .### ##.. # .#..#. .#..#.
..#.. .###. ..#.. #..## #...# .#. .##. .##. #..# ..## # #..#.. ..#..#
..#.. ....# .#... #...# .###. .#. ...# #... .### ###. # .#..#. .#..#.
..#.. ####. ##### .###. ..#.. ### ###. #### ...# ..#. # ..#..# #..#..
..... ..... ..... ..... .##.. ... .... .... ###. .##. . ...... ......

space end         break
...   ........... .................
...   .....#..... ...........#.....
...   ....###.... ..........###....
...   ...#####... .........#####...
...   ....###.... ..........###....
...   .....#..... ...........#.....
...   ........... #.#.#............
...   ........... .................
