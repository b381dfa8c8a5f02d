duckling: a little grey duck paddles under the low bridge
#.#L..#####.##......##..L.....L........
....###.##C####C#....##.......#######C#

miller: our sleepy miller keeps his best pony on a barge
####L###...L.##...##...L##.##...##....#
...###...######...C##.......##C###...C#

heron: one grey heron stands guard by the quiet lock all evening
###........##L##.##...........##L.....L.##.....
...C......###.....C.....C###.######..###......C

mossy: soft green moss creeps over every damp brick and drips upon your hat
##..##...###...#########........L..#.#.L.####........L..
####C##..###...##C#......##C..#.######..##....C.....####

smugglers: smugglers hid brandy and copper coins where only blind fish would go
......###L#..#...###.####...#####L#####....#.L.##.###....
...C.#######..###C.####C..####..########C#..#####......C.

leggers: two tired men lay on planks and pushed a heavy boat along with their boots
.##L###.....##....##L###.....#L..........#L#....L...###L##.#
####.....####C....#######C.###...##.C##...###.#..#####..####

belfry: many small bats hang upside down dreaming of plump moths in a purple sky
#####...L...#L#######.#L##......##.....#####..########.##.#
###C############.#C#######....####C##...#C#.....##C##.####C

salt: pale crystals glitter like frozen stars as we glide past empty forgotten mines
##L#####L#...L...##L#.#.###..#L..######.#.####.#...#.####..#######
...##...####.####################...##C####C##...C#.###C.#########

frost: winter hangs sharp icicles above black water so keep low and sip your ginger tea
##.L.....##..#######L###.###L.##.##L####L###....#L#...#########L##
##...####C##...C########...###########...##.########..###C##.#####

glowworm: tiny glowing worms spin silver threads over anyone patient enough to drift by
.####.################L###.L....#####..######L###.#####..#.##L..#
###C.###..C######C#####################C###.##########C########..

narrows: nervous pilots squeeze through narrow gaps with one oar as icy waves slap both sides
#########.#.#...####L.####.############L.#################.##.#..##L##
#######C######C##########C#######C#.###############C########C#########

dark: every journey through darkness ends in morning so type bravely captain for day is near
############..####..##L######L############.###.####.####.###L##.########
####C.#####C#####C#####################C###.C#######C##.#########C######

2027-01-08: shy herons rowed by hidden cottages and curious swans snored around ancient ruins
....##...####..#.#..####L.######L#################L#####L######L#####
##C######..##..C###########.####..........###########......##########

2027-02-08: quiet frogs played among painted quays while nervous voles juggled amid frozen gardens
..##L.#####.###L....#####L.......#.#L######....L.....#.#.###L..###...#.###
.##......#C##.#####.C......#.#.C.###.....#####..##.#C.############.C##...#

2028-01-08: young frogs jumped past painted steps until jolly geese splashed behind frozen cottages
.......##....##.##..####L#.#.##..........#####....##..L.#.##L.#####..L..###
.###C..#.#C##.##C....##...####C......C..#.C#####C...########..##########.##

1: brave sailors argued under mighty ruins although young geese danced near empty lagoons
.##.....L########.#.L.####...###..#L...##.##..######L####L#######.#.###...
###.....######C..###...##C...##########.C...##C......###########C#..#C####

2: jolly frogs argued behind empty gardens because dapper typists napped among painted chimneys
##..#.##....###...L##.###....#L###...####.#..........#####..#########L#.#.######
.###C###....C####...####C#..#########.....#C....C.######C.######C.###.....###.C.

99999: merry typists tiptoed upon icy lagoons before dapper frogs waltzed under mighty steps
###...####L#...L...#######......#L#.###....##.######.L.....L##..#...#.###
####C#..#####.....##C####C##.............C.#....C.......###..###C...###C#
