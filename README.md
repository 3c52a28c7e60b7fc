# Seeds on Your Boots

This is a game for the terminal. You're a botanist who lands on a newborn volcanic island for three days in each of eight summers. Your aim is to record as many as you can of the plants that waves, wind and gulls have brought, without spreading any yourself.

To record a plant you have to stand on it, and then its seeds may cling to your boots and drop farther along. You also bring plantain, a weed from the harbor, every year. A seed takes root only on bare ground whose soil and salt suit it. Cleaning your boots takes an hour that you could have spent walking. At the end, you see which colonies you caused.

## Build and play

    stet build
    tmp/main               # a random island
    tmp/main --island 3    # the same island each time

You need a terminal of at least 80 columns by 24 rows. The game looks best in 256 colors, but you can play it in 16 or none. A game isn't saved.

| Key | What it does |
|-|-|
| arrows, `hjkl` or `wasd` | Choose a shore, or walk. |
| Enter | Land, or sail home, which always asks first. |
| `c` | Clean your boots, in an hour. |
| `x` | Examine the plant underfoot, to learn whether it's yours or wild. It takes 40 minutes and one of the summer's three slides. |
| `p` | Pull up the plant underfoot, in 20 minutes. It asks first, unless you know that the plant is yours. |
| `n` | Read the notebook at any spot. |
| `?` | Show the help. |
| `q` | Quit. It asks first, until the last screen. |
| `y` | Answer yes to a question. `n` or Esc withdraws it. |

### A short game

Run `tmp/main --island 3`. Press Enter to land in the west, and then the right arrow twice.

```text
 Seeds on Your Boots                                             Island 3, 1965
A B C D E F G H I J K L M N O P Q R S T U V W X Y Z  Summer 1 of 8  3 slides
2     ~             ~     . . . . .             ~    Day 1, 09:40   23h20 left
3         ~           . . . . . . . . .              █████████████████████████░
4           ~ . . . . , , , , , , , . . .            0 records, 0 species
5         . . . . . . , , , , , , , , . .
6       . . . , , , , , , , , , , , , , . .          Your boots may carry
7     . , , , , , , , , , , , , , , , , . .     ~    P
8     . , , , , , , , ^ ^ ^ ^ , , , , , , , ?
9     .1,1,1, , , , ^ ^ # # ^ ^ , , , , , , ?   ~    Field guide     soil salt
10    .1,1@ ,1, , , ^ ^ # # ^ ^ , , , , # #          R  sea rocket    1-2  2-3
11    .1,1,1, , , , , ^ ^ ^ ^ # # # # # # #          S  sandwort      1-6  2-3
12      . , # # # , # # # # # # # # # # #            L  lyme grass    2-9  1-3
13      . , # # # # # # # # # # # = # #              M  moss          0-3  0-1
14    ~   # # # # # # # # # # # # = = #         ~    C  cottongrass   1-6  0-1
15            # # # # # # # # = = = = =   ~          W  willow        2-9  0-1
16    ~           # # # # # = = = = =           ~    V  scurvy grass  2-9  2-3
17        ~           # # = = = = =   ~              G  meadow grass  3-9  0-2
18          ~             ~             ~            P  plantain      1-9  0-1
?  a plant  .  sand 20m  ,  ash 20m  #  lava 40m  ^  crater 40m  =  ledges 40m
F10, ash, 1965: soil 1, salt 1, bare. M C P could grow here.


 arrows walk  x examine  p pull  c clean  n notebook  Enter sail  ? help  q quit
```

You're the `@` at F10. Your boots may carry plantain, `P`, and the line for F10 says that it could grow here. You should have cleaned them on the beach. Press Enter and `y` to sail home. Next summer, press Enter to land and the right arrow twice, and the lines under the map say:

```text
F10, ash, 1966: soil 1, salt 1, plantain, yours.
A first for the island: plantain! But that only grows where people walk...
```

You could pull it up with `p`, but leave it this time. Press Enter and `y` to sail. In each of the six summers that are left, press Enter, Enter and `y` to land and sail at once. The last screen shows what that one seed did.

```text
 Seeds on Your Boots                                             Island 3, 1975
A B C D E F G H I J K L M N O P Q R S T U V W X Y Z  A pleasant holiday
2     ~             ~     s s . . s             ~    2 wild records          2
3         ~           s s s . s . . s s              1 wild species          5
4           ~ . r . . s s , , , c , s s .            1 struck out            0
5         s . r . . r , , m , , , c c . .            14 plants of yours    -28
6       s s . , , , , , , m m , , , c , . .          0 wild plants pulled    0
7     . s m , , c w w w m m , m , , , , . .     ~    Score                 -21
8     . , P*P*, , w w ^ ^ m ^ m m , , , w , l
9     . , P*P*P*P*, ^ ^ m m ^ ^ , c , w w s l   ~    You caused 1 colony
10    . , (PP*P*P*P*m m # m ^ ^ , , m , s s          plantain     1965    14
11    r , , , P*P*, m ^ ^ m ^ # # # # m # #
12      r , # P*# , m # # m # g # # m # #
13      . , # # # m m m # # m g # g # #
14    ~   # # # # m # # c m # # m g g #         ~
15            # # # # m m # w g g g = v   ~
16    ~           # # # # # g g g g v           ~
17        ~           # # v v v = v   ~
18          ~             ~             ~
The final map  m  wild  M! yours  M* chosen colony  () where its seed fell
106 plants live here: 27 by waves, 47 by wind, 18 by birds, 14 by boots.
In 1965 you carried a seed of plantain from the mainland to F10. Its colony now
has 14 plants. In all, you dropped 4 seeds.
 left/right other maps   up/down your colonies   q quit
```

## Reading the map

The map is your notebook, so it shows what you last noted, which may no longer be true. Each spot is two characters wide. Moss stands for any species here, and the field guide beside the map has the other letters.

| Mark | What it means |
|-|-|
| `@` and `\/` | These are you and your boat. |
| `.` `,` `#` `^` `=` | These are sand, ash, lava, the crater rim and gull ledges. The line under the map gives the minutes for a step onto each. |
| `,1` | You noted bare ground here, and the digit is its soil. |
| `?` | You've glimpsed a plant here. Stand on it to record it. |
| `M` or `m` | You noted moss here, this summer or in an earlier one. |
| `M!` or `m!` | You noted it as yours. |

Whenever you land or take a step, you also note any bare land to your north, east, south and west that has no entry yet. An entry then stays until you stand on its spot. Soil can get richer in the meantime, so an earlier summer's entry for bare ground reads like "Suited M; if richer, L C W G P."

## Reading the last screen

The last screen shows the island three winters after your last summer. The left and right arrows turn its three pages, and up and down choose one of your colonies. A colony is all the plants that descend from one seed that was carried to its spot.

| Page | Mark | What it means |
|-|-|-|
| The final map | `m` | This plant is wild. |
| | `M!` | This plant is yours. |
| | `M*` | This plant is yours, and of the chosen colony. |
| | `()` | The chosen colony's seed fell here, and the spot is now bare. |
| | `(M` | Its seed fell here, and a plant of yours stands here now. |
| | `(m` | Its seed fell here, and a wild plant stands here now. |
| Had you never come | `m` | The same species would grow here without you. |
| | `M+` | This species would grow here, but doesn't. |
| | `--` | This spot would be bare, but has a plant. |
| Your notebook | | This is the map as you left it. |

You get 1 point for each wild plant that you recorded, and 5 for each wild species. Records of your own plants are struck out. You lose 2 points for each plant of yours on the final map, and 3 for each wild plant that you pulled. A plant is yours if it descends from a seed off your boots, even where the same species would have grown anyway.

Without pulling, never cleaning scores about 55, and always cleaning about 105. To do better, clean only before ground that suits what you may be carrying.

## What's proved

`stet prove` proves these rules for every island and every way of playing. They're about the game's state, and not about what's drawn.

- Every plant stands on land whose soil and salt suit its species. Salt never changes, and soil never gets poorer.
- Every plant descends from exactly one recorded arrival, and no arrival is ever changed or removed.
- The colonies, plants and records that are put down to you are exactly those that descend from seeds off your boots.
- Until a seed of yours takes root or you pull a plant, the island is just as it would have been without you.
- You're warned of every species on your boots. Cleaning removes every seed, and with no warning, a step drops nothing.
- A notebook entry is true when it's made, and changes only while you stand on its spot. All bare land beside you has one. However old it is, the species worked out from it include all that the spot's soil and salt suit now.
- The entry underfoot says whose a plant is just when it's plantain or you've examined its colony, and it's never wrong.
- Pulling removes only the plant underfoot. It needs a `y` to its question, or a `p` on a plant noted as yours.
- Steps, cleaning, examining and pulling each cost their time, and a refused one changes nothing. You only get more time in a new year.
- A summer ends only at a `y` to the sailing question. Before the last screen, the game quits only at a `y` to the question about quitting, or at Ctrl-C or a signal. Asking or withdrawing a question never changes your time, your boots, your notebook or the island.

The proofs are about calls that return, so they don't rule out a crash. They take the table of species as given, and trust the terminal library for the keys and the window's size. Indexes and arithmetic that aren't proved safe are checked as the game runs.

## What's only tested

`stet test --scripts` runs the tests, which cover the rest:

- They check the island's shape, the minutes for each kind of ground, what you can glimpse, and how often seeds cling, fall, spread and arrive or storms strike.
- They check that three winters follow the last summer, that pulled plants are counted and the score adds up, and that thoughtful cleaning beats both extremes.
- They read back the screen's words, marks and counts, and check what each key does and that every mark can be seen in 16 colors.
- They compare games with separate models of the notebook, of the questions, and of examining and pulling.
- They check that the same keys give the same game as in earlier versions, and that the example above runs as shown.
