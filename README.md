# Seeds on Your Boots

A game for the terminal. You're a botanist who lands on a newborn volcanic island for three days in each of eight summers, to record the plants that waves, wind and gulls have brought. To record a plant you have to stand on it, and then its seeds cling to your boots and drop farther along. Cleaning takes an hour that you could have spent walking. The final map shows which colonies you caused, and the island as it would have been without you.

    stet build
    tmp/main               # a random island
    tmp/main --island 3    # the same island each time

It needs a terminal of at least 80 by 24, and looks best in 256 colors, but can be played in 16 or none. A game isn't saved.

| Key | What it does |
|-|-|
| arrows, `hjkl` or `wasd` | Choose a shore, or walk. On the final map, choose a colony or another map |
| Enter | Land, or sail home, which always asks first |
| `c` | Clean your boots |
| `x` | Examine the plant underfoot, for 40 minutes and one of the summer's three slides |
| `p` | Pull up the plant underfoot, in 20 minutes. It asks first, unless you know that the plant is yours |
| `n` | Read the notebook at any spot |
| `?` | Explain the map, the ground and the score |
| `q` | Quit, which asks first until the final map |
| `y` | Answer yes to a question. `n` or Esc withdraws it |

Whenever you land or take a step, you also note the soil and salt of the bare land to your north, east, south and west, and the map shows its soil digit. That takes no time. A plant beside you stays a `?` until you stand on it. Looking only fills spots that have no entry, since an entry stays until you stand on its spot, so a plant that has died or been replaced still shows as you noted it. The soil may have got richer too, so an earlier summer's entry for bare ground says what it suited then, and what else richer soil would suit: "Suited M; if richer, L C W G P."

Examining a plant tells you whether it's yours or wild, and how, when and where its colony arrived. From then on you know any plant of that colony when you stand on it, and you always know plantain as yours. A known plant's notebook entry ends in "yours" or "wild", and on the map one noted as yours has `!` after its letter. Pulling leaves the spot bare, and doesn't tell you whose the plant was.

You get 1 point for each wild plant that you record and 5 for each wild species, and lose 2 for each plant of your own on the final map and 3 for each wild plant that you pulled. Blame goes by descent: a plant is yours if it descends from a seed off your boots, even where the same species would have grown anyway. So you can lose points though "Had you never come" differs at no spot.

Without pulling, never cleaning scores about 55, and always cleaning about 105. To do better, use the field guide, and clean only before ground that suits what you may be carrying.

## What's proved
These hold for every island and every way of playing. They're about the game's state. What's drawn on the screen is only tested, and so is which key does what, except where a rule names the key.

- **Where plants grow.** Every plant stands on land whose soil and salt suit its species. The land and its salt never change, and soil never gets poorer. Enriching a spot adds 1 to its soil, up to 9, and kills its plant if, and only if, that's too rich for it. Neither that nor a plant's death touches another spot. Only a winter or pulling changes the island.
- **Descent.** Every plant belongs to one colony, which began with one recorded arrival. Arrivals are never changed or removed. After a winter, each plant was there already, has just arrived on that very spot, or was seeded by a plant beside it and shares its colony. A seed that waves, wind or gulls bring never takes a spot where a neighboring plant's seed fell and could grow. One off your boots can.
- **Your seeds.** Ashore, you pick up seeds only from the plant that you step on, and lose them only by cleaning or by dropping them on the spot that you step onto. The game keeps track of each one that falls. When you sail, each of that summer's seeds that fell on free ground that suits it is recorded once as your arrival, unless an earlier one of yours took the spot. Nothing else is put down to you.
- **Blame.** The verdict is on the island that you walked. The last screen's list has each of your colonies once, with its number of plants, and no wild colony. The living plants that count against you are exactly those of your colonies, and the records marked to be struck out are exactly those of your plants.
- **Knowing a plant.** If the plant underfoot is plantain, or you've examined its colony, its entry says whose it is, and is never wrong. Otherwise the entry doesn't say. Plantain is always yours. Examining needs only an unknown plant underfoot, a slide and 40 minutes, and uses up the slide and the time. It gives that plant's own arrival, and you come to know that colony alone. Each summer starts with three slides.
- **Pulling** needs only a plant underfoot and 20 minutes, and uses up that time. It removes that plant and your glimpse of it, and no other plant, and leaves the soil, your records and the record of arrivals as they were. It happens only at a `y` to its question, or at a `p` on a plant noted as yours, in a window of at least 80 by 24. Neither pulling nor examining touches your boots, the seeds that you've dropped or the dice for them, and a refusal of either changes nothing.
- **The island without you.** Until a seed of yours takes root or you pull a plant, the island is exactly as it would have been with nobody on it. So if the verdict lists no colony and counts no wild plant pulled, the real island and the untouched one are the same.
- **The notebook** starts empty. An entry changes only while you stand on its spot, and there it says what's really on the ground.
- **Looking ahead.** While you're ashore, all bare land one step north, east, south or west of you has an entry. No other spot gains one, except the one where you stand. A new entry has this year and the real soil and salt, but one from an earlier summer is kept, and may no longer be true. Looking takes no time, adds no record or seed, and doesn't change the island.
- **Old entries.** However old an entry is, its salt is still right and the real soil is at least as rich. This summer's entries have the real soil. The species that the game works out for an entry include every one that the spot's real soil and salt suit now. Putting those into words is only tested, and so is that there are none too many.
- **Cleaning** leaves no seed on your boots, and no warning. You're warned of every species that they carry, and of each that you've trodden on since you cleaned them that summer. With no warning, a step drops nothing.
- **Time.** You can always step onto walkable ground if you have the time. That all land is walkable is only tested. Landing is free, a step costs its ground's minutes and cleaning costs an hour. A refused step or cleaning changes nothing. You only get more time in a new year, and you retire when you sail home from the last summer.
- **Sailing and quitting.** A summer ends only at a `y` to the sailing question, in a window of at least 80 by 24. Before the final map, the game quits only at a `y` to the question about quitting, apart from Ctrl-C or a signal. `q`, `n`, Esc and Enter ashore never change the time, the island, your boots or your notebook, and nor does asking whether to pull. While a question is up, only the sailing or pulling that it asks about can change those.

The proofs are about calls that return, so they don't rule out a crash. They take the table of species as given, trust the terminal library for the key pressed and the window's size, and say nothing of how the dice fall.

## What's only tested
- That the last voyage is followed by just three winters, each with its own year's weather. What's proved of a winter holds for each of them.
- How often seeds cling, fall, spread and arrive, when storms strike, and which spots get richer. Waves and birds leave seeds only where they should, and a seed of yours changes nothing farther off than a step for each winter.
- The shape of an island: all of it can be reached on foot, and salt falls off from the shore.
- Which ground can be walked on, how many minutes each kind takes, and what you can glimpse.
- That the same keys give the same island, notebook and score as in earlier versions, by a few games whose results are known.
- How an entry reads and is drawn. Whole games are compared with a model of the notebook, entry by entry, and the species named for bare ground with the real soil and salt. An old entry's words are tried for every soil and salt.
- Counting the plants that you pulled, wild or of each colony, adding up the score, and that thoughtful cleaning beats both extremes, which automatic players check.
- Which keys bring up a question or withdraw it, that `y` does answer it, how it's worded, and that it stays up through a resize. Random keys and resizes are compared with a model of those rules.
- What the screen says when you examine or pull a plant or are refused, and that pulling doesn't give away whose the plant was. Whole games of examining and pulling are compared with a model, entry by entry and mark by mark.
- That a refusal for time gives the right minutes, and sends you to the boat only with none left.
- That the last screen's counts of plants, and the key of "Had you never come", agree with their maps, and that no mark means "yours" on one page and a wild plant on another. These are read back from the screen after random games.
- The other keys, and everything on the screen. Tests play whole games, and compare the notebook's map, the warning, the final maps and the score sheet with what happened. They also check that no mark on the map has two meanings, and that nothing is drawn in the color of its background, in 16 colors or 256.

## What's checked as it runs
Indexes and arithmetic that the compiler can't prove safe are checked, as are a few facts about the island's shape, such as that the boat has sea to lie in. None has failed in a test.
