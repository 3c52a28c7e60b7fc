# Seeds on Your Boots

A game for the terminal. You're a botanist who lands on a newborn volcanic island for three days in each of eight summers, to record the plants that waves, wind and gulls have brought. To record a plant you have to stand on it, and then its seeds cling to your boots and drop farther along. Cleaning takes an hour that you could have spent walking. The final map shows which colonies you caused, and the island as it would have been without you.

    stet build
    tmp/main               # a random island
    tmp/main --island 3    # the same island each time

It needs a terminal of at least 80 by 24, and looks best in 256 colors. A game isn't saved.

| Key | What it does |
|-|-|
| arrows, `hjkl` or `wasd` | Choose a shore, or walk. On the final map, choose a colony or another map |
| Enter | Land, or sail home |
| `c` | Clean your boots |
| `n` | Read the notebook at any spot |
| `?` | Explain the map, the ground and the score |
| `q` | Quit |

You get 1 point for each wild plant that you record and 5 for each wild species, and lose 2 for each plant of your own on the final map. Never cleaning scores about 65, and always cleaning about 105. To do better, use the field guide, and clean only before ground that suits what you may be carrying.

## What's proved
- Every plant stands on land whose soil and salt suit its species, and belongs to one recorded arrival. A plant's child is of its parent's colony. After a winter, every colony either was alive before it or has just arrived. The record of arrivals is only ever added to.
- An arrival is put down to your boots only if it's among the seeds that you dropped, and all of those are marked as yours. The verdict lists each such arrival once, with the number of its plants, and lists no other. That a dropped seed gets its chance to sprout is only tested.
- The notebook changes only at the spot where you stand, and there it says what's really on the ground.
- Cleaning leaves no seed on your boots. You're warned of every species that they carry, and with no warning a step drops nothing.
- You can always take a step on land that you have time for. Steps and cleaning cost time, one that's refused changes nothing, and you only get more time in a new year.

## What's only tested
- If none of your seeds takes root, the island is exactly as it would have been without you.
- All of an island can be reached on foot, plants spread only to the spots beside them, and waves and birds leave seeds only where they should.
- The score, and that thoughtful cleaning beats both extremes, which automatic players check.
- The keys, and everything on the screen, including how the final map marks your plants.
