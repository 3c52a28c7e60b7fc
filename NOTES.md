# Notes

## Rules that must always hold
1. A plant only ever grows where the soil and the salt suit its species.
2. Every plant descends from exactly one recorded arrival, and the record is never rewritten.
3. I'm blamed for every colony that grew from a seed off my boots, and for no other.
4. My notebook keeps what I last saw at each spot until I stand there again.
5. Cleaning gets every seed off my boots, and boots that are shown as clean drop nothing.
6. Walking, cleaning, examining and pulling always cost time, and I never get more than the summer has.
7. If none of my seeds takes root and I pull nothing, the island ends up as it would have without me.
8. A summer ends only when I answer `y` to the sailing question, in a window that's large enough to play in. Before the final map, `q` never ends the game unless I then answer `y`. Asking or withdrawing a question costs no time, and changes nothing on the island, on my boots or in my notebook.
9. Before the end, the game calls a plant mine or wild only if it's plantain or I've examined its colony, and it's never wrong.
10. Pulling removes only the plant underfoot, and never changes the record of arrivals.
11. What I note from beside a spot is what's really there at that moment. Looking costs no time, adds no record, and changes nothing on the island or my boots, so the same keys give the same island and score as they would without it.
12. An entry for bare ground never leaves out a species that the spot's real soil and salt suit now, however old the entry is.
13. On the last screen, the count of plants and the key under "Had you never come" agree with that page's map, and no mark means "yours" on one page and a wild plant on another.

## Other rules
- **Islands** are numbered from 0 to 4,294,967,295.
- **Winter.** Seeds from your boots sprout first, on the ground as you left it. Then grown plants seed the spots beside them, then wild seeds arrive, and then the soil changes. A spot holds one plant, and a seed never displaces a living one. Of two plants that seed one spot, the first in map order wins: north, then west, east and south.
- **Soil** gets richer by 1 at a time, up to 9. A plant dies when it gets too rich for it, or in a storm. Gulls nest from the winter after the second summer. They enrich their ledges, and leave seeds on and beside them.
- **Time.** The three days are one store of 24 hours, so a step may run on into the next day. Landing is free, and the boat fetches you from anywhere.
- **Boots** start each year with 1 to 3 seeds of plantain, and nothing from the year before. Nothing falls until your first step. You can't see the seeds, so the warning lists all that you've trodden on since you cleaned them, even after the seeds have fallen.
- **Glimpses** reach 3 steps, 8 from the crater rim, and all along the shore from the boat. They last for that summer, and don't go in the notebook. No `?` shows where the notebook already has a plant.
- **Looking.** Ground that you note from beside it reads and shows like bare ground that you've stood on, and only land with no entry is "not visited". You note nothing farther than one step, even from the crater rim, and nothing from the boat or with the notebook's cursor.
- **Entries for bare ground** say what "could grow here" only in the summer that they're made. In an older one, the first list has the species that the noted soil and salt suit, or "none". The second has all the others that the same salt and any richer soil would suit, and is left out if there are none. Both are in the field guide's order.
- **Records.** A plant is a new record whenever the notebook doesn't have that species on that spot. So one that grows where you pulled another is a new record, and the old record stays.
- **Knowing a plant.** Examining gives its colony's carrier and spot, the year of the summer before it sprouted, and for yours, where you picked up the seed. Slides don't carry over. Another colony of the same species stays unknown, even on the same spot. A known plant's entry ends in "yours" or "wild". Your `@` and the notebook's cursor hide a `!`.
- **Pulling** doesn't tell you whose the plant was. Its spot is bare at once, in the notebook too, and shows no `?`. Its soil stays. The plant doesn't seed or enrich anything that winter, and any seed may take its place, even one that fell there from your boots that summer. Neither pulling nor examining changes your boots, the weather, or the dice for which seeds cling and fall.
- **Refusals** say why, and ask nothing. With no warning on your boots, cleaning is refused. `x` and `p` do nothing on the boat, and ashore they give the first reason of these: bare ground, a known plant (`x`), no slide (`x`), too little time. A refusal for time reads "That takes 60 minutes, and you have 40 left.", and sends you to the boat only with none left.
- **Questions.** Sailing asks "Sail home early?" with an hour or more left, and "Sail home?" with less. Pulling asks "Pull it up?", with "It may be wild." or, if you know so, "It's wild." Enter does nothing while a question is up. The one about quitting takes the place of any other, or of the help or the notebook's cursor, and withdrawing it doesn't bring them back. Ctrl-C never asks.
- **A window that's too small** pauses the game. Only `q` and the answers to its question work there, even if there's no room to read it. The other questions are hidden until the window is large enough again.
- **Blame.** A wild plant's seed that you move founds a colony of yours, and the colony that it came from stays wild. So does a wild colony that your plants made room for. A colony of yours that has died out, or that you pulled all of, is listed but costs nothing. Its story says how many of its plants you pulled, if any.
- **"Had you never come"** compares species, so a spot with the same one on both islands doesn't differ, even if the real plant is yours. Its count of plants is that island's, and has no share for boots. The other two pages count the real island, and all three have the same score sheet, colonies and stories.
- **If you pulled a wild plant,** you're never "A ghost with a notebook", and the game never says that the island is just as it would have been, even if no spot differs.
