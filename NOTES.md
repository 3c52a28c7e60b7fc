# Notes

## Rules that must always hold
1. A plant only ever grows where the soil and the salt suit its species.
2. Every plant descends from exactly one recorded arrival, and the record is never rewritten.
3. I'm blamed for every colony that grew from a seed off my boots, and for no other.
4. My notebook keeps what I last saw at each spot until I stand there again.
5. Cleaning gets every seed off my boots, and boots that are shown as clean drop nothing.
6. Walking, cleaning, examining and pulling always cost time, and I never get more than the summer has.
7. If none of my seeds takes root and I pull nothing, the island ends up as it would have without me.
8. A summer ends only when I answer `y` to the sailing question, in a window that's large enough to play in.
9. Before the final map, `q` never ends the game unless I then answer `y`.
10. Asking or withdrawing a question costs no time, and changes nothing on the island, on my boots or in my notebook.
11. Before the end, the game calls a plant mine or wild only if it's plantain or I've examined its colony, and it's never wrong.
12. Pulling removes only the plant underfoot, and never changes the record of arrivals.
13. What I note from beside a spot is what's really there at that moment.
14. Looking costs no time, adds no record, and changes nothing on the island or my boots, so the same keys give the same island and score as they would without it.
15. An entry for bare ground never leaves out a species that the spot's real soil and salt suit now, however old the entry is.
16. On the last screen, the count of plants and the key under "Had you never come" agree with that page's map, and no mark means "yours" on one page and a wild plant on another.

## Other rules
- A wild plant's seed that you move is a new arrival, and its colony is yours. The colony that it came from stays wild.
- A wild colony stays wild, even if your plants made room for it.
- A visit means standing on the spot. But the notebook says "not visited" only of land that has no entry.
- When you land or take a step, you note the bare land to your north, east, south and west, if it has no entry yet. It gets this year, its soil and its salt, and reads and shows like bare ground that you've stood on, on the last screen's notebook too. Like any entry, it then stays until you stand there.
- Only this summer's entry for bare ground says what "could grow here". An older one reads "Suited M; if richer, L C W G P." The first list has the species that the noted soil and salt suit, or "none". The second has all the others that the same salt and any richer soil would suit, and is left out if there are none. Both are in the field guide's order.
- A plant beside you isn't noted, and nor is the sea. You note nothing farther than one step, even from the crater rim, and nothing from the boat or with the notebook's cursor.
- A spot holds one plant, and a seed never displaces a living one.
- When two plants seed one spot in a winter, the first in map order wins: north, then west, east and south.
- Seeds from your boots sprout first in the winter, on the ground as you left it. Then grown plants seed the spots beside them, then wild seeds arrive, and then the soil changes.
- Soil never gets poorer. A plant dies when the soil gets too rich for it, in a storm, or when you pull it up.
- Gulls nest from the winter after the second summer. They enrich their ledges, and leave seeds on and beside them.
- The final map is drawn three winters after the last summer. A colony of yours that has died out by then, or that you pulled all of, is listed, but costs nothing.
- On "Had you never come", a spot differs if another species would grow there, or none. It shows the capital of the plant that would grow and `+`, or `--` if it would be bare. A spot with the same species on both islands shows its small letter, even if the real plant is yours.
- Under "Had you never come", the count of plants is that island's, and has no share for boots. The other two pages count the real island. The score sheet, the colonies and their stories are the same on all three.
- A plant is a new record whenever the notebook doesn't have that species on that spot. So one that grows where you pulled another is a new record, and the old record stays, struck out or not as before.
- You glimpse plants within 3 steps, within 8 from the crater rim, and all along the shore from the boat. Glimpses last for that summer, and don't go in the notebook.
- No `?` shows where the notebook already has a plant, so you can't tell from afar that a noted plant has died or been replaced.
- You can't see the seeds on your boots. The warning lists all that you've trodden on since you cleaned them, even after the seeds have fallen. With no warning, cleaning is refused and takes no time.
- Each year your boots start with 1 to 3 seeds of plantain, and nothing from the year before. Nothing falls until your first step.
- The three days are one store of 24 hours, so a step may run on into the next day. The boat fetches you from anywhere.
- Examining tells you whether the plant is yours or wild, and its colony's carrier, year and spot, and for yours, where you picked up the seed. The year is that of the summer before the seed sprouted. Slides don't carry over to the next summer.
- You know plantain as yours, and any plant of a colony that you've examined, when you stand on it. Another colony of the same species stays unknown, even on the same spot.
- A known plant's entry ends in "yours" or "wild", and one noted as yours has `!` after its letter, on the last screen's notebook too. An entry gains or loses that only while you stand there. Your `@` and the notebook's cursor hide the `!`.
- `p` pulls a plant that you know as yours at once. Otherwise it asks "Pull it up?", with "It may be wild." or, if you know so, "It's wild." Pulling tells you nothing about whose the plant was.
- A pulled plant's spot is bare at once, in the notebook too, and shows no `?`. Its soil stays. The plant doesn't seed or enrich anything that winter, and any seed may take its place, even one that fell there from your boots that summer. Seeds that you carried off are unaffected.
- `x` and `p` do nothing on the boat. Ashore, a refusal says why, asks nothing and costs nothing. It gives the first reason of these: bare ground, a known plant (`x`), no slide (`x`), too little time.
- A step, cleaning or examining that's refused for time says "That takes 60 minutes, and you have 40 left.", with its own numbers. Only with no time left does a refusal send you to the boat.
- Neither `x` nor `p` changes your boots or the weather, or throws the dice for which seeds cling and fall. A pulled plant can't be trodden on again, so a walk that returns to its spot may go differently from there on.
- A colony's story says how many of its plants you pulled, if any. If you pulled a wild plant, you're never "A ghost with a notebook", and the game never says that the island is just as it would have been. "Had you never come" still counts the spots that differ, which may be 0.
- Enter ashore always asks before sailing, in the last summer too: "Sail home early?" with an hour or more left, and "Sail home?" with less. Landing takes one Enter.
- Before the final map, `q` asks before quitting, in a window of any size. On the final map it quits at once. Ctrl-C never asks.
- Only `y` confirms a question, and `n` or Esc withdraws it. Enter does nothing while one is up.
- `q` also works while the question about sailing or pulling is up. The question about quitting takes the place of that, or of the help or the notebook's cursor, and withdrawing it doesn't bring them back.
- A window that's too small pauses the game. Only `q` and the answers to its question work there, even if there's no room to read it. Any question stays up through a resize, but those about sailing and pulling are hidden and can't be answered until the window is large enough.
- Islands are numbered from 0 to 4,294,967,295. The same number and the same keys give the same game.
