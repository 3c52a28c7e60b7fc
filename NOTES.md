# Notes

## Rules that must always hold
1. A plant only ever grows where the soil and the salt suit its species.
2. Every plant descends from exactly one recorded arrival, and the record is never rewritten.
3. I'm blamed for every colony that grew from a seed off my boots, and for no other.
4. My notebook keeps what I last saw at each spot until I stand there again.
5. Cleaning gets every seed off my boots, and boots that are shown as clean drop nothing.
6. Walking and cleaning always cost time, and I never get more than the summer has.
7. If none of my seeds takes root, the island ends up just as it would have without me.
8. A summer ends only when I answer `y` to the sailing question, in a window that's large enough to play in.
9. Before the final map, `q` never ends the game unless I then answer `y`.
10. Asking or withdrawing a question costs no time, and changes nothing on the island, on my boots or in my notebook.

## Other rules
- A wild plant's seed that you move is a new arrival, and its colony is yours. The colony that it came from stays wild.
- Blame goes by descent alone. A wild colony stays wild, even if your plants made room for it.
- A visit means standing on the spot.
- A spot holds one plant, and a seed never displaces a living one.
- When two plants seed one spot in a winter, the first in map order wins: north, then west, east and south.
- Seeds from your boots sprout first in the winter, on the ground as you saw it. Then grown plants seed the spots beside them, then wild seeds arrive, and then the soil changes.
- Soil never gets poorer. A plant dies when the soil gets too rich for it, or in a storm.
- Gulls nest from the winter after the second summer. They enrich their ledges, and leave seeds on and beside them.
- The final map is drawn three winters after the last summer. A colony of yours that has died out by then is listed, but costs nothing.
- A plant is a new record whenever the notebook doesn't have that species on that spot.
- You glimpse plants within 3 steps, within 8 from the crater rim, and all along the shore from the boat. Glimpses last for that summer, and don't go in the notebook.
- No `?` shows where the notebook already has a plant, so you can't tell from afar that a noted plant has died or been replaced.
- You can't see the seeds on your boots. The warning lists all that you've trodden on since you cleaned them, even after the seeds have fallen. With no warning, cleaning is refused and takes no time.
- Each year your boots start with 1 to 3 seeds of plantain, and nothing from the year before. Nothing falls until your first step.
- The three days are one store of 24 hours, so a step may run on into the next day. The boat fetches you from anywhere.
- Enter ashore always asks before sailing, in the last summer too: "Sail home early?" with an hour or more left, and "Sail home?" with less. Landing takes one Enter.
- Before the final map, `q` asks before quitting, in a window of any size. On the final map it quits at once. Ctrl-C never asks.
- Only `y` confirms a question, and `n` or Esc withdraws it. Enter does nothing while one is up.
- `q` also works while the sailing question is up. The question about quitting takes the place of that, or of the help or the notebook's cursor, and withdrawing it doesn't bring them back.
- A window that's too small pauses the game. Only `q` and the answers to its question work there, even if there's no room to read it. Either question stays up through a resize, but the one about sailing is hidden and can't be answered until the window is large enough.
- Islands are numbered from 0 to 4,294,967,295. The same number and the same keys give the same game.
