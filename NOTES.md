# Notes

## Open questions
- The spec doesn't say whom to blame when the botanist moves the seed of a plant that came by itself. We record that as a new arrival, by boots, so the new colony is hers and the old one stays wild.
- It doesn't say how near counts as a visit. We take it to mean standing on the spot, so every record risks seeds on her boots.
- It doesn't say whether she "caused" a wild colony that could only take root because her plants had changed the ground. We go by descent alone, so that colony is wild. It shows only as a difference on the map of the island without her.
- It doesn't say who wins when two plants seed the same spot in one winter. The first in map order does: north, then west, east and south. That can decide whether the new plant is hers. Dice would favor no direction, but would change what grows on every numbered island.

## Rules that must always hold
1. A plant only ever grows where the soil and the salt suit its species.
2. Every plant descends from exactly one recorded arrival, and the record is never rewritten.
3. I'm blamed for every colony that grew from a seed off my boots, and for no other.
4. My notebook keeps what I last saw at each spot until I stand there again.
5. Cleaning gets every seed off my boots, and boots that are shown as clean drop nothing.
6. Walking and cleaning always cost time, and I never get more than the summer has.
7. If none of my seeds takes root, the island ends up just as it would have without me.

## Other rules
- A spot holds one plant, and a seed never displaces a living one.
- Seeds from your boots sprout first in the winter, on the ground as you saw it. Then grown plants seed the spots beside them, then wild seeds arrive, and then the soil changes.
- Soil never gets poorer. A plant dies when the soil gets too rich for it, or in a storm.
- Gulls nest from the winter after the second summer. They enrich their ledges, and leave seeds on and beside them.
- The final map is drawn three winters after the last summer. A colony of yours that has died out by then is listed, but costs nothing.
- A plant is a new record whenever the notebook doesn't have that species on that spot.
- You glimpse plants within 3 steps, within 8 from the crater rim, and all along the shore from the boat. Glimpses last for that summer, and don't go in the notebook. The map shows one only where the notebook has no plant, so you can't tell from afar that a noted plant has died or been replaced.
- You can't see the seeds on your boots. The warning lists all that you've trodden on since you cleaned them, even after the seeds have fallen. With no warning, cleaning is refused and takes no time.
- Each year your boots start with 1 to 3 seeds of plantain, and nothing from the year before. Nothing falls until your first step.
- The three days are one store of 24 hours, so a step may run on into the next day. The boat fetches you from anywhere.
- Sailing with an hour or more left asks first, and so does quitting before the final map.
- A window that's too small pauses the game, and there `q` quits at once.
- Islands are numbered from 0 to 4,294,967,295. The same number and the same keys give the same game.
