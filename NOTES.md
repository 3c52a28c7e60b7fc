# Notes

## Open questions
- The spec doesn't say whom to blame when the botanist moves the seed of a plant that came by itself. We record that as a new arrival, by boots, so the new colony is hers and the old one stays wild.
- It doesn't say how near counts as a visit. We take it to mean standing on the spot, so every record risks seeds on her boots.

## Rules that must always hold
1. A plant only ever grows where the soil and the salt suit its species.
2. Every plant descends from exactly one recorded arrival, and the record is never rewritten.
3. I'm blamed for every colony that grew from a seed off my boots, and for no other.
4. My notebook keeps what I last saw at each spot until I stand there again.
5. Cleaning gets every seed off my boots, and boots that are shown as clean drop nothing.
6. Walking and cleaning always cost time, and I never get more than the summer has.
7. If none of my seeds takes root, the island ends up just as it would have without me.
