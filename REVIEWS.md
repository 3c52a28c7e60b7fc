# Reviews

## 2027-01-08, after "Let me see the ground one step ahead"
No bug found.

### What I tried
- The built game in a terminal: whole games typed in one burst, stray keys and Alt, Ctrl and pasted ones, one question on top of another, Ctrl-Z and `fg`, closing the terminal, windows from 30 by 5 to 500 by 200, no color, and island numbers at and past the limits.
- A final map with 14 colonies, scrolled by letters, arrows, Home and End, and through a resize.
- 40 random whole games, with about 14,000 steps, and with examining, pulling and cleaning. No message, notebook entry or colony's story was cut off, and nothing panicked.
- Islands 0 to 19,999. Each has every kind of ground, and none has a pond or a boat cut off from the sea.

### For the owner to decide
README.md or NOTES.md allows each of these, but each can cost a player. The worst is first.

1. **The ground one step ahead can look safe when it isn't.** Looking never refreshes an entry, which is the open question in NOTES.md. The ticket asks for each bare spot beside you to be noted with this year, and SPEC.md keeps an entry until you visit.
   - On island 4, land in the west, go one east and sail. In 1966 land and sail at once. In 1967 land and go one east, with plantain on your boots.
   - E10, beside you, shows `=0` and reads "1965: soil 0, salt 1, bare. M could grow here." Only the year and a dimmer digit show that it's old. Its soil is really 1, which suits plantain.
   - Step there, and sail at once in that summer and each later one. Plantain takes root at E10, and its 5 plants cost 10 points.
   - In the random games, 750 of 11,141 steps onto bare ground went by an outdated soil digit. At 81 of those, the entry ruled out everything in the boots' warning, though one of those species could grow there.
2. **A dead plant beside you still shows as a plant,** so the spot looks taken when a seed could root there. On island 4, land in the north, go one east to the sea rocket at O3, and sail. Land there again in 1966. O3 shows `r`, but it's bare, with soil 4. This met 136 of the same 11,141 steps. Refreshing only the entries for bare ground would leave it as it is.
3. **An old entry hides a new plant, even a new species.** On island 42, land in the east, go one west to the sea rocket at W10, and sail. Land and sail at once until you land in 1969. W10, beside you, shows `r` and no `?`, but it now has sandwort, which is a first for the island when you step there.
4. **A game isn't saved.** Ctrl-C or closing the terminal loses every summer so far, without a question.

One slip of wording: the score sheet says "1 wild records", as at the end of the game in 1.
