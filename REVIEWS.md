# Reviews

## 2027-01-08, after "Let me see the ground one step ahead"
No bug found.

### What I tried
- The built game in a terminal: whole games typed in one burst, stray keys and Alt, Ctrl and pasted ones, one question on top of another, Ctrl-Z and `fg`, closing the terminal, windows from 30 by 5 to 500 by 200, no color, and island numbers at and past the limits.
- A final map with 14 colonies, scrolled by letters, arrows, Home and End, and through a resize.
- 40 random whole games, with about 14,000 steps, and with examining, pulling and cleaning. No message, notebook entry or colony's story was cut off, and nothing panicked.
- Islands 0 to 19,999. Each has every kind of ground, and none has a pond or a boat cut off from the sea.

### For the owner to decide
README.md or NOTES.md allows each of these, but each can cost a player. The worst is first.

1. **The ground one step ahead can look safe when it isn't.** Looking never refreshes an entry, which is the open question in NOTES.md. The ticket asks for each bare spot beside you to be noted with this year, and SPEC.md keeps an entry until you visit.
   - On island 4, land in the west, go one east and sail. In 1966 land and sail at once. In 1967 land and go one east, with plantain on your boots.
   - E10, beside you, shows `=0` and reads "1965: soil 0, salt 1, bare. M could grow here." Only the year and a dimmer digit show that it's old. Its soil is really 1, which suits plantain.
   - Step there, and sail at once in that summer and each later one. Plantain takes root at E10, and its 5 plants cost 10 points.
   - In the random games, 750 of 11,141 steps onto bare ground went by an outdated soil digit. At 81 of those, the entry ruled out everything in the boots' warning, though one of those species could grow there.
2. **A dead plant beside you still shows as a plant,** so the spot looks taken when a seed could root there. On island 4, land in the north, go one east to the sea rocket at O3, and sail. Land there again in 1966. O3 shows `r`, but it's bare, with soil 4. This met 136 of the same 11,141 steps. Refreshing only the entries for bare ground would leave it as it is.
3. **An old entry hides a new plant, even a new species.** On island 42, land in the east, go one west to the sea rocket at W10, and sail. Land and sail at once until you land in 1969. W10, beside you, shows `r` and no `?`, but it now has sandwort, which is a first for the island when you step there.
4. **A game isn't saved.** Ctrl-C or closing the terminal loses every summer so far, without a question.

One slip of wording: the score sheet says "1 wild records", as at the end of the game in 1.

## 2027-01-08, a second review of the same code
No bug found. The four points above still stand.

### What I tried
- 60 whole games of the built program, about 37,000 keys, by a player that reads only the screen, never cleans, and pulls up to 106 plants. On the last screen, the score sheet, the count of plants, each colony's story and marks, and "Had you never come" all agreed with each other and with the keys pressed, for up to 47 colonies. At random moments, Ctrl-L redrew just what was already there.
- The main path of each of the seven cases of the ticket on examining and pulling, in the built program, without the resize.
- Keys as other terminals send them: application-mode arrows, keypad Enter, an arrow that arrives in two parts, a terminal's replies, mouse reports and bad UTF-8. None caused a step or an answer that wasn't meant.
- Starting with six settings of TERM, with input or output redirected, with no terminal, and with odd arguments. SIGTERM, SIGINT, SIGQUIT and SIGHUP each put the terminal back. A burst of 20,000 keys took under 3 seconds of CPU and about 3 MB, and an idle game takes no CPU.
- README.md's typical scores. Never cleaning averages 52 on 1,000 islands, and always cleaning 105 on 200.

### For the owner to decide
None of these breaks SPEC.md, README.md or NOTES.md. The worst is first.

1. **You can lose many points for plants that would have grown there anyway.** A seed off your boots sprouts before a wild neighbor's can, and blame goes by descent, as NOTES.md says.
   - On island 121, land in the west, go four east and sail, in all eight summers. One moss seed, carried from F10 to G10, costs 32 points for its 16 plants. But "Had you never come" has moss on all 16 spots, and says "different, at 0 spots". Nothing on the screen explains how both can be true.
   - Of 4,800 games that repeat a straight walk of 1 to 4 steps, 70 lost points for plants with no spot different.
2. **The count of plants under "Had you never come" is that of the real island.** On island 3, land in the west, go two east and sail, in 1965 and 1966, and then land and sail at once in each summer. That page's map has 96 plants, and none of them came by boots. Under it is "106 plants live here: 27 by waves, 47 by wind, 18 by birds, 14 by boots."
3. **That page's key leaves out its commonest mark.** In the same game, 12 of the 18 changed spots show `-!`, which means that nothing would have grown there. The key has only `M!`, which means "yours" on the page before and "a wild moss would be here" on this one.
4. **The last screen's notebook is only a map.** `n` and `?` do nothing there, so an entry's year, salt and "wild" can't be read once the game is over, just when you could compare them with the truth.
5. **A refused cleaning sends you to the boat while you can still walk.** On island 3, land in the west, step east and west by turns for 70 steps, and press `c`. It says "There isn't time for that. Press Enter for the boat.", though the 40 minutes left are enough for two more steps.
