# Reviews

## 2027-01-08, at 1d01025
No bug found.

### For the owner to decide
1. **`--season` can change the stream and the hands.** `--seed 39` deals you Fireflies, and `--seed 39 --season summer` deals you Hazy moon in its place. The ticket asks for the same hands, but the host's summer verse needs Fireflies, and each card is used once. In deals 1 to 60, the first stream or a hand differed for 91 of the 180 changes of season. This is the open question in NOTES.md. Is that close enough for trying a deal that you know against another opening?
2. **A poem can't be saved a second time.** Finish deal 41, press s, delete poem-41.txt, and press s again. The screen still offers "s save the poem" and says "Saved as poem-41.txt", but nothing is written, and q then quits without asking. Saving once is deliberate, though neither README.md nor NOTES.md says so. Should s write the poem again if its file has gone?
3. **Ctrl-C or a closed terminal discards an unsaved poem without asking,** even a finished one. NOTES.md gives the rule for Ctrl-C. But the mouse is left free so that a verse can be selected and copied, and some players will press Ctrl-C to copy it. Should it ask, as q does?
4. **A deal's number no longer names one game.** `--seed 41 --season summer` is shown and saved as "deal 41", but a friend who tries `--seed 41` gets another opening and other topics. The ticket keeps the screens and the saved poem as they were. Should they name a chosen season?

### What was tried
All of it was on the built program, in a terminal.
- **Play.** 472 whole games with random legal moves, in each season and with none, were compared at every move with a separate model of README.md's rules. That covered turns, breaths, the marks on cards, Tab, every reason, the scores, rivals' drinks, the winner (11 ties), the poem's page and the saved text. Among about 900 more games, three ended on a dead chain, and each said why, saved and dealt again. One game ran by the real clock.
- **Options.** Deals 1 to 60 in every season, against the same deals without one. n keeps the season, even from deal 4294967295 to 0. Names that are empty, missing, repeated, padded or not UTF-8, and seeds out of range.
- **Saving.** A name that's taken by a file, a folder, a pipe, or a link that dangles, loops or leaves the folder. A working folder that's renamed, removed, oddly named or reached by a link. A write that's cut short, and six games saving the same deal at once. No file was replaced or left half written, and each failure was reported.
- **The terminal.** 90,000 random keys, Esc just before other keys, pasted text, function keys, sizes from 0 by 0 to 500 by 200, Ctrl-Z and fg, four signals and a hang-up.
