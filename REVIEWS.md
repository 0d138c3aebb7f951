# Reviews

## 2027-01-08, at 1d01025
No bug found.

### For the owner to decide
1. **`--season` can change the stream and the hands.** `--seed 39` deals you Fireflies, and `--seed 39 --season summer` deals you Hazy moon in its place. The ticket asks for the same hands, but the host's summer verse needs Fireflies, and each card is used once. In deals 1 to 60, the first stream or a hand differed for 91 of the 180 changes of season. This is the open question in NOTES.md. Is that close enough for trying a deal that you know against another opening?
2. **A poem can't be saved a second time.** Finish deal 41, press s, delete poem-41.txt, and press s again. The screen still offers "s save the poem" and says "Saved as poem-41.txt", but nothing is written, and q then quits without asking. Saving once is deliberate, though neither README.md nor NOTES.md says so. Should s write the poem again if its file has gone?
3. **Ctrl-C or a closed terminal discards an unsaved poem without asking,** even a finished one. NOTES.md gives the rule for Ctrl-C. But the mouse is left free so that a verse can be selected and copied, and some players will press Ctrl-C to copy it. Should it ask, as q does?
4. **A deal's number no longer names one game.** `--seed 41 --season summer` is shown and saved as "deal 41", but a friend who tries `--seed 41` gets another opening and other topics. The ticket keeps the screens and the saved poem as they were. Should they name a chosen season?

### What was tried
All of it was on the built program, in a terminal.
- **Play.** 472 whole games with random legal moves, in each season and with none, were compared at every move with a separate model of README.md's rules. That covered turns, breaths, the marks on cards, Tab, every reason, the scores, rivals' drinks, the winner (11 ties), the poem's page and the saved text. Among about 900 more games, three ended on a dead chain, and each said why, saved and dealt again. One game ran by the real clock.
- **Options.** Deals 1 to 60 in every season, against the same deals without one. n keeps the season, even from deal 4294967295 to 0. Names that are empty, missing, repeated, padded or not UTF-8, and seeds out of range.
- **Saving.** A name that's taken by a file, a folder, a pipe, or a link that dangles, loops or leaves the folder. A working folder that's renamed, removed, oddly named or reached by a link. A write that's cut short, and six games saving the same deal at once. No file was replaced or left half written, and each failure was reported.
- **The terminal.** 90,000 random keys, Esc just before other keys, pasted text, function keys, sizes from 0 by 0 to 500 by 200, Ctrl-Z and fg, four signals and a hang-up.

## 2027-01-08, second review, at 27ec2f8
One small bug found. The four questions above are still open.

### Bug
1. **In tmux, the keypad's Enter does nothing.**
   - **Input.** In tmux 3.3a with its default settings, run `tmp/main --seed 41 --season summer`. Press the Enter on the numeric keypad, or use `tmux send-keys KPEnter`. Then press the main Enter, 1, d, and the keypad's Enter.
   - **Right answer.** The first press leaves the rules, and the last recites Maple river for 11. README.md and the screen both say that Enter recites, and the keypad is a natural place to play 1 to 5 from. Its digits work there, and its Enter ends a shell's `read` in the same tmux.
   - **What it did.** Both presses were ignored, with no notice. The rules stayed up, and the verse stayed unrecited until the main Enter was pressed. Nothing is lost. Without tmux, Enter works when it's sent as a carriage return or as `Esc O M`, and is ignored when it's sent as a line feed.

### For the owner to decide
1. **A chain can stall without being dead, and then everyone drinks.** The game only ends early if no card could link, even one deep in the deck. In 2,000 games where I played Tab's verses, 4 ended on a dead chain, but 42 others had a whole cup for which nobody recited. In deal 646, only Summer can link after cup 3, and all four poets draft through cups 4 and 5 and drink both. That follows README.md. Should the stream be refreshed, or the game end, after a cup that everyone drinks? These keys repeat it from the rules page, typed without a pause, with E for Enter, T for Tab and _ for Space:

       E1____1___4eTE___TE_________1____1___3____TE___3_______1____1____1cx___1d____1b____3c_________1ex___

### What was tried
All but the syllables were on the built program, in a terminal.
- **The rivals' judgment,** which README.md calls only tested. In 2,104 whole games, all 108,238 rival turns were compared with a second model in exact fractions, which takes its weights and method from src/rival.stet. Each pick and ending was one that the model rates best. "eyeing you" was shown just when NOTES.md says, 4,806 times, and never for a gap of exactly one point. No rival drank on a turn when a card in reach made a verse, or gave up points on the game's last move.
- **The ticket's seven cases** give what it says.
- **The real clock.** Rivals wait on the poem, the rules, their hands and q's warning, and then take their whole pause. Typing doesn't hold them up, and they don't rush after the program has been stopped and continued.
- **Starting.** Input or output that's closed, redirected or piped, even into itself, is refused in one line, with the terminal's settings unchanged. Also no controlling terminal, TERM unset, dumb, linux and vt100, NO_COLOR, LANG=C, the help, and odd ways to write an option.
- **A poor connection.** A terminal that stops reading for 40 seconds, Ctrl-S, and keys whose bytes are cut short or come apart. If the bytes of Page Up come 80 ms apart, they count as Esc and a 5, which takes a card. I don't count that, since it can't be told from typing those keys.
- **A long sitting.** 300 games in one run stayed under 5 MB, and two idle minutes took 0.2 seconds of processor time.
- **The words.** I counted the syllables of all 170 lines by hand, and they're right.
