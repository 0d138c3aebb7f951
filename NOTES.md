# Notes

## Rules that must always hold
1. Every verse in the poem shares a theme with the verse before it, and none with the verse before that. A topic or the measure never decides whether a verse may be recited.
2. Each card is used once. No card is ever in two places, and none goes missing.
3. A verse's points come from the themes printed on the cards, its measure and the topic of the cup that it answered, and nothing else. They never change afterwards. Every reason is shown whole, and adds up to the points that the poet gets. At 80 by 24, nothing is cut off from the verse that I'm arranging, its points and reason, or why it can't be recited.
4. The poet who has spent the least time always drafts next. Reaching farther upstream always costs more time, and nobody drafts or recites after their cup has gone by.
5. Rivals play by my rules, can't see the deck, and consider what their pick leaves me. No rival drinks a cup while their hand makes a verse, though I may.
6. The game ends just when everyone has answered five cups, or no verse from the unrecited cards could follow the last one.
7. Saving a poem writes the chain that we made, and never replaces or removes a file. When I press s and it says "Saved as", something has that name.
8. No single key discards an unsaved poem once a move has been made.
9. The same number and season always give the same deal, and a number keeps its deal from one version to the next. With a season given, every deal opens with that season's verse, and cups 1, 3 and 5 follow on from it. The number and season in a saved poem's heading give that poem's deal.

## Other rules
### Cards and verses
- The deck has 85 cards: one for each pair of 14 themes, except for pairs of seasons.
- The host has four openings, one for each season.
- If `--season` changes a deal's opening, the first card of the deal's own opening lies where the new one's first card would have, and likewise the second and the third.
- The linking rule binds whole verses. An image that connects with the image just before it earns points, but doesn't have to.
- A poet may answer their own verse.
- For the measure, the host's verse has three cards, and a drunk cup or a new cup changes nothing.
- Once you've answered a cup, cards are still marked by its topic, though the verse that you arrange goes by the next cup's. After your fifth answer that verse counts no topic.

### Rivals
- Time passes only by moves, so you can think for as long as you like. Rivals wait while you're on another page, while a warning is shown, and while the window is too small.
- Once you've answered a cup, rivals judge what they leave you by the next cup's topic. One who waits still judges it by the present chain.
- Rivals value the cards that they keep, even on the last cup. Other things being equal, they keep a card with the next cup's topic.
- Komachi waits most, and Narihira least.
- A rival is shown as "eyeing you" when it has given up a pick that it rates over a point better than the one it made, in order to leave you less. That includes reciting without taking a card.

### The end and the poem
- When the chain is dead, the poem's page and the garden say that no card is left that can link, unless that verse was the game's last answer anyway.
- After the end, the garden says who won, and invites no move. Its cards have no keys or prices, a verse that you were arranging is put away, and it says nothing of the measure or a barred topic.
- The poem's page and the saved poem mark each cup's first verse with the cup's number and topic. A cup for which nobody recited has no mark.
- The garden leaves the season out of a deal's name just while there'd be no space between it and the reason on its row.
- A saved poem's file name never has the season. If the name is taken, it's saved as poem-42-2.txt, and so on.
- A save that fails says "Not saved" and why. The poem's earlier name is forgotten, so the next s takes the first free one.

### Keys
- While the window is too small, you can only quit.
- Esc counts however soon another key follows it, so Alt and a key count as Esc and then that key. Ctrl-H is Backspace. Text that the terminal marks as pasted is ignored.
- q, n and Ctrl-C each confirm only their own warning. Another key withdraws it, but pasted text doesn't, and nor does a combination that the game doesn't use, such as Ctrl-L.
- Quitting by Ctrl-C exits with 130. A signal or a closed terminal ends the game without asking.
