# Notes

## Open questions
- Should a carriage return with a line feed straight after it be one Enter, or two? For now it's two, since each is one Enter, and the pair can't be told from the main Enter and the keypad's typed fast. So on a terminal that's set to send both, the Enter that leaves a page also recites any verse that's arranged.

## Rules that must always hold
1. Every verse in the poem shares a theme with the verse before it, and none with the verse before that.
2. Each card is used once. No card is ever in two places, and none goes missing.
3. A link's points come from the themes printed on the cards, its measure and its cup's topic, and nothing else. Every reason is shown whole, and adds up to the points that the poet gets.
4. The poet who has spent the least time always drafts next.
5. Reaching farther upstream always costs more time, and nobody drafts or recites after their cup has gone by.
6. Rivals play by my rules, can't see the deck, and consider what their pick leaves me.
7. Saving a poem writes the chain that we made, and never replaces or removes a file. When I press s and it says "Saved as", something has that name.
8. At 80 by 24, no word of the verse that I'm arranging is cut off, and nor are its points and reason, or why it can't be recited.
9. No rival drinks a cup while their hand makes a verse. I may.
10. The game ends just when everyone has answered five cups, or no verse from the unrecited cards could follow the last one.
11. A verse is scored by the topic of the cup that it answered, and its points never change afterwards.
12. A topic or the measure never decides whether a verse may be recited.
13. With a season given, every deal opens with that season's verse, and cups 1, 3 and 5 follow on from it.
14. The same number and season always give the same deal.
15. Without a season, each number gives exactly the deal that it always has.
16. No single key discards an unsaved poem once a move has been made.
17. The number and season in a saved poem's heading give that poem's deal.

## Other rules
- The deck has 85 cards: one for each pair of 14 themes, except for pairs of seasons.
- The host opens with one of four verses, which scores for nobody. Each poet starts with three cards, and you go first.
- If `--season` changes a deal's opening, the first card of the deal's own opening lies where the new one's first card would have, and likewise the second and the third.
- The garden leaves the season out of a deal's name just while there'd be no space between it and the reason on its row. A saved poem's file name never has the season.
- The topics of cups 2 and 4 depend only on the deal's number, and don't change the cards that it gives.
- For the measure, the host's verse has three cards, and a drunk cup or a new cup changes nothing.
- Once you've answered a cup, a verse that you arrange can only answer the next one, so its reason and Tab go by the next cup's topic. After your fifth answer they count no topic. Cards are still marked by the present cup's.
- The poem's page and the saved poem mark each cup's first verse with the cup's number and topic. A cup for which nobody recited has no mark.
- The linking rule binds whole verses. An image that connects with the image just before it earns points, but doesn't have to.
- A poet may answer their own verse.
- A card that's let go from a full hand isn't used. It goes under the deck, and only a card that's recited is gone for good.
- A hand holds five cards, lies face up, and is kept from one cup to the next.
- Time is counted afresh for each cup, since everyone waits for it to pass. Breaths that aren't spent are lost.
- A tie in time goes to the poet who has waited longest. So whoever answers a cup first goes first for the next.
- You can't reach for a card that costs more breaths than you have. If you spend your last breath, you have to recite or drink in that turn, and you can't drink any sooner.
- When the chain is dead, the points stand, and the poem is finished. Nobody drinks for a cup that they haven't answered, and no other cup floats. The poem's page and the garden say that no card is left that can link, unless that verse was the game's last answer anyway.
- Poets with the same points share the prize.
- After the end, the garden says who won, and invites no move. Its cards have no keys or prices, a verse that you were arranging is put away, and it says nothing of the measure or a barred topic.
- Time passes only by moves, so you can think for as long as you like. Rivals wait while you're on another page.
- While the window is too small, rivals wait, and you can only quit.
- Once you've answered a cup, rivals judge what they leave you by the next cup's topic. One who waits still judges it by the present chain.
- Rivals value the cards that they keep, even on the last cup. Other things being equal, they keep a card with the next cup's topic.
- Komachi waits most, and Narihira least.
- A rival is shown as "eyeing you" when it has given up a pick that it rates over a point better than the one it made, in order to leave you less. That includes reciting without taking a card.
- If a poem's name is taken, it's saved as poem-42-2.txt, and so on. A game in progress isn't saved.
- A save that fails says "Not saved" and why. The poem's earlier name is forgotten, so the next s takes the first free one.
- Esc counts however soon another key follows it, so Alt and a key count as Esc and then that key. Ctrl-H is Backspace, and a line feed, or Ctrl-J, is Enter. Text that the terminal marks as pasted is ignored.
- q, n and Ctrl-C each confirm only their own warning, and rivals wait while it's shown. Another key withdraws it, but pasted text doesn't, and nor does a combination that the game doesn't use, such as Ctrl-L.
- Quitting by Ctrl-C exits with 130. A signal or a closed terminal ends the game without asking.
- n deals the next number.
