# Notes

## Open questions
- The brief says that each *image* connects with the previous one, and also that a *verse* shares a theme with the last. Here the rule binds whole verses, of one to three images. An image that connects with the image just before it earns points, but doesn't have to.
- May a poet answer their own verse? Here they may. It only happens when nobody else has recited since they did, on an earlier cup.
- Is a card that's let go from a full hand "used"? Here it isn't: it goes under the deck, and only a card that's recited is gone for good.

## Rules that must always hold
1. Every verse in the poem shares a theme with the verse before it, and none with the verse before that.
2. Each card is used once. No card is ever in two places, and none goes missing.
3. A link's points come from the themes printed on the cards and nothing else, and the reason that's shown adds up to them.
4. The poet who has spent the least time always drafts next.
5. Reaching farther upstream always costs more time, and nobody drafts or recites after their cup has gone by.
6. Rivals play by my rules, can't see the deck, and consider what their pick leaves me.
7. Saving a poem writes the chain that we made, and never replaces a file.
