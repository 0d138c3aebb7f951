# Before the Cup Arrives

A card drafting game of linked verse, for a terminal of at least 80 by 24. You sit by a garden stream in old Kyoto with three computer poets. Draft images from the water, and before the cup reaches you, recite a verse that links to the last one and leaves the one before that behind.

    stet build
    tmp/main              # a fresh deal
    tmp/main --seed 42    # the same deal each time

## How to play
Five cups float down, one after another, and each is six breaths away. Whoever has spent the fewest breaths goes next. On your turn, take a card from the stream, and then recite or wait. The nearest card costs one breath and the farthest five. You can also recite without taking a card. If the cup arrives and you have no verse, you drink it and score nothing.

A verse is one to three cards from your hand, in order, of one season at most. It has to share a theme with the last verse, share none with the verse before that, and bring a fresh theme for the next poet. Three cards are read as lines of 5, 7 and 5 syllables, and two as 7 and 7. The most points wins.

| Points | For |
|-|-|
| 3, link | each theme shared with the last verse |
| 2, flow | each card that shares a theme with the card before it. Your first card follows the last verse's final one |
| 1, fresh | each theme that the last verse doesn't have |

| Key | What it does |
|-|-|
| 1 to 5 | Take that card from the stream |
| a to e | Put that card into your verse, or take it out. If you're drafting with a full hand, let it go |
| Tab, Backspace | Arrange your best verse, or take back its last card |
| Enter | Recite |
| Space | Wait for another turn, or hurry a rival |
| x | Drink the cup |
| p, r, ? | Show the poem with the reason for each link, the rivals' hands, or the rules |
| s | Save the finished poem in the working folder, as poem-42.txt for deal 42 |
| n, q | Deal again after the end, or quit |

## What's proved
- Every verse after the host's shares a theme with the verse before it, and none with the verse before that. It has one to three cards, one season at most and a fresh theme. The chain accepts every verse that meets those rules.
- Each card is always in exactly one place: the deck, the stream, a hand or the poem. So none is recited twice. A verse's cards come from its poet's hand.
- A link's points follow the table above, and its reason has exactly the linking and fresh themes. A poet's score is the sum of their links, and the leaders are those with the most.
- Of the poets who haven't answered the cup, only one who has spent the least time can draft. That poet, on their turn, can take any card within reach that they have room for.
- A card costs one breath more for each place upstream, and nobody spends more than six on a cup. Nobody drafts or recites for a cup that they've answered. A move that's refused leaves the game as it was.
- The program's only way to touch a file is a call that creates a new one, and never replaces one.

## What's only tested
- The rivals: that they take what would help you, and that Tab and the rivals find the best verse. They make the same moves as you, through the same checks, and decide from a record that has only the face-up cards.
- Who wins a tie in time, that a new cup starts everyone level, and that a game ends after five answers from each poet.
- The themes that a reason names for flow, and the reason's wording.
- The screens, the keys and the text of the saved poem.

The syllables were counted by hand.
