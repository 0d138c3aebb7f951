# Before the Cup Arrives

This is a card drafting game of linked verse, which you play in a terminal. You sit by a garden stream in old Kyoto with three computer poets, and write one poem together. You draft images from the water, and before the floating cup reaches you, you recite a verse that links to the last one and leaves the one before that behind. Good links score points, and you can save the finished poem.

## Your first verse
You need Stet, and a terminal of at least 80 by 24. Build the game in this folder, and start deal 1:

    stet build
    tmp/main --seed 1

1. The game opens on its rules. Press Enter to go to the garden. The host has begun the poem with a verse whose themes are Autumn, Birds and Wind.
2. Press 2 to take High pass from the stream. It costs two of your six breaths.
3. Press a and then d to arrange Inn rooster and High pass. The rooster has Birds, so it links. The garden shows your verse, and what it would score:

       a rooster wakes the whole inn / past this peak, another peak

       +12 = 3 link (Birds) + 3 measure + 4 flow (Birds Travel)
       + 2 fresh (Hills Travel)

4. Press Enter to recite it. You have 12 points, and it's Komachi's turn.

Play on, or press q twice to quit. Run `tmp/main` by itself for a fresh deal.

## How to play
Each card is an image with two themes. The host opens the poem, each poet starts with three cards, and you go first. A hand holds five cards, lies face up, and is kept from one cup to the next.

Five cups float down, one after another, and each is six breaths away. Whoever has spent the fewest breaths goes next. On your turn, take a card from the stream, and then recite or wait. The nearest card costs one breath and the farthest five. You can also recite without taking a card. If the cup arrives and you have no verse, you drink it and score nothing.

A verse is one to three cards from your hand, in order, of one season at most. It has to share a theme with the last verse, share none with the verse before that, and bring a fresh theme for the next poet. Three cards are read as lines of 5, 7 and 5 syllables, and two as 7 and 7.

After the fifth cup, the poet with the most points wins, and poets who tie share the prize. If no card is left that can link, even deep in the deck, the game ends early, and the points stand.

### Points
Each cup has a topic. Cups 1, 3 and 5 carry the three seasons after the host's, and cups 2 and 4 two other themes. The garden shows all five, and ★ marks the present one and the cards that have it. Nobody has to use the topic, and it's barred like any theme while it's in the verse before last. A verse is in measure if it has two cards after a verse of three, or three after a verse of one or two.

| Points | For |
|-|-|
| 3, link | each theme shared with the last verse |
| the link points again, measure | a verse that's in measure |
| 2, flow | each card that shares a theme with the card before it. Your first card follows the last verse's final one |
| 1, fresh | each theme that the last verse doesn't have |
| 5, topic | a verse that has the topic of the cup it answers, once |

### Keys
| Key | What it does |
|-|-|
| 1 to 5 | Take that card from the stream |
| a to e | Put that card into your verse, or take it out. If you're drafting with a full hand, let it go |
| Tab, Backspace | Arrange your best verse, or take back its last card |
| Enter | Recite |
| Space | Wait for another turn, hurry a rival, or turn the page of the rules |
| x | Drink the cup |
| p, r, ? | Show the poem with the reason for each link, the rivals' hands, or the rules |
| s | Save the finished poem in the working folder, as poem-42.txt for deal 42 |
| n | Start a game with the next deal, after the end |
| q, Ctrl-C | Quit. Like n, they ask first once a move has been made, unless the poem is saved |

A line feed, or Ctrl-J, is Enter too, so a carriage return and then a line feed are two Enters. On a terminal that's set to send both, the Enter that leaves a page also recites any verse that you've arranged.

### Saving a poem again
If you press s for a poem that's been saved, and nothing has its name any more, it's written again under that name. The game goes by the name alone, and only when you press s. So if something else has taken the name, nothing is written, and the poem still counts as saved. And if you delete the file and don't press s, you can quit or deal again without being asked. If saving fails, the poem is as if never saved.

### Choosing a deal
A deal is how a game starts: where each card lies, and the five topics. Each deal has a number, which every page shows.

    tmp/main --seed 42        # the same deal each time
    tmp/main --season winter  # the host opens in winter

`--season` takes spring, summer, autumn or winter, in any capitals, with or without `--seed`, and it holds when n deals again. The deal's number still gives the cards, and the topics of cups 2 and 4. But the host needs three cards for that season's verse, so wherever the number puts those, you'll find the three from the verse that it replaced. If your season has changed the opening, the screen and the saved poem name it, as in "deal 41 in summer".

## What's proved
`stet prove` proves the game's rules, for every deal and every way of playing it. The proofs don't cover how your options and keys reach the game, or how it's put on the screen and into the saved poem's text. Those are only tested.

To answer a cup is to recite a verse or to drink. The host's verse opens the poem, and scores for nobody.

- **Verses.** Every verse after the host's shares a theme with the verse before it, and none with the verse before that. It has one to three cards, one season at most and a fresh theme. On their turn, a poet can recite any such verse from their hand, and no other, whatever the topic or the measure.
- **Cards.** Each card is always in exactly one place: the deck, the stream, a hand or the poem. So none is recited twice. The stream always has five, which float down in order from the deck, and a card that's let go goes under the deck. Answering a cup moves only the cards that are recited.
- **Topics.** Cups 1, 3 and 5 carry the three seasons after the host's, in order, and cups 2 and 4 two different themes that aren't seasons. No move changes them.
- **The season.** If you choose a season, every deal opens with that season's verse, even when you deal again, and cups 1, 3 and 5 follow on from it. A deal's number gives the same topics for cups 2 and 4 in any season. The number and season that a deal is named by give that deal, and it's named by a season just when the number alone would give another. It's only tested that a season moves no cards but the six of the two openings.
- **Points.** A recited verse's points follow the table above, and its reason has exactly the linking, flowing and fresh themes, and the topic if the verse has it. A verse is scored by the topic of the cup that it answered, and no later move changes its points. A verse that you're arranging is scored for the cup that you'll answer next. A poet's score is the sum of their verses' points, and the winners are those with the most.
- **Turns.** Of the poets who haven't answered the cup, the one who has spent the least time drafts next. A tie goes to whoever drafted or answered longest ago. That poet can take any card within reach that they have room for. Nobody moves out of turn, or for a cup that they've answered, and a move that's refused leaves the game as it was.
- **Time.** A card costs one breath more for each place upstream, and nobody spends more than six on a cup. A poet who spends the last one has to recite or drink in that turn, and can't drink any sooner. Once all four have answered, the next cup floats, unless the game has ended, and everyone has six breaths again.
- **The end.** The game ends just when each poet has answered five cups, or no verse from the cards in the deck, the stream and the hands could follow the last one. If it ends early, nobody drinks the cups that are left. A game has at most 140 drafts and answers. Until it ends, the poet whose turn it is always has a move.
- **The best verse.** The search that Tab and the rivals use finds a verse if the cards make one, and no other verse from them scores more. Tab's verse is the best in your whole hand, for the cup that you'll answer next.
- **Rivals.** A rival always finishes its turn, by the same rules as you, and never crashes the game. It never drinks a cup while its hand makes a verse. Its choice doesn't depend on the order of the deck. It knows the topics of this cup and the next. While you have a cup left to answer, it also knows your hand, and the breaths and the topic of your next turn. That it uses these to weigh what its pick leaves you is only tested.
- **Saving.** A poem is only saved after the game has ended, and it's that game's poem. It only counts as saved once the file has been written, and a game in progress never does. Each time that you save it again, it stays saved only if it's written again under the same name, or that name is found to be taken.

The compiler checks that the program's only way to touch a file is a call that creates a new one, and never replaces one.

## What's only tested
`stet test --scripts` checks these on chosen cases and generated games.

- **Dealing.** Any card can be dealt to you, and any two of the ten other themes can be the topics of cups 2 and 4. The same number and season give the same deal, and a season moves no cards but those of the two openings. The first 3,000 numbers keep their deals from one version to the next.
- **Rivals.** They work out what each pick leaves you, take what would help you, keep cards for the next topic, and play to their tempers. They don't let a verse's card go and then drink, and they pause before they move. Over 200 deals, at least seven in ten of their verses are in measure, and they drink one cup in six at most.
- **Screens.** At every move, the garden, the poem and the rivals' hands agree with the game and fit 80 by 24. Even the longest verses and reasons are shown whole. A finished game says who won, and why if it ended early. The deal's name on each page gives the deal that you're playing, and the garden only shortens it to keep a reason whole.
- **Words.** Each reason, and each refusal of a move or a verse, is worded as it should be.
- **Keys.** Each key makes the move that it stands for, however fast it comes and however the terminal sends it. Nothing moves while the garden is out of sight. Once a move has been made, no single key discards an unsaved poem.
- **Saved poems.** The file has the right name, heading and text, even when the disk fails, several games save at once, or the folder changes between two presses of s.

The syllables were counted by hand. The only colors that are tested are those of a card's themes, your name, whose turn it is, a cup that's near and a verse's fault.
