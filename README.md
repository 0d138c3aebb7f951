# Before the Cup Arrives

A card drafting game of linked verse, for the terminal.
