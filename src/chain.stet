// The poem so far, and who wrote each verse.
import ./arrange
import ./cards { Card, Theme }
import ./link { Fault, is_allowed }
import ./score { Reason, names_the_themes, points_by_the_rules }

pub table Seat | title: Str {
  you          | "You"
  komachi      | "Komachi"
  narihira     | "Narihira"
  shonagon     | "Shonagon"
}

// Cups are counted from 1.
pub data Cup { number: Size, topic: Theme }

pub fn Cup.title(self) -> Text { "Cup {@number}: {@topic.title()}" }

// The host's opening verse has no author, and answers no cup.
pub data Verse { author: Seat?, cards: List<Card>, cup: Cup? }

pub fn Verse.signature(self) -> Str {
  if @author is some(seat) { seat.title } else { "The host" }
}

pub type Chain { pub readonly verses: List<Verse> } where verses.size >= 1
  claim every at in 1..@verses.size {
    is_allowed(
      @verses[at].cards,
      @verses[at - 1].cards,
      if at > 1 { @verses[at - 2].cards } else { [] },
    )
  }

pub fn Chain.new(take opening: List<Card>) -> Chain {
  Chain { verses: [Verse { author: none, cards: opening, cup: none }] }
}

// The verse that the next one has to link to.
pub fn Chain.last(self) -> read Verse {
  claim result == @verses.last()

  @verses[@verses.size - 1]
}

// The cards that the next verse has to leave behind.
pub fn Chain.before_last(self) -> [Card] {
  claim if @verses.get(@verses.size - 2) is some(verse) {
    result == verse.cards
  } else {
    result.is_empty()
  }

  if @verses.size > 1 { @verses[@verses.size - 2].cards } else { [] }
}

pub fn Chain.fault(self, cards: [Card]) -> Fault? {
  link.fault(cards, @last().cards, @before_last())
}

pub fn Chain.add(edit self, author: Seat, cards: [Card], cup: Cup) {
  claim succeeds == is_allowed(cards, (old self).last().cards, (old self).before_last())
  claim @verses == if succeeds { old @verses + [Verse { author, cards, cup }] } else { old @verses }

  if @fault(cards) is some(fault) { fail fault }
  @verses.push(Verse { author, cards, cup })
}

// Returns the cup whose first verse this is, if there is one.
pub fn Chain.cup_beginning_at(self, at: Size) -> Cup? {
  require at < @verses.size

  if at > 0 and @verses[at].cup != @verses[at - 1].cup { @verses[at].cup } else { none }
}

pub fn Chain.unrecited(self) -> List<Card> {
  claim every card: Card {
    result.has(card) == every verse in @verses { not verse.cards.has(card) }
  }

  prove every card: Card { Card.all.has(card) }
  Card.all.filter(card => not @verses.any(verse => verse.cards.has(card)))
}

// No verse could follow the last one, whoever held the cards that are left.
pub fn Chain.is_dead(self) -> Bool {
  not arrange.has_a_verse(@unrecited(), @last().cards, @before_last())
}

// Returns why a verse scored what it did. The opening verse isn't scored.
pub fn Chain.reason_at(self, at: Size) -> Reason {
  require 1 <= at < @verses.size
  claim result.points()
    == points_by_the_rules(@verses[at].cards, @verses[at - 1].cards, @verses[at].cup?.topic)
  claim names_the_themes(result, @verses[at].cards, @verses[at - 1].cards, @verses[at].cup?.topic)

  score.reason_for(@verses[at].cards, @verses[at - 1].cards, @verses[at].cup?.topic)
}

spec fn points_at(verses: [Verse], at: Int, seat: Seat) -> Int {
  if 1 <= at < verses.size and verses[at].author == seat {
    points_by_the_rules(verses[at].cards, verses[at - 1].cards, verses[at].cup?.topic)
  } else {
    0
  }
}

spec fn total_of(verses: [Verse], seat: Seat) -> Int {
  range_list(1, verses.size).sum(at => points_at(verses, at, seat))
}

// A new verse earns its poet what its own cup gives, and changes no earlier verse's points.
pub proof fn points_never_change(poem: Chain, verse: Verse, seat: Seat) {
  claim every at in 0..poem.verses.size {
    points_at(poem.verses + [verse], at, seat) == points_at(poem.verses, at, seat)
  }

  claim total_of(poem.verses + [verse], seat)
    == total_of(poem.verses, seat)
      + if verse.author == seat {
        points_by_the_rules(verse.cards, poem.last().cards, verse.cup?.topic)
      } else {
        0
      }
}

pub fn Chain.points_of(self, seat: Seat) -> Int {
  claim result == total_of(@verses, seat)

  var points = 0
  for at in 1..@verses.size {
    if @verses[at].author == seat { points += @reason_at(at).points() }
  }

  points
}

// Poets with the same points share the prize.
pub fn Chain.leaders(self) -> List<Seat> {
  claim every seat in Seat.all {
    result.has(seat)
      == every other in Seat.all { total_of(@verses, other) <= total_of(@verses, seat) }
  }

  Seat.all.filter(seat => Seat.all.all(other => @points_of(other) <= @points_of(seat)))
}
