// The state of the interface, and what the player can do to it. It knows nothing about the screen.
import ./arrange { is_drawn_from }
import ./cards { Card, Season }
import ./chain { Seat }
import ./deal_name { DealName }
import ./game { Game, Refusal, breaths_per_cup, hand_limit }
import ./link { Fault, is_allowed, max_images }
import ./poem_file
import ./rival
import ./score { Reason, points_by_the_rules }

part app/discard

// A verse takes up to six rows, with its reason and the row above it.
pub const verses_per_page = 3

// The rules go on to a second page, which has the points.
pub type Page = garden | poem | rivals | rules | points

// What a poet did on their latest turn.
pub data Deed { took: Card? = none, outcome: Outcome = :waited, is_aimed_at_you: Bool = false }
pub type Outcome = waited | recited(points: Int) | drank

// Why the latest key didn't do what it stands for.
pub type Notice =
  | remark(Text)
  | faulty_verse(Fault)  // The player tried to recite the verse that they've arranged.
  | warning(Discard)

pub type App {
  pub readonly deal_name: DealName,
  // The season that the player wants every deal to open in. It's kept for the next game even when
  // this deal's name has no need of it.
  pub readonly chosen_season: Season? = none,
  pub readonly game: Game,
  pub readonly page: Page = :rules,
  // The verse at the top of the poem's page.
  pub readonly first_shown: Size = 0,
  // The cards of the player's hand that they've arranged so far.
  pub readonly verse: List<Card> = [],
  // The place in the stream that the player wants, while they choose a card to let go.
  pub readonly reaching_for: Size? = none,
  pub readonly deeds: [Deed; 4] = [Deed {}; 4],
  // Whether the latest move was a verse, which takes a moment to read.
  pub readonly has_new_verse: Bool = false,
  // How far each poet's cup is drawn from them. It drifts to where the game has it.
  pub readonly cup_steps: [Int; 4] = [breaths_per_cup; 4],
  pub readonly saved_as: Text? = none,
  pub readonly notice: Notice? = none,
}
  // A rival plays a whole turn at once, so only the player is ever partway through one.
  claim @game.drafter is none or @game.drafter == :you

  // A game in progress never counts as saved, even if the one before it was.
  claim @saved_as is none or @game.is_over()
  claim every method {
    @saved_as is none or @saved_as == old @saved_as or poem_file.save returned _
  }

  claim every method { @chosen_season == old @chosen_season }

  // The deal's name only changes along with the game that it gives.
  claim every method {
    @deal_name == old @deal_name or @game == Game.new(@deal_name.seed, @deal_name.season)
  }

pub fn App.new(seed: u32, chosen_season: Season? = none) -> App {
  claim result.chosen_season == chosen_season
  claim result.game == Game.new(result.deal_name.seed, result.deal_name.season)
  claim if chosen_season is some(season) { result.game.opens_in(season) }

  App {
    deal_name: DealName.new(seed, chosen_season),
    chosen_season,
    game: Game.new(seed, chosen_season),
  }
}

// Turns to a page, or back to the garden if that page is already open. A finished poem opens at its
// beginning, and an unfinished one at its end.
pub fn App.toggle(edit self, page: Page) {
  @page = if @page == page { :garden } else { page }
  @first_shown = if @game.is_over() { 0 } else { @last_scroll() }
}

pub fn App.scroll(edit self, verses: Int) {
  @first_shown = (@first_shown + verses).clamp(0, @last_scroll())
}

fn App.last_scroll(self) -> Size { max(@game.chain.verses.size - verses_per_page, 0) }

pub fn App.are_cups_adrift(self) -> Bool {
  Seat.all.any(seat => @cup_steps[Int(seat)] != @game.poet(seat).breaths_left())
}

// A cup drifts downstream a step at a time, and a new one appears upstream at once.
pub fn App.drift_cups(edit self) {
  for seat in Seat.all {
    @cup_steps[Int(seat)] = max(@cup_steps[Int(seat)] - 1, @game.poet(seat).breaths_left())
  }
}

pub fn App.remark(edit self, text: Str) { @notice = :remark(text) }

pub fn App.clear_notice(edit self) { @notice = none }

pub fn App.notice_text(self) -> Text {
  match @notice {
    none => ""
    some(:remark(text)) => text
    some(:faulty_verse(fault)) => "{fault}"
    some(:warning(discard)) => discard.warning()
  }
}

// The next game has the next number. The numbers go round, so the largest is followed by 0.
pub fn App.start_next_game(edit self) {
  claim @game == Game.new(@deal_name.seed, @deal_name.season)
  claim if @chosen_season is some(chosen) { @game.opens_in(chosen) }

  self = App { ..App.new(@deal_name.seed +% 1, @chosen_season), page: :garden }
}

pub fn App.save(edit self) {
  claim before poem_file.save(poem, deal_name, saved_as) {
    (old @game).is_over()
      and poem == old @game.chain
      and deal_name == old @deal_name
      and saved_as == old @saved_as
  }

  // An earlier save doesn't count, since its file may have gone.
  claim @saved_as is none or (last poem_file.save returned name and @saved_as == name)

  if not @game.is_over() {
    @remark("The poem can be saved once the last cup has passed.")
    return
  }

  if @page is not :poem { @toggle(:poem) }
  @saved_as = poem_file.save(@game.chain, @deal_name, @saved_as) catch e {
    @saved_as = none
    @remark("Not saved: {e}")
    return
  }
}

table explain(refusal: Refusal) -> Str {
  :not_your_turn       => "It's another poet's turn."
  :no_such_card        => "There's no card there."
  :out_of_reach        => "The cup would pass you before you reached that card."
  :hand_full           => "Your hand is full."
  :hand_not_full       => "There's still room in your hand."
  :must_draft          => "Take a card or recite first."
  :cup_has_arrived     => "The cup has arrived. Recite, or press x to drink it."
  :cup_has_not_arrived => "The cup hasn't reached you yet."
}

pub fn App.reach(edit self, place: Size) {
  @reaching_for = none
  if @game.draft_refusal(:you, place) is some(refusal) {
    if refusal is :not_your_turn and @game.turn() == :you {
      @remark("You've taken your card for this turn.")
    } else {
      @refuse(refusal)
    }
  } else if @game.poet(:you).hand.size == hand_limit {
    @reaching_for = place
  } else {
    @draft(place, none)
  }
}

fn App.draft(edit self, place: Size, released: Card?) {
  took = @game.stream[place]
  @game.draft(:you, place, released) catch e { return @refuse(e) }
  @verse.retain(card => card != released)
  @record(:you, Deed { took })
}

// Lets a card go if the player is making room, and otherwise moves it into or out of the verse.
pub fn App.choose_card(edit self, slot: Size) {
  card = @game.poet(:you).hand.get(slot) else return @refuse(:no_such_card)
  if @reaching_for.take() is some(place) { return @draft(place, card) }
  if @verse.has(card) {
    @verse.retain(each => each != card)
  } else if @verse.size == max_images {
    @remark("{Fault.too_long}")
  } else {
    @verse.push(card)
  }
}

// Takes back the reach that's waiting for a card to let go, or else the verse's final image.
pub fn App.take_back(edit self) {
  if @reaching_for.take() is none { _ = @verse.pop() }
}

// What a verse would score for the player's next answer, which may be to the next cup.
spec fn App.points_for(self, verse: [Card]) -> Int {
  points_by_the_rules(verse, @game.chain.last().cards, @game.topics.get(@game.answers_of(:you)))
}

// Returns why the verse that's being arranged would score what it would.
pub fn App.reason(self) -> Reason {
  claim result.points() == @points_for(@verse)

  score.reason_for(@verse, @game.chain.last().cards, @game.topic_for(:you))
}

pub fn App.best_verse(self) -> arrange.Arrangement? {
  poem = @game.chain
  arrange.best(@game.poet(:you).hand, poem.last().cards, poem.before_last(), @game.topic_for(:you))
}

spec fn App.could_recite(self, verse: [Card]) -> Bool {
  is_drawn_from(verse, @game.poet(:you).hand)
    and is_allowed(verse, @game.chain.last().cards, @game.chain.before_last())
}

pub fn App.suggest(edit self) {
  claim every other: List<Card> {
    if @could_recite(other) {
      @could_recite(@verse) and @points_for(@verse) >= @points_for(other)
    }
  }

  claim @game == old @game

  if @best_verse() is some(best) {
    @verse = best.cards
  } else {
    @remark("Nothing in your hand makes a verse just now.")
  }
}

pub fn App.recite(edit self) {
  took = @just_took()
  @game.recite(:you, @verse) catch e {
    match e {
      Refusal(refusal) => @refuse(refusal)
      Fault(:empty) => @remark("{Fault.empty}")
      Fault(fault) => @notice = :faulty_verse(fault)
    }

    return
  }

  @record(:you, Deed { took, outcome: @last_recital() })
  @verse.clear()
}

pub fn App.wait(edit self) {
  @game.wait(:you) catch e { @refuse(e) }
}

pub fn App.drink(edit self) {
  claim before Game.drink(_, seat) { seat == :you }

  took = @just_took()
  @game.drink(:you) catch e { return @refuse(e) }
  @record(:you, Deed { took, outcome: :drank })
  @verse.clear()
}

pub fn App.rival_to_move(self) -> Seat? {
  if @game.turn() == :you { none } else { @game.turn() }
}

pub fn App.move_rival(edit self) {
  seat = @rival_to_move() else return
  plan = rival.take_turn(edit @game, seat)
  outcome: Outcome = match plan.ending {
    :recite(_) => @last_recital()
    :wait => :waited
    :drink => :drank
  }

  @record(seat, Deed { took: plan.pick?.card, outcome, is_aimed_at_you: plan.is_aimed_at_you })
}

fn App.record(edit self, seat: Seat, deed: Deed) {
  @deeds[Int(seat)] = deed
  @has_new_verse = deed.outcome is :recited(_)
  @clear_notice()
  if @game.is_over() {
    @verse.clear()
    @toggle(:poem)
  }
}

fn App.refuse(edit self, refusal: Refusal) { @remark(explain(refusal)) }

fn App.just_took(self) -> Card? {
  if @game.drafter == :you { @deeds[Int(Seat.you)].took } else { none }
}

fn App.last_recital(self) -> Outcome {
  :recited(@game.chain.reason_at(@game.chain.verses.size - 1).points())
}
