// One game: the secrets behind the board, and the moves that change both.
part proofs/marks, proofs/replays

import ./board { Accusation, Board, Play, fewest_kept, is_belied }
import ./cards { Card, Pile }
import ./habits { Habit }
import ./meaning { allow_the_same, same_meaning }

pub const unmasked_draw = 3   // for the accused, after a right accusation
pub const accuser_reward = 3  // the cards that a right accuser sheds
pub const wrong_guess_draw = 2

pub type IllegalMove =
  | game_over
  | not_your_turn
  | not_in_hand
  | against_habit
  | already_accused
  | self_accusation

// A play, and the hand that it was chosen from.
data Choice { play: Play, hand: List<Card> }

// `record` goes back to when the player got this habit.
type Player { hand: List<Card>, habit: Habit, record: List<Choice> = [] }
  // Nobody has ever played against their habit.
  claim every choice in @record {
    @habit.allows(choice.play.pile, choice.hand, choice.play.card)
  }

  // The plays are in order. Each gives its hand's true size, and each hand comes from the last.
  claim every at, choice in @record {
    every earlier in 0..at { @record[earlier].play.turn < choice.play.turn }
  }
  claim every choice in @record { choice.play.hand_size == choice.hand.size }
  claim every at in 1..@record.size { @record[at - 1].leads_to(@record[at].hand) }
  claim if @record.last() is some(latest) { latest.leads_to(@hand) }

// A turn on which a habit's condition held. It didn't bind if no card in the hand obeyed it.
pub data Telltale { play: Play, was_bound: Bool }

pub type Verdict =
  | unmasked(habit: Habit, telltales: List<Telltale>)
  | disproved(alibis: List<Play>)  // The guess would have forbidden these plays.
  | fooled(decoys: List<Play>)     // The guess fits every play, and would have bound these.

fn Verdict.alibi_turns(self) -> List<Int> {
  if self is :disproved(alibis) { alibis.map(play => play.turn) } else { [] }
}

pub type Game {
  pub readonly board: Board,
  players: List<Player>,
  stock: List<Card>,
  spare_habits: List<Habit>,  // An unmasked player takes the first, and their old one goes last.
  buried: List<Card> = [],    // the pile, below the two cards that show
}
  // The board's counts are true.
  claim @board.stock_size == @stock.size and @board.hand_sizes.size == @players.size
  claim every seat, player in @players { @board.hand_sizes[seat] == player.hand.size }
  claim @board.to_move < @players.size
  claim not @spare_habits.is_empty()

  // The turns that a verdict is drawn from are the ones that `history` and `suspect` list.
  claim every seat, player in @players {
    player.record.map(choice => choice.play) == @board.evidence(seat)
  }

  // Turns are numbered in order, and no accusation is dated ahead.
  claim every at, play in @board.plays { play.turn == at + 1 }
  claim every made in @board.accusations { made.turn <= @board.turn() }

  // The alibis on the board are past turns that their guess really would have forbidden.
  claim every made in @board.accusations {
    every turn in made.alibis { turn < @board.turn() }
  }
  claim every player in @players { player.bears_out(@board.accusations) }

  // Only an accuser sheds, and they play before they can draw again.
  claim every seat, player in @players {
    player.has_shed_nothing() or (seat == @board.to_move and @board.has_accused_this_turn())
  }

// All that one player knows.
pub data View { board: Board, seat: Size, hand: List<Card>, habit: Habit }

// Deals from the front of `deck`, and gives the players the first habits in order.
pub fn Game.deal(
  player_count: Size,
  hand_size: Size,
  first_seat: Size,
  deck: [Card],
  habits: [Habit],
) -> Game {
  require first_seat < player_count < habits.size
  require player_count * hand_size + 2 < deck.size
  claim result.board.hand_sizes == List.filled(player_count, hand_size)
  claim result.board.to_move == first_seat and result.board.plays.is_empty()
  claim every card: Card { result.copies_of(card) == deck.count_of(card) }
  claim result.habits_in_order() == habits

  players = List.filled_by(player_count, seat => Player {
    hand: copy deck[seat * hand_size..(seat + 1) * hand_size],
    habit: habits[seat],
  })

  dealt = player_count * hand_size
  stock = copy deck[dealt + 2..]
  board = Board {
    pile: Pile { under: deck[dealt], top: deck[dealt + 1] },
    hand_sizes: players.map(player => player.hand.size),
    stock_size: stock.size,
    to_move: first_seat,
  }

  Game { board, players, stock, spare_habits: copy habits[player_count..] }
}

pub fn Game.view(self, seat: Size) -> View {
  View { board: @board, seat, hand: @players[seat].hand, habit: @players[seat].habit }
}

// The proofs of secrecy take a View to say what's a player's own.
pub proof fn a_view_has_its_own_seats_secrets(game: Game, seat: Size) {
  require seat < game.players.size
  claim game.view(seat).hand == game.players[seat].hand
  claim game.view(seat).habit == game.players[seat].habit
}

pub fn View.choices(self) -> List<Card> { @habit.choices(@board.pile, @hand) }

pub proof fn ends_when_a_hand_or_the_stock_is_empty(game: Game) {
  claim game.board.is_over()
    == (game.stock.is_empty() or any player in game.players { player.hand.is_empty() })
}

// Everyone's habit, but only once the game is over.
pub fn Game.reveal_habits(self) -> List<Habit>? {
  claim (result is not none) == @board.is_over()
  claim result is none or result == @players.map(player => player.habit)

  if @board.is_over() { @players.map(player => player.habit) } else { none }
}

// The players' habits, and then the spare ones.
pub spec fn Game.habits_in_order(self) -> [Habit] {
  @players.map(player => player.habit) + @spare_habits
}

// No two players have the same habit, and none has one that's yet to be dealt.
pub spec fn Game.has_distinct_habits(self) -> Bool { all_differ(@habits_in_order()) }

pub spec fn all_differ(habits: [Habit]) -> Bool {
  every i in 0..habits.size {
    every j in 0..i { habits[i] != habits[j] }
  }
}

pub spec fn Game.copies_of(self, card: Card) -> Int {
  @players.sum(player => player.hand.count_of(card))
    + @stock.count_of(card)
    + @buried.count_of(card)
    + [@board.pile.under, @board.pile.top].count_of(card)
}

fn Game.check_turn(self, seat: Size) {
  if @board.is_over() { fail IllegalMove.game_over }
  if seat != @board.to_move { fail IllegalMove.not_your_turn }
}

// Draws `count` cards, or as many as the stock has left.
fn Game.draw(edit self, seat: Size, count: Size) {
  require seat < @players.size
  proved require @players[seat].has_shed_nothing()

  drawn = @stock.split_off(max(@stock.size - count, 0))
  @players[seat].hand.append(drawn)
  @board.stock_size = @stock.size
  @board.hand_sizes[seat] = @players[seat].hand.size
}

pub fn Game.play(edit self, seat: Size, card: Card) -> Play {
  // A card is accepted just when it's its player's turn and their habit allows it.
  claim succeeds
    == old (not @board.is_over()
      and seat == @board.to_move
      and @players[seat].habit.allows(@board.pile, @players[seat].hand, card))
  claim if succeeds {
    @board.pile.top == card and @board.pile.under == old @board.pile.top
  }

  claim if fails { identical(self, old self) }
  claim every counted: Card { @copies_of(counted) == old @copies_of(counted) }
  claim if succeeds { @board.most_moves_left() < old @board.most_moves_left() }

  // The board records the play as it was made, and the turn passes to the next seat.
  claim if succeeds {
    result == old Play {
      turn: @board.plays.size + 1,
      seat,
      pile: @board.pile,
      card,
      hand_size: @board.hand_sizes[seat],
    }
      and @board.plays == old @board.plays + [result]
      and @board.accusations == old @board.accusations
      and @board.to_move == if seat == @players.size - 1 { 0 } else { seat + 1 }
  }

  // The play is evidence of its player's habit, and the next player may accuse.
  claim if succeeds {
    @board.evidence(seat) == old @board.evidence(seat) + [result]
  }

  claim if succeeds { not @board.has_accused_this_turn() }

  // A later verdict goes by the hand that the card was really chosen from.
  claim if succeeds {
    @players[seat].record
      == old @players[seat].record + [Choice { play: result, hand: old @players[seat].hand }]
  }

  // The card leaves the hand, and costs one draw unless it matches the top card's suit or rank.
  claim if succeeds {
    cost = if card.suit == result.pile.top.suit or card.rank == result.pile.top.rank {
      0
    } else {
      1
    }

    sizes = old @board.hand_sizes
    hand = old @players[seat].hand
    drawn = (old @stock).last_items(cost)
    @board.hand_sizes == sizes.with_item_at(seat, sizes[seat] - 1 + cost)
      and @board.stock_size == old @board.stock_size - cost
      and @stock + drawn == old @stock
      and hand.find(card) is some(at)
      and @players[seat].hand == hand.without(at) + drawn
  }

  // No habit changes, and no other hand.
  claim @habits_in_order() == old @habits_in_order()
  claim @players.size == old @players.size
    and every other, before in old @players { other == seat or @players[other] == before }

  @check_turn(seat)
  edit player = @players[seat]
  position = player.hand.find(card) else fail IllegalMove.not_in_hand
  if not player.habit.allows(@board.pile, player.hand, card) { fail IllegalMove.against_habit }

  play = Play { turn: @board.turn(), seat, pile: @board.pile, card, hand_size: player.hand.size }
  player.record.push(Choice { play, hand: player.hand })
  _ = player.hand.remove(position)
  @board.hand_sizes[seat] = player.hand.size
  @buried.push(@board.pile.under)
  @board.pile = Pile { under: @board.pile.top, top: card }
  @board.plays.push(play)
  @board.to_move = (seat + 1) % @players.size
  if not play.follows() { @draw(seat, 1) }
  play
}

fn Player.plays_where(self, test: fn(Choice) -> Bool) -> List<Play> {
  @record.filter(test).map(choice => choice.play)
}

spec fn Choice.defies(self, habit: Habit) -> Bool {
  not habit.allows(@play.pile, @hand, @play.card)
}

fn Player.alibis(self, guess: Habit) -> List<Play> {
  @plays_where(choice => not guess.allows(choice.play.pile, choice.hand, choice.play.card))
}

fn Player.judge(self, guess: Habit) -> Verdict {
  claim (result is :unmasked(_, _)) == allow_the_same(guess, @habit)

  // The replay never contradicts the verdict: a right guess has no alibi against it.
  claim if result is :unmasked(_, _) {
    every choice in @record {
      guess.allows(choice.play.pile, choice.hand, choice.play.card)
    }
  }

  // A right guess replays each turn on which the habit's condition held, and says if it bound.
  claim if result is :unmasked(habit, telltales) {
    triggered = @record.filter(choice => habit.is_triggered(choice.play.pile))
    habit == @habit and telltales.size == triggered.size and every at, choice in triggered {
      telltales[at].play == choice.play
        and telltales[at].was_bound == habit.binds(choice.play.pile, choice.hand)
    }
  }

  // A wrong one replays each turn that it would have forbidden.
  claim if result is :disproved(alibis) {
    not alibis.is_empty()
      and alibis == @record.filter(choice => choice.defies(guess)).map(choice => choice.play)
  }

  // Only if there are none does it replay the turns on which it would have bound.
  claim if result is :fooled(decoys) {
    bound = @record.filter(choice => guess.binds(choice.play.pile, choice.hand))
    decoys == bound.map(choice => choice.play)
      and every choice in @record { not choice.defies(guess) }
  }

  if same_meaning(guess, @habit) {
    triggered = @record.filter(choice => @habit.is_triggered(choice.play.pile))
    return :unmasked(@habit, triggered.map(choice => Telltale {
      play: choice.play,
      was_bound: @habit.binds(choice.play.pile, choice.hand),
    }))
  }

  alibis = @alibis(guess)
  if not alibis.is_empty() { return :disproved(alibis) }
  :fooled(@plays_where(choice => guess.binds(choice.play.pile, choice.hand)))
}

pub spec fn Game.verdict_on(self, accused: Size, guess: Habit) -> Verdict? {
  if accused < @players.size { @players[accused].judge(guess) } else { none }
}

// The player made each play with their present habit from the same hand in both games.
pub spec fn Game.has_same_record(self, other: Game, seat: Size) -> Bool {
  @players.get(seat)?.record == other.players.get(seat)?.record
}

// The plays of `seat` that `asker` can know to be against `guess`. Only their own go by the hands,
// or guesses would be a free way to search a rival's cards.
pub fn Game.plays_against(self, asker: Size, seat: Size, guess: Habit) -> List<Play> {
  require seat < @players.size

  // The guess really would have forbidden each of them, from the hand that it was chosen from.
  claim every play in result {
    any choice in @players[seat].record { choice.play == play and choice.defies(guess) }
  }

  // So nobody is talked out of the truth, however they word it.
  claim if allow_the_same(guess, @players[seat].habit) { result.is_empty() }

  // Each is listed, so the closing line of `suspect` never comes without a mark.
  claim every play in result { @board.plays_that_set_off(seat, guess).has(play) }

  // A player is told all of their own, and anybody else only what follows from the board.
  claim result
    == if asker == seat {
      @players[seat].record.filter(choice => choice.defies(guess)).map(choice => choice.play)
    } else {
      @board.plays_that_rule_out(seat, guess)
    }

  proof what_is_seen_is_true(self, seat, guess)
  if asker != seat { return @board.plays_that_rule_out(seat, guess) }
  @players[seat].alibis(guess)
}

// Moves the `count` cards that the player got last, or all that they have, to the bottom of the
// pile.
fn Game.bury(edit self, seat: Size, count: Size) {
  require seat < @players.size
  proved require seat == @board.to_move and @board.has_accused_this_turn()

  edit hand = @players[seat].hand
  @buried.append(hand.split_off(max(hand.size - count, 0)))
  @board.hand_sizes[seat] = hand.size
}

fn Player.replace_habit(edit self, edit spare_habits: List<Habit>) {
  require not spare_habits.is_empty()

  @record.clear()
  next = spare_habits.remove(0)
  spare_habits.push(replace(edit @habit, next))
}

// A player may accuse once on each of their turns, before they play.
pub fn Game.accuse(edit self, accuser: Size, accused: Size, guess: Habit) -> Verdict {
  require accused < @players.size
  claim succeeds
    == old (not @board.is_over()
      and accuser == @board.to_move
      and accused != accuser
      and not @board.has_accused_this_turn())
  claim if fails { identical(self, old self) }
  claim every counted: Card { @copies_of(counted) == old @copies_of(counted) }
  claim if succeeds { @board.most_moves_left() < old @board.most_moves_left() }

  // An accusation is right exactly when no pile and no hand could tell it from the habit.
  claim if succeeds {
    (result is :unmasked(_, _)) == allow_the_same(guess, old @players[accused].habit)
  }

  claim if succeeds { result == old @verdict_on(accused, guess) }

  // A wrong accusation costs the accused nothing.
  claim if succeeds and result is not :unmasked(_, _) { @players[accused] == old @players[accused] }

  // A wrong accuser draws 2 cards, or all that the stock has left.
  claim if succeeds and result is not :unmasked(_, _) {
    count = min(2, old @board.stock_size)
    sizes = old @board.hand_sizes
    drawn = (old @stock).last_items(count)
    @board.hand_sizes == sizes.with_item_at(accuser, sizes[accuser] + count)
      and @board.stock_size == old @board.stock_size - count
      and @stock + drawn == old @stock
      and @players[accuser].hand == old @players[accuser].hand + drawn
  }

  // If it's right, the accused draws 3, and the accuser sheds the 3 that they got last.
  claim if succeeds and result is :unmasked(_, _) {
    count = min(3, old @board.stock_size)
    sizes = old @board.hand_sizes
    kept = max(sizes[accuser] - 3, 0)
    drawn = (old @stock).last_items(count)
    @board.hand_sizes
        == sizes.with_item_at(accuser, kept).with_item_at(accused, sizes[accused] + count)
      and @board.stock_size == old @board.stock_size - count
      and @stock + drawn == old @stock
      and @players[accused].hand == old @players[accused].hand + drawn
      and @players[accuser].hand == old @players[accuser].hand[..kept]
  }

  // An unmasked player's new habit is nobody else's, and isn't the one that they just had.
  claim if old @has_distinct_habits() { @has_distinct_habits() }
  claim if succeeds and result is :unmasked(_, _) and old @has_distinct_habits() {
    @players[accused].habit != old @players[accused].habit
  }

  // No earlier turn is evidence of a new habit.
  claim if succeeds and result is :unmasked(_, _) { @board.evidence(accused).is_empty() }

  // The accuser keeps their habit, and nobody else is touched.
  claim @players.size == old @players.size and every other, before in old @players {
    if other != accused {
      @players[other].habit == before.habit and (other == accuser or @players[other] == before)
    }
  }

  // The board records the accusation, and it's still the accuser's turn, on the same pile.
  claim if succeeds {
    is_right = result is :unmasked(_, _)
    made = Accusation {
      turn: old @board.turn(),
      accuser,
      accused,
      guess,
      is_right,
      alibis: result.alibi_turns(),
    }

    @board.accusations == old @board.accusations + [made]
      and @board.plays == old @board.plays
      and @board.pile == old @board.pile
      and @board.to_move == accuser
  }

  // So a second accusation on this turn is refused.
  claim if succeeds { @board.has_accused_this_turn() }

  @check_turn(accuser)
  if accused == accuser { fail IllegalMove.self_accusation }
  if @board.has_accused_this_turn() { fail IllegalMove.already_accused }

  verdict = @players[accused].judge(guess)
  is_right = verdict is :unmasked(_, _)
  alibis = verdict.alibi_turns()
  @board.accusations.push(Accusation {
    turn: @board.turn(),
    accuser,
    accused,
    guess,
    is_right,
    alibis,
  })

  if is_right {
    @players[accused].replace_habit(edit @spare_habits)
    @bury(accuser, accuser_reward)
    @draw(accused, unmasked_draw)
  } else {
    @draw(accuser, wrong_guess_draw)
  }

  verdict
}
