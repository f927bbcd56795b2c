// A referee follows whole games by README.md's rules, and says exactly what a watcher should hear.
// It learns each hand and habit from what its player is told, and uses none of the game's own
// rules.
import clock { FakeRandom }
import random
import ./cards { Card, pack }
import ./commands { Name }
import ./dealer { actions, conditions }
import ./helpers { cards_of, one_of, pile_of }
import ./room { ClientId, Room, enter, told }

// A habit, as the two phrases that it's dealt from.
data Rule { condition: Text, action: Text }

fn Rule.text(self) -> Text { "after {@condition}, play {@action}" }

fn rule_of(text: Str) -> Rule {
  (condition, action) = text.trim_prefix("after ").trim_suffix(".").cut_text(", play ")
  Rule { condition, action: action else panic("not a habit") }
}

fn fits(phrase: Str, card: Card, hand: [Card]) -> Bool {
  match phrase.words().get(1) else "" {
    "red" => card.suit is :hearts | :diamonds
    "black" => card.suit is :clubs | :spades
    "even" => card.rank is 2 | 4 | 6 | 8 | 10
    "odd" => card.rank is 1 | 3 | 5 | 7 | 9
    "low" => card.rank is 1..=5
    "high" => card.rank is 6..=10
    "lowest" => hand.all(other => card.rank <= other.rank)
    "highest" => hand.all(other => card.rank >= other.rank)
    else => panic("not a phrase")
  }
}

// `accusation_cards` is what the player's own accusation on this turn drew, or less what it shed.
data Turn {
  number: Int,
  name: Text,
  under: Card,
  top: Card,
  hand: List<Card>,
  card: Card,
  accusation_cards: Int,
}

fn Turn.sets_off(self, rule: Rule) -> Bool {
  fits(rule.condition, @top, [])
    and (not rule.condition.starts_with("two") or fits(rule.condition, @under, []))
}

fn Turn.is_bound_by(self, rule: Rule) -> Bool {
  @sets_off(rule) and @hand.any(card => fits(rule.action, card, @hand))
}

fn Turn.breaks(self, rule: Rule) -> Bool {
  @is_bound_by(rule) and not fits(rule.action, @card, @hand)
}

fn Turn.would_break(self, rule: Rule, held: Card) -> Bool {
  Turn { ..self, hand: [@card, held] }.breaks(rule)
}

fn Turn.draws(self) -> Bool { @card.suit != @top.suit and @card.rank != @top.rank }

fn Turn.text(self) -> Text {
  "Turn {@number}: on [{@under.text()} {@top.text()}] {@name} plays {@card.text()}"
}

fn Turn.full_text(self) -> Text {
  if @draws() { "{@text()} and draws" } else { @text() }
}

// The turns and the guesses go back to when the player got this rule.
data Seat {
  name: Text,
  count: Int = 15,
  rule: Rule? = none,
  turns: List<Turn> = [],
  wrong_guesses: List<Rule> = [],
  alibis: List<(Turn, Rule)> = [],
}

// A player's client has the number of their seat, and the watcher's comes next.
type Referee {
  room: Room,
  seats: List<Seat>,
  pile: Pile,
  stock: Int,
  mover: Size,
  turn: Int = 1,
  accusation_cards: Int = 0,
}

fn Referee.type_line(edit self, client: ClientId, line: Str) {
  expect enter(edit @room, client, line) == ""
}

// Returns what the client has been told, and throws away what the others have.
fn Referee.hear(edit self, client: ClientId) -> List<Text> {
  text = told(edit @room, client)
  _ = @room.take_mail()
  text.lines().map(line => copy line)
}

fn rest_of(lines: [Text], start: Str) -> Text {
  line = lines.first_where(line => line.starts_with(start)) else panic("no such line")
  line.trim_prefix(start)
}

fn Referee.deal(player_count: Size) -> Referee {
  names: List<Name> = ["ann", "bob", "cy", "dee", "eve"]
  var room = Room("den", 2m)
  for client, name in names[..player_count] { room.join(client, name, Clock.monotonic()) }
  expect enter(edit room, 0, "start") == ""
  room.join(player_count, "watcher", Clock.monotonic())
  heard = told(edit room, player_count).lines().map(line => copy line)
  _ = room.take_mail()
  Referee {
    room,
    seats: names[..player_count].map(name => Seat { name }),
    pile: pile_of(rest_of(heard, "  Pile: [").cut(']').0),
    stock: player_count * (40 - 15) - 2,
    mover: names.find_where(name => heard.has("  Waiting for {name}."))
      else panic("nobody is to move"),
  }
}

// Returns the player's hand, and learns their rule if it's new.
fn Referee.ask(edit self, seat: Size) -> List<Card> {
  @type_line(seat, "look")
  heard = @hear(seat)
  @learn(seat, rule_of(rest_of(heard, "  Your habit: ")))
  hand = cards_of(rest_of(heard, "  Your hand: "))
  expect hand.size == @seats[seat].count
  expect heard[0].ends_with("Cards: {@counts()}. Stock: {@stock}.")
  hand
}

fn Referee.learn(edit self, seat: Size, rule: Rule) {
  if @seats[seat].rule is none {
    expect @seats.all(other => other.rule != rule)
    @seats[seat].rule = rule
  }

  expect @seats[seat].rule == rule
}

fn Referee.rule_at(self, seat: Size) -> Rule { @seats[seat].rule else panic("not learned yet") }

fn Referee.counts(self) -> Text { @seats.map(seat => "{seat.name} {seat.count}").join(", ") }

fn Referee.is_over(self) -> Bool { @stock == 0 or @seats.any(seat => seat.count == 0) }

fn Referee.draw(edit self, seat: Size, wanted: Int) -> Text {
  count = min(wanted, @stock)
  @stock -= count
  @seats[seat].count += count
  count.with_noun("card", "cards")
}

// The watcher hears these lines of a move, and then whose turn it is, or who has won.
fn Referee.expect_move(edit self, lines: [Text]) {
  heard = @hear(@seats.size)
  if not @is_over() {
    expect heard == lines + ["  Waiting for {@seats[@mover].name}."]
    return
  }

  for seat in 0..@seats.size {
    @learn(seat, rule_of(rest_of(heard, "    {@seats[seat].name}: ")))
  }

  fewest = @seats.map(seat => seat.count).min()
  winners = @seats.filter(seat => seat.count == fewest).map(seat => seat.name)
  cause = if fewest == 0 { "The last card is shed" } else { "The stock is empty" }
  outcome = if winners.size == 1 { "is king of the forest" } else { "share the throne" }
  expect heard[..lines.size + 2]
    == lines + [
      "* Game over. {cause}, and {winners.join(" and ")} {outcome}!",
      "  Cards left: {@counts()}. Under the dye:",
    ]
}

fn Referee.play(edit self, hand: [Card], card: Card) {
  seat = @mover
  turn = Turn {
    number: @turn,
    name: @seats[seat].name,
    under: @pile.under,
    top: @pile.top,
    hand,
    card,
    accusation_cards: @accusation_cards,
  }

  if turn.breaks(@rule_at(seat)) {
    expect enter(edit @room, seat, card.text()) != ""
    return
  }

  @type_line(seat, card.text())
  @seats[seat].turns.push(turn)
  @seats[seat].count -= 1
  if turn.draws() { _ = @draw(seat, 1) }
  @pile = Pile { under: @pile.top, top: card }
  @mover = (seat + 1) % @seats.size
  @turn += 1
  @accusation_cards = 0
  @expect_move(["* {turn.full_text()}. {@seats[seat].count.with_noun("card", "cards")} left."])
}

fn howl(accused: Seat, rule: Rule) -> List<Text> {
  telltales = accused.turns
    .filter(turn => turn.sets_off(rule))
    .map(turn => if turn.is_bound_by(rule) {
      "    {turn.text()}, as the habit demanded"
    } else {
      "    {turn.text()}, holding no card that obeyed"
    })

  heading: Text = if telltales.is_empty() {
    "  It was never set off. What a guess!"
  } else {
    "  The telltale turns:"
  }

  ["  AWOOO! {accused.name} howls! The habit was: {rule.text()}.", heading] + telltales
}

fn rebuttal(accused: Seat, guess: Rule) -> List<Text> {
  alibis = accused.turns.filter(turn => turn.breaks(guess)).map(turn => "    {turn.text()}")
  decoys = accused.turns.filter(turn => turn.is_bound_by(guess)).map(turn => "    {turn.text()}")
  if not alibis.is_empty() {
    return ["  Wrong! That habit would have made {accused.name} play another card here:"] + alibis
  }

  if decoys.is_empty() { return ["  Wrong! And no turn so far even suggests it."] }
  ["  Wrong! It fits these turns, but by chance or by cunning:"] + decoys
}

fn Referee.accuse(edit self, rival: Size, guess: Rule) {
  accuser = copy @seats[@mover]
  accused = copy @seats[rival]
  @type_line(@mover, "accuse {accused.name} {guess.text()}")
  var lines: List<Text> = ["* {accuser.name} accuses {accused.name}: {guess.text()}."]
  if accused.rule == guess {
    shed = min(3, accuser.count)
    @seats[@mover].count -= shed
    @seats[rival] = Seat { name: accused.name, count: accused.count }
    lines.append(howl(accused, guess))
    lines.push(
      "  {accused.name} draws {@draw(rival, 3)} and gets a new habit. {accuser.name} sheds {shed}."
    )
  } else {
    @seats[rival].wrong_guesses.push(guess)
    for turn in accused.turns {
      if turn.breaks(guess) { @seats[rival].alibis.push((turn, guess)) }
    }

    lines.append(rebuttal(accused, guess))
    lines.push("  {accuser.name} draws {@draw(@mover, 2)}.")
  }

  @accusation_cards = @seats[@mover].count - accuser.count
  @expect_move(lines)
  if not @is_over() { _ = @ask(rival) }
  expect @seats[rival].rule != guess
}

fn listing(turns: [Turn]) -> List<Text> {
  if turns.is_empty() { ["    None yet."] } else { turns.map(turn => "    {turn.full_text()}") }
}

// Whether a watcher has seen proof that the turn broke the guess. Each card that would have obeyed
// is put down to a draw, for as long as there's a drawn card that could still be in the hand.
fn Seat.is_seen_to_break(self, turn: Turn, guess: Rule) -> Bool {
  for (replayed, rule) in @alibis {
    if replayed != turn { continue }
    suspects = pack.filter(card => turn.would_break(rule, card))
    if suspects.all(card => turn.would_break(guess, card)) { return true }
  }

  var drawn = if turn.draws() { 1 } else { 0 }
  for later in @turns.filter(other => other.number > turn.number) {
    drawn = max(drawn + later.accusation_cards, 0)
    if turn.would_break(guess, later.card) { drawn -= 1 }
    if drawn < 0 { return true }
    if later.draws() { drawn += 1 }
  }

  false
}

fn Referee.expect_marks(edit self, asker: Size, seat: Size, guess: Rule) {
  suspect = copy @seats[seat]
  listed = suspect.turns.filter(turn => turn.sets_off(guess))
  var lines = listing(listed), has_mark = false
  for at, turn in listed {
    if (asker == seat and turn.breaks(guess)) or suspect.is_seen_to_break(turn, guess) {
      expect turn.breaks(guess) and suspect.rule != guess
      lines[at].add(", which rules it out")
      has_mark = true
    }
  }

  if has_mark { lines.push("  So that isn't {suspect.name}'s habit.") }
  @type_line(asker, "suspect {suspect.name} {guess.text()}")
  expect @hear(asker)[2..] == lines
}

fn Referee.look_up(edit self, seat: Size, guess: Rule) {
  Seat { name, turns, wrong_guesses, .. } = copy @seats[seat]
  watcher = @seats.size
  @type_line(watcher, "history {name}")
  expect @hear(watcher)[1..]
    == listing(turns) + wrong_guesses.map(rule => "  It isn't: {rule.text()}.")
  for asker in [watcher, @mover, seat] { @expect_marks(asker, seat, guess) }
}

type PlayerCount = Int where 2 <= it <= 5  // The watcher takes a seat too.

// A careful table sheds its cards, and a careless one empties the stock.
test "a watcher hears just what the rules say, from the deal to the end" (
  player_count: PlayerCount,
  seed: u64,
) {
  var rng = random.new(seed)
  care = rng.float()
  var referee = with Random = FakeRandom { seed } { Referee.deal(player_count) }
  for seat in 0..player_count { _ = referee.ask(seat) }
  while not referee.is_over() {
    rival = (referee.mover + rng.between(1, player_count - 1)) % player_count
    hunch = Rule { condition: one_of(edit rng, conditions), action: one_of(edit rng, actions) }
    guess = if rng.chance(0.3) { referee.rule_at(rival) } else { hunch }
    if rng.chance(0.2) { referee.look_up(rival, guess) }
    if rng.chance(0.15) {
      referee.accuse(rival, guess)
      if not referee.is_over() { referee.look_up(rival, guess) }
    }

    turn = referee.turn
    while referee.turn == turn and not referee.is_over() {
      hand = referee.ask(referee.mover)
      matching = hand.filter(
        card => card.suit == referee.pile.top.suit or card.rank == referee.pile.top.rank
      )
      referee.play(
        hand,
        one_of(
          edit rng,
          if not matching.is_empty() and rng.chance(care) { matching } else { hand },
        ),
      )
    }
  }
}
