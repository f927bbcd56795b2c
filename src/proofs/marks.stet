// Proves that the marks in `suspect`, which are worked out from the board, are true of the hands.
part of game

// The cards that the play left in the hand.
spec fn Choice.rest(self) -> [Card] {
  at = @hand.find(@play.card) else return @hand
  @hand.without(at)
}

// Cards are only drawn to the end of a hand, and only shed from there.
spec fn Choice.leads_to(self, next: [Card]) -> Bool {
  every at in 0..min(@rest().size, next.size) { next[at] == @rest()[at] }
}

spec fn Player.has_shed_nothing(self) -> Bool {
  latest = @record.last() else return true
  latest.rest().size <= @hand.size
}

spec fn Player.bears_out(self, accusations: [Accusation]) -> Bool {
  every choice in @record {
    every made in accusations {
      if made.alibis.has(choice.play.turn) { choice.defies(made.guess) }
    }
  }
}

spec fn Player.plays(self) -> [Play] { @record.map(choice => choice.play) }

// If the play at `first` obeyed the guess, then the cards at the front of each later hand are still
// ones that it doesn't yield to.
proof fn old_cards_stay_in_front(player: Player, first: Size, last: Size, guess: Habit) {
  require first <= last < player.record.size and not player.record[first].defies(guess)

  spec play = player.record[first].play
  spec rest = player.record[last].rest()
  spec kept = fewest_kept(play, player.plays()[first + 1..last + 1], guess)
  claim kept <= rest.size and every at in 0..kept { not play.yields_to(rest[at], guess) }

  if first < last {
    old_cards_stay_in_front(player, first, last - 1, guess)
    prove player.plays()[first + 1..last + 1][..last - first - 1] == player.plays()[first + 1..last]
  }
}

proof fn a_belied_play_defied_the_guess(player: Player, first: Size, guess: Habit) {
  require first < player.record.size

  spec play = player.record[first].play
  spec later = player.plays()[first + 1..]
  claim if is_belied(play, later, guess) { player.record[first].defies(guess) }

  if not player.record[first].defies(guess) {
    prove every at, next in later {
      not play.yields_to(next.card, guess) or fewest_kept(play, later[..at], guess) < next.hand_size
    } by {
      old_cards_stay_in_front(player, first, first + at, guess)
      prove player.record[first + at].leads_to(player.record[first + at + 1].hand)
    }
  }
}

proof fn what_is_seen_is_true(game: Game, seat: Size, guess: Habit) {
  require seat < game.players.size
  claim every at, choice in game.players[seat].record {
    if game.board.is_seen_against(game.board.evidence(seat), at, guess) { choice.defies(guess) }
  }

  player = game.players[seat]
  prove player.plays() == game.board.evidence(seat)
  prove every at, choice in player.record {
    if is_belied(choice.play, player.plays()[at + 1..], guess) { choice.defies(guess) }
  } by {
    a_belied_play_defied_the_guess(player, at, guess)
  }

  prove every choice in player.record {
    if game.board.is_replayed_against(choice.play, guess) { choice.defies(guess) }
  }
}

proof fn alike_guesses_are_seen_alike(game: Game, evidence: [Play], at: Size, a: Habit, b: Habit) {
  require at < evidence.size and allow_the_same(a, b)
  claim game.board.is_seen_against(evidence, at, a) == game.board.is_seen_against(evidence, at, b)

  spec play = evidence[at]
  spec later = evidence[at + 1..]

  prove every count in 0..later.size {
    fewest_kept(play, later[..count], a) == fewest_kept(play, later[..count], b)
  }
}

// Guesses that mean the same get the same marks.
pub proof fn marks_go_by_meaning(game: Game, asker: Size, seat: Size, a: Habit, b: Habit) {
  require seat < game.players.size and allow_the_same(a, b)
  claim every play: Play {
    game.plays_against(asker, seat, a).has(play) == game.plays_against(asker, seat, b).has(play)
  }

  evidence = game.board.evidence(seat)
  prove every at in 0..evidence.size {
    game.board.is_seen_against(evidence, at, a) == game.board.is_seen_against(evidence, at, b)
  } by {
    alike_guesses_are_seen_alike(game, evidence, at, a, b)
  }

  prove every choice in game.players[seat].record { choice.defies(a) == choice.defies(b) }
}
