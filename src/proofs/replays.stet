// Proves that a verdict replays turns from the board, where `history` and `suspect` find theirs.
part of game

// Anyone who knows the habit can tell this from the play, without seeing the hand.
spec fn seems_to_obey(play: Play, habit: Habit) -> Bool {
  habit.is_triggered(play.pile) and habit.action.kind.matches(play.card, play.pile.top)
}

proof fn filter_of_plays(
  record: [Choice],
  of_choice: fn(Choice) -> Bool,
  of_play: fn(Play) -> Bool,
) {
  require every choice in record { of_choice(choice) == of_play(choice.play) }
  claim record.filter(of_choice).map(choice => choice.play)
    == record.map(choice => choice.play).filter(of_play)
}

// The telltales are the turns that `suspect` lists for the habit. Whether each was forced follows
// from the habit and the card, so it says no more of the hand than they do.
pub proof fn telltales_follow_from_the_board(game: Game, accused: Size, guess: Habit) {
  require accused < game.players.size
  claim if game.players[accused].judge(guess) is :unmasked(habit, telltales) {
    telltales.map(told => told.play) == game.board.plays_that_set_off(accused, habit)
      and every told in telltales { told.was_bound == seems_to_obey(told.play, habit) }
  }

  player = game.players[accused]
  prove every choice in player.record {
    player.habit.binds(choice.play.pile, choice.hand) == seems_to_obey(choice.play, player.habit)
  }

  filter_of_plays(
    player.record,
    choice => player.habit.is_triggered(choice.play.pile),
    play => player.habit.is_triggered(play.pile),
  )
}

// Each alibi is a turn that `suspect` lists for the guess.
pub proof fn alibis_are_on_the_board(game: Game, accused: Size, guess: Habit) {
  require accused < game.players.size
  claim if game.players[accused].judge(guess) is :disproved(alibis) {
    every play in alibis { game.board.plays_that_set_off(accused, guess).has(play) }
  }
}

// The decoys are the turns in `history` that look as if they obeyed the guess.
pub proof fn decoys_follow_from_the_board(game: Game, accused: Size, guess: Habit) {
  require accused < game.players.size
  claim if game.players[accused].judge(guess) is :fooled(decoys) {
    decoys == game.board.evidence(accused).filter(play => seems_to_obey(play, guess))
  }

  player = game.players[accused]
  if player.judge(guess) is :fooled(_) {
    filter_of_plays(
      player.record,
      choice => guess.binds(choice.play.pile, choice.hand),
      play => seems_to_obey(play, guess),
    )
  }
}
