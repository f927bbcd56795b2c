import ./meaning { never_restricts, same_meaning }
import ./phrases { describe }

test "each habit that can be dealt is a real one, and unlike the rest" {
  expect catalog.size == 40
  for at, habit in catalog {
    expect not never_restricts(habit)
    expect not catalog[..at].any(earlier => same_meaning(earlier, habit))
  }
}

test "the words that a player is told their habit in are that habit" {
  for habit in catalog { expect parse_habit(describe(habit)) == habit }
}

test "a deal gives each player 15 cards and a habit of their own" {
  player_count = each(2..=6)
  game = deal(player_count)
  expect game.board.hand_sizes == List.filled(player_count, 15)
  expect game.board.stock_size == 25 * player_count - 2
  expect Set.of(List.filled_by(player_count, seat => describe(game.view(seat).habit))).size
    == player_count
}

test "a shuffle keeps every item, and can give any order" {
  var orders = Set<List<Int>>()
  for _ in 0..200 {
    var items: List<Int> = [1, 2, 3]
    shuffle(edit items)
    expect items.sorted() == [1, 2, 3]
    orders.add(items)
  }

  expect orders.size == 6
}
