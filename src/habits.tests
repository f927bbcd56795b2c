import ./cards { list_cards }
import ./helpers { cards_of, pile_of }

const any_card = Kind { alternatives: [[]] }

fn kind_of(feature: Feature) -> Kind { Kind { alternatives: [[Term { feature }]] } }

fn after_two_red(action: Action) -> Habit {
  Habit { condition: [Trigger { kind: kind_of(:red), needs_both: true }], action }
}

fn choices(habit: Habit, pile: Str, hand: Str) -> Text {
  list_cards(habit.choices(pile_of(pile), cards_of(hand)))
}

test "the brief's habit: the lowest card after two red ones" {
  habit = after_two_red(Action { kind: any_card, pick: :lowest })
  expect choices(habit, "3H 9D", "2C 5H 10S") == "2C"
  expect choices(habit, "3H 9D", "2C 2H 2H 10S") == "2C 2H 2H"
  expect choices(habit, each("3S 9D", "3H 9C", "3S 9C"), "2C 5H 10S") == "2C 5H 10S"
}

test "a player with no card that obeys is free" {
  habit = after_two_red(Action { kind: kind_of(:suit(:spades)), pick: :highest })
  expect choices(habit, "3H 9D", "2S 5S 10C") == "5S"
  expect choices(habit, "3H 9D", "2C 5H") == "2C 5H"
  expect not habit.binds(pile_of("3H 9D"), cards_of(each("2C 5H", "")))
}

test "each feature picks out its cards" {
  (feature, expected): (Feature, Text) = each(
    (:red, "5D 6H"),
    (:black, "1C 10S"),
    (:even, "6H 10S"),
    (:odd, "1C 5D"),
    (:high, "6H 10S"),
    (:low, "1C 5D"),
    (:suit(:hearts), "6H"),
    (:rank(10), "10S"),
    (:above(6), "10S"),
    (:below(6), "1C 5D"),
    (:higher, "6H 10S"),
    (:lower, "1C"),
    (:same_suit, "6H"),
    (:same_color, "5D 6H"),
    (:same_rank, "5D"),
  )
  habit = after_two_red(Action { kind: kind_of(feature) })
  expect choices(habit, "9D 5H", "1C 5D 6H 10S") == expected
}
