import ./phrases { parse_habit }

fn means_the_same(a: Str, b: Str) -> Bool { same_meaning(parse_habit(a), parse_habit(b)) }

test "different words for one habit mean the same" {
  (a, b) = each(
    ("after two red cards play lowest", "after two hearts or diamonds play the smallest card"),
    ("after two red cards play lowest", "after a non-black card of the same color play lowest"),
    ("after red play red", "after red play the same color"),
    ("after high play even", "after above 5 play a 2 or a 4 or a 6 or an 8 or a 10"),
    ("after two reds or two blacks play low", "after two cards of the same color play not high"),
    ("after a 5 play higher", "after a 5 play high"),
    // Nothing is higher than a 10, so it makes no difference whether a 10 sets the habit off.
    ("after a 9 or a 10 play higher", "after a 9 play a 10"),
    // Among cards of one rank, each is the lowest.
    ("after red play a 7", "after red play the lowest 7"),
    ("after a lower card play odd", "after a non-higher card of a different rank play odd"),
  )
  expect means_the_same(a, b) and means_the_same(b, a)
}

test "a habit that is broader, narrower or only alike means something else" {
  (a, b) = each(
    ("after two red cards play lowest", "after a red card play lowest"),
    ("after two red cards play lowest", "after two hearts or two diamonds play lowest"),
    ("after red play lowest", "after red play low"),
    ("after red play lowest", "after red play the lowest below 9"),
    ("after red play lowest", "after red play highest"),
    ("after red play even", "after a red card or a 10 of spades play even"),
    ("after red play even", "after red play an even card or a 1 of clubs"),
  )
  expect not means_the_same(a, b) and not means_the_same(b, a)
}

// A hand of nothing but 10s is free either way, since all of them are its lowest card.
expect means_the_same("after red play lowest", "after red play the lowest below 10")

expect never_restricts(parse_habit(each("after a 10 play higher", "after red play red or black")))
expect not never_restricts(parse_habit("after a 9 play higher"))
