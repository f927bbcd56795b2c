import server/scenarios
import ./dealer { catalog }
import ./main { with_server }
import ./meaning { same_meaning }
import ./phrases { describe, parse_habit }
import ./scenes { send }

test "every page fits a terminal of 80 columns" {
  expect each(Page.all).text().lines().all(line => line.size <= 80)
}

test "the rules page warns of the one exception to the secrecy of a hand" {
  expect Page.rules.text().replace("\n", " ").contains("a wrong accusation can give away something")
}

test "the habits page lists every phrase that's dealt" {
  expect (conditions + actions).all(phrase => Page.habits.text().contains(phrase))
}

test "the page's two wordings are one habit, which can be dealt" {
  [first, second] =
    wording.lines().last_items(2).map(line => parse_habit(line)) else panic("no examples")
  expect same_meaning(first, second) and catalog.has(first)
}

test "what the habits page tells players to say is read as it claims" {
  (words, shown) = each(
    ("2 reds", "two red cards"),
    ("a red 2", "a red 2"),
    ("2 of hearts", "a 2 heart"),
    ("a 6 or higher", "an above-5 card"),
    ("not a club and not a spade", "a non-club non-spade"),
    ("a red 7 or a black 7", "a red 7 or a black 7"),
  )
  expect wording.lower_ascii().contains(words)
  expect describe(parse_habit("after {words} play odd")) == "after {shown}, play an odd card"
}

test "the help page mentions the marks" {
  expect Page.help.text().contains("mark those that are known to rule it out")
}

test "the help page covers seats and hosts" {
  command = each("key", "rejoin KEY", "lock, unlock", "kick NAME")
  expect Page.help.text().contains("\n  {command}  ")
}

test "a newcomer can read the guide before sitting down" with scenarios {
  with_server(() => {
    expect send("ann", "help").contains("accuse NAME HABIT")
    expect send("ann", "rules").starts_with("Be the first to shed your 15 cards.")
    expect send("ann", "habits").contains("after two red cards")
  })
}
