import ./dealer { catalog }
import ./meaning { same_meaning }
import ./phrases { parse_habit }

test "every page fits a terminal of 80 columns" {
  expect each(Page.all).text().lines().all(line => line.size <= 80)
}

test "the rules page warns of the one exception to the secrecy of a hand" {
  expect Page.rules.text().replace("\n", " ").contains("a wrong accusation can give away something")
}

test "the habits page lists every phrase that's dealt" {
  expect (conditions + actions).all(phrase => Page.habits.text().contains(phrase))
}

test "the page's two wordings are one habit, which can be dealt" {
  [first, second] =
    wording.lines().last_items(2).map(line => parse_habit(line)) else panic("no examples")
  expect same_meaning(first, second) and catalog.has(first)
}
