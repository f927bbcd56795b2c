// Puts a habit into words, which read back as that habit.
part of phrases

fn describe_feature(feature: Feature) -> Text {
  match feature {
    :red => "red"
    :black => "black"
    :even => "even"
    :odd => "odd"
    :high => "high"
    :low => "low"
    :higher => "higher"
    :lower => "lower"
    :suit(suit) => suit.noun
    :rank(rank) => "{rank}"
    :above(rank) => "above-{rank}"
    :below(rank) => "below-{rank}"
    :same_suit => "same-suit"
    :same_color => "same-color"
    :same_rank => "same-rank"
  }
}

fn describe_term(term: Term) -> Text {
  "{if term.is_negated { "non-" } else { "" }}{describe_feature(term.feature)}"
}

// A suit or a rank can end a phrase by itself, as in "red 7".
fn describe_terms(terms: [Term]) -> Text {
  var words = terms.map(describe_term)
  ends_in_noun = terms.last() is some(last) and last.feature is :suit(_) | :rank(_)
  if not ends_in_noun { words.push("card") }
  words.join(" ")
}

fn with_article(phrase: Str) -> Text {
  if phrase == "card" { return "any card" }
  if phrase.get(0) is some('a' | 'e' | 'o' | '8') { "an {phrase}" } else { "a {phrase}" }
}

fn describe_one(kind: Kind) -> Text {
  kind.alternatives.map(terms => with_article(describe_terms(terms))).join(" or ")
}

// With no article before it, the 2 of "2 hearts" would read as a count, so it's "rank-2 hearts".
fn describe_bare(kind: Kind, ending: Str) -> Text {
  phrases = kind.alternatives.map(terms => {
    looks_like_count =
      terms is [first, _, ..] and first.feature is :rank(_) and not first.is_negated
    "{if looks_like_count { "rank-" } else { "" }}{describe_terms(terms)}{ending}"
  })

  phrases.join(" or ")
}

pub fn describe_condition(condition: [Trigger]) -> Text {
  triggers = condition.map(trigger => {
    if trigger.needs_both {
      "two {describe_bare(trigger.kind, "s")}"
    } else {
      describe_one(trigger.kind)
    }
  })

  "after {triggers.join(" or ")}"
}

pub fn describe_action(action: Action) -> Text {
  match action.pick {
    :whichever => "play {describe_one(action.kind)}"
    :lowest => "play the lowest {describe_bare(action.kind, "")}"
    :highest => "play the highest {describe_bare(action.kind, "")}"
  }
}

pub fn describe(habit: Habit) -> Text {
  "{describe_condition(habit.condition)}, {describe_action(habit.action)}"
}
