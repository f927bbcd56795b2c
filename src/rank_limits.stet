// README.md's limit on ranks, with a check for each of its sentences. They run at different points
// of the reading, which decides what a guess with two things wrong is refused for.
part of phrases

// It's a rank in "a 2 red card", but might be a count in "any 2 red cards" or "2 that are red".
fn check_opening_rank(side: Side) {
  if side.opener is :article or side.words.first()?.class != :number { return }
  if not (side.is_bare_number() or side.is_rank_of_suit()) { fail past_limit(:count_or_rank) }
}

// In "1 red 1 odd", the second number might count another card.
fn check_word_after_rank(opener: Opener, words: [Word]) {
  if opener is :one
      and words.find_where(word => word.class is :number) is some(at)
      and at < words.size - 1 {
    fail past_limit(:count_or_rank)
  }
}

// In a condition, it's a rank in "2 or 4", but might be a count in "a red card or 2".
fn check_lone_numbers(sides: [Side]) {
  if sides.size > 1
      and sides.any(side => side.opener is not :article and side.is_bare_number())
      and not sides.all(side => side.is_only_a_rank()) {
    fail past_limit(:count_or_rank)
  }
}

// "Above 5 10" might be a range.
fn check_rank_and_number(terms: [Term]) {
  if terms.first_where(is_rank) is some(rank) and terms.any(it => is_number(it) and it != rank) {
    fail past_limit(:rank_and_number)
  }
}
