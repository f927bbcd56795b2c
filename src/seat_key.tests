import ./commands { Name }

test "keys don't repeat, and any character can be in any place" {
  keys = List.filled_by(2000, _ => new_key())
  expect Set.of(keys).size == keys.size
  for at in 0..key_size { expect Set.of(keys.map(key => key[at])).size == 32 }
}

test "a key can't be taken for a name" { expect Name.of(new_key()) is none }
