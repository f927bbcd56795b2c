// The secret that takes a seat back. Only the lobby keeps these, so a table can't give one away.

// In lower case, as typed lines are read.
pub type SeatKey = Text

// A key is longer than a name may be, so a slip such as `join KEY` shows it to nobody.
const key_size = 16
const alphabet = "abcdefghijkmnpqrstuvwxyz23456789"  // without 0, 1, l and o, which look alike

pub fn new_key() -> SeatKey {
  var key = ""
  for byte in Random.bytes(key_size) { key.push(alphabet[byte % alphabet.size]) }
  key
}
