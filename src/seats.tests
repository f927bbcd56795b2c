pub fn holders(seats: Seats) -> List<ClientId> {
  expect seats.key_holders.size() == seats.by_client.size()
  seats.by_client.keys()
}
