test "a caller gets a seat exactly when fewer than three hold one" (arrivals: List<Bool>)
    with Seats = Seating(3) {
  var held = List<Seat>()
  for is_arrival in arrivals {
    if is_arrival {
      reserved = Seats.reserve(0)
      expect (reserved is none) == (held.size == 3)
      if take reserved is some(seat) { held.push(seat) }
    } else if not held.is_empty() {
      _ = held.remove(0)
    }
  }
}

test "a seat is kept for each held call, and is taken when its caller comes back"
    with Seats = Seating(3) {
  _first = Seats.reserve(2) else panic("one seat is free")
  expect Seats.reserve(2) is none
  _second = Seats.reclaim()
  expect Seats.reserve(1) is none
  expect Seats.reserve(0) is not none
}
