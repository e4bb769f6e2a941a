test "a caller gets a seat exactly when fewer than three hold one" (arrivals: List<Bool>)
    with Seats = Seating(3) {
  var held = List<Seat>()
  for is_arrival in arrivals {
    if is_arrival {
      reserved = Seats.reserve()
      expect (reserved is none) == (held.size == 3)
      if take reserved is some(seat) { held.push(seat) }
    } else if not held.is_empty() {
      _ = held.remove(0)
    }
  }
}
