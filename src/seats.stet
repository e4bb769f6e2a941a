// Limits how many connections callers hold. They may stay for as long as they like, so some have to
// be kept back for the staff who answer them. A held call has no connection, but a seat is kept
// free for it.

// Signing in again, or coming back, takes a second connection until the first has closed.
pub const spare_connections = 12

// Returns how many seats there can be, or none if the staff leave no room for a caller.
pub fn that_fit(connections: Int, staff: Size) -> Int? {
  // **Room for the staff.** With every seat taken, they all fit, and there's still room to spare.
  claim if result is some(seats) { 1 <= seats and seats + staff + 12 <= connections }

  // Callers only get less than their usual share where that's needed.
  claim (result is none) == (connections <= staff + 12)
  claim if result is some(seats) {
    seats == min(10_000, connections / 4 * 3) or seats + staff + 12 == connections
  }

  if connections <= staff + spare_connections { return none }
  min(min(10_000, connections / 4 * 3), connections - staff - spare_connections)
}

pub shared port Seats = Seating { is_full, reserve, reclaim, release }

// However a caller's connection ends, this is dropped, and that frees it for another.
pub unique type Seat { number: Int } cleanup Seats.release(number)

pub type Seating { size: Int, taken: Set<Int> = Set(), issued: Int = 0 }

pub fn Seating.new(size: Int) -> Seating { Seating { size } }

pub fn Seating.is_full(self, held_calls: Size) -> Bool { @taken.size + held_calls >= @size }

pub fn Seating.reserve(edit self, held_calls: Size) -> Seat? {
  claim (result is none) == ((old @taken).size + held_calls >= @size)

  if @is_full(held_calls) { none } else { @reclaim() }
}

// Seats someone who already counted toward the limit, and so is never refused.
pub fn Seating.reclaim(edit self) -> Seat {
  @issued += 1
  @taken.add(@issued)
  Seat { number: @issued }
}

pub fn Seating.release(edit self, number: Int) { @taken.swap_remove(number) }
