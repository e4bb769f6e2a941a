// Counts the callers' seats.
part of room

pub shared port Seats = Seating { is_full, reserve, reclaim, release }

// However a caller's connection ends, this is dropped, and that frees it for another.
pub unique type Seat { number: Int } cleanup Seats.release(number)

pub type Seating { size: Int, taken: Set<Int> = Set(), issued: Int = 0 }

pub fn Seating.new(size: Int) -> Seating { Seating { size } }

pub fn Seating.is_full(self, held_calls: Size) -> Bool { @taken.size + held_calls >= @size }

pub fn Seating.reserve(edit self, held_calls: Size) -> Seat? {
  claim (result is none) == ((old @taken).size + held_calls >= @size)

  if @is_full(held_calls) { none } else { @reclaim() }
}

// Seats someone who already counted toward the limit, and so is never refused.
pub fn Seating.reclaim(edit self) -> Seat {
  @issued += 1
  @taken.add(@issued)
  Seat { number: @issued }
}

pub fn Seating.release(edit self, number: Int) { @taken.swap_remove(number) }
