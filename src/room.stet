// The rule on room: however many people are calling, all of the staff can sign in, and a right code
// is let in.
//
// Every connection takes one of the listener's *slots*, and the machine's memory and open files
// decide how many there are. One is kept for each member of staff who has a token, and a few are
// spare. Callers can stay for as long as they like, so they need a *seat*, which is the right to
// keep one of the other slots. A held call has no connection, but a seat is kept free for it.
//
// Seated callers and each member of staff's latest connection are *staying*. Any other connection
// only borrows a slot, and the lobby takes that back when a newcomer needs it.
part room/seats, room/lobby

import net { ConnKey }
import shared_state { KeyQueue }
import tasks
import server/listener
import ./conversation
import ./names { LineId, Name }
import ./outboxes
import ./protocol { Notice }
import ./switchboard { Live }

// ## How many fit

pub const listener_options: listener.Options = listener.Options {
  // A newcomer may be one of the staff, so none is refused or held back because the relay is busy.
  accept_queue_timeout: forever,
  queues_new_callers: false,
  files_per_connection: 0,
  // This estimate only decides how many slots fit, in half of the memory. It allows for both sides
  // of a full conversation, and as much as one side again for the connection's buffers and outbox.
  memory_per_connection: 3 * conversation.max_size_per_side,
}

// Signing in again, or coming back, takes a second slot until the first connection has closed. On a
// full relay, 2 of these are `slots_for_closing`, and up to 4 hold the `spared_leavers`. That
// leaves 6 for newcomers who have yet to send their greeting.
pub const spare_slots = 12

// A connection that has been cut keeps its slot until its task has ended, so the lobby counts as
// full while this many are still free.
const slots_for_closing = 2

// The latest few to leave are spared, so that an ordinary client has time to get its goodbye.
const spared_leavers = spare_slots / 3

// Returns how many seats there can be, or none if the staff leave no room for a caller. The claims
// repeat the 12 on purpose. README.md promises it, so an edit to `spare_slots` has to break them.
pub fn seats_that_fit(slots: Int, staff: Size) -> Int? {
  // **Room for the staff.** With every seat taken, they all fit, and there's still room to spare.
  claim if result is some(seats) { 1 <= seats and seats + staff + 12 <= slots }

  // Callers only get less than their usual share where that's needed.
  claim (result is none) == (slots <= staff + 12)
  claim if result is some(seats) {
    seats == min(10_000, slots / 4 * 3) or seats + staff + 12 == slots
  }

  if slots <= staff + spare_slots { return none }
  min(min(10_000, slots / 4 * 3), slots - staff - spare_slots)
}

// ## Seating a caller

fn held_calls() -> Size { shared_state.read(Live, board => board.held_calls()) }

// Returns none if every seat is taken, or is kept for a held call.
pub fn seat_new_caller(key: ConnKey) -> Seat? {
  seat = try Seats.reserve(held_calls())
  Lobby.let_stay(key)
  seat
}

pub fn seat_returning_caller(key: ConnKey) -> Seat {
  seat = Seats.reclaim()
  Lobby.let_stay(key)
  seat
}

// Returns once the caller's line has been replaced and its seat is needed. It may be stuck writing,
// and would otherwise keep new callers out.
pub fn wait_until_in_the_way(line: LineId, key: ConnKey) {
  _ = outboxes.replacement_of(line)
    .wait_until(() => shared_state.read(Live, board => board.is_replaced(line)))
  Lobby.mark_leaving(key)
  while tasks.sleep(1s) is :woke and not Seats.is_full(held_calls()) {}
}
