// What one topic's resolved calls say about the desk that should get it first.
must not panic

import server/store
import ./names { Desk }

// Only this many calls are remembered, so that years of history can't outvote a recent change.
const window_size = 100

// How many of those one desk has to have resolved. A single call is never evidence enough.
pub type Threshold = Int where 2 <= it <= window_size

pub type Evidence {
  pub readonly recent: List<Desk> = [],  // the desk that resolved each call, oldest first
  pub readonly learned: Desk? = none,    // the last desk that the evidence was strong for
}
  claim @recent.size <= window_size

pub Evidence is store.Row

pub fn Evidence.new() -> Evidence {
  claim result.recent.is_empty() and result.learned is none

  Evidence {}
}

// The desk resolved enough of the calls, and at least twice as many as all the others together.
pub spec fn is_strong(calls: [Desk], desk: Desk, threshold: Int) -> Bool {
  support = calls.count(other => other == desk)
  support >= threshold and support >= 2 * (calls.size - support)
}

// Counts a call that `desk` resolved. A desk that has been learned stays until another's evidence
// is strong, so the route doesn't swing back and forth when two desks are close.
pub fn Evidence.add(edit self, desk: Desk, threshold: Threshold) {
  claim @recent == (old @recent).last_items(99) + [desk]

  // **Routing.** It moves to this desk if the evidence is strong, and otherwise doesn't move.
  claim if is_strong(@recent, desk, threshold) {
    @learned == desk
  } else {
    @learned == old @learned
  }

  // Callers are never moved away from a desk that resolves as many of their calls.
  claim if old @learned is some(before) and @learned != before {
    @recent.count(other => other == before) < @recent.count(other => other == desk)
  }

  if @recent.size == window_size { _ = @recent.remove(0) }
  @recent.push(desk)

  support = @recent.count(other => other == desk)
  if support >= threshold and 3 * support >= 2 * @recent.size { @learned = desk }
}
