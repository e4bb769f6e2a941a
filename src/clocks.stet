// Who on a call owes its caller an answer, and what ends that. Whoever has owed one for the
// helpline's time limit is taken off the call.
//
// The desk's agent owes an answer from when they join, and again whenever the caller prompts them
// by SAY or NO. The senior can give it for them. A senior only owes one from when they join, and
// nobody else can give it. An answer is an accepted SAY, RESOLVE or TRANSFER, and whoever leaves
// the call owes nothing.

pub type Role = agent | senior

// Each is the time since when that person has owed an answer, or none if they owe none.
pub type Clocks {
  pub readonly agent: MonotonicTime? = none,
  pub readonly senior: MonotonicTime? = none,
}

pub fn Clocks.new() -> Clocks { Clocks {} }

pub fn Clocks.note_joining(edit self, role: Role, now: MonotonicTime) {
  match role {
    :agent => @agent = now
    :senior => @senior = now
  }
}

// A caller who speaks again doesn't give the agent more time.
pub fn Clocks.note_prompt(edit self, now: MonotonicTime) {
  if @agent is none { @agent = now }
}

pub fn Clocks.note_answer(edit self, by: Role) {
  @agent = none
  if by is :senior { @senior = none }
}

pub fn Clocks.note_leaving(edit self, role: Role) {
  match role {
    :agent => @agent = none
    :senior => @senior = none
  }
}
