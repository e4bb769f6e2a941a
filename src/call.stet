// One call, and the rules for moving it between desks. Other modules can't write its fields, so
// these claims hold of every call on the switchboard.
import ./clocks { Clocks }
import ./code { Code }
import ./names { Desk, LineId, Post, Topic }

// Where the caller is. A call is held for one who has been cut off.
pub type Presence = on_line(LineId) | held(since: MonotonicTime)

pub type Call {
  pub readonly topic: Topic,
  pub readonly code: Code,
  pub readonly presence: Presence,
  pub readonly since: MonotonicTime,   // when the caller first joined a queue
  pub readonly desk: Desk,             // the desk that they're at, or are waiting for
  pub readonly left: List<Desk> = [],  // the desks that they've left, in order
  pub readonly agent: LineId? = none,  // the agent at `desk`
  pub readonly senior: LineId? = none,
  pub readonly resolver: Post? = none,     // who gets the credit if the caller now says yes
  pub readonly clocks: Clocks = Clocks(),  // which of the staff owe an answer
  pub readonly transfers: Size = 0,
  pub readonly has_circled: Bool = false,    // whether they've ever been sent back to a desk
  pub readonly has_met_agent: Bool = false,  // whether one has joined since they came to `desk`
  pub readonly was_moved: Bool = false,      // whether it was a manager who sent them to `desk`
}
  // **Never alone.** At a desk that they've left before, a caller has a senior with them.
  claim if @agent is not none and @left.has(@desk) { @senior is not none }
  // Every desk that they leave is remembered, and no other. `move` claims that itself.
  claim every method except [move, change_desk] {
    if @desk == old @desk { @left == old @left } else { @left == old @left + [old @desk] }
  }
  // **Waiting time.** Nothing restarts the caller's clock.
  claim every method { @since == old @since and @topic == old @topic }
  // A code lasts the whole call.
  claim every method { @code == old @code }
  // No desk gets the credit for a call that it has passed on.
  claim if @resolver is some(:desk(desk)) { desk == @desk }
  // No agent or senior inherits another's clock.
  claim if @agent is none { @clocks.agent is none }
  claim if @senior is none { @clocks.senior is none }
  // A caller who has an agent has done more than wait at that desk.
  claim if @agent is not none { @has_met_agent }
  // Nobody is connected to a held call.
  claim if @presence is :held(_) { @agent is none and @senior is none }

pub type Outcome = resolved(by: Post) | hung_up | dropped
pub type EndedCall { pub readonly call: Call, pub readonly outcome: Outcome }

// A claim in main.stet limits who calls this.
pub fn EndedCall.new(take call: Call, outcome: Outcome) -> EndedCall { EndedCall { call, outcome } }

pub fn Call.new(line: LineId, code: Code, topic: Topic, desk: Desk, since: MonotonicTime) -> Call {
  claim result.left.is_empty() and result.desk == desk and result.since == since

  Call { topic, code, presence: :on_line(line), desk, since }
}

pub fn Call.line(self) -> LineId? {
  if @presence is :on_line(line) { line } else { none }
}

pub fn Call.is_held(self) -> Bool { @presence is :held(_) }

fn Call.needs_senior(self) -> Bool { @left.has(@desk) and @senior is none }

// Returns the post that the call needs next, or none if it has everyone. The senior comes first, so
// that no agent is kept idle while a senior is found.
pub fn Call.needed_post(self) -> Post? {
  if @needs_senior() { return :senior }
  if @agent is none { :desk(@desk) } else { none }
}

// Returns the post whose queue the call is in.
pub fn Call.waiting_for(self) -> Post? {
  // A caller who is on the line with no agent is never left out of the queues.
  claim (result is none) == (@agent is not none or @presence is :held(_))

  // Seniors are only called for a circle.
  claim (result == :senior) == (@left.has(@desk) and @senior is none and @presence is :on_line(_))
  claim if result is some(:desk(desk)) { desk == @desk }

  if @is_held() { none } else { @needed_post() }
}

// Returns the staff who are on the call.
pub fn Call.staff(self) -> List<LineId> {
  claim every line: LineId { result.has(line) == (@agent == line or @senior == line) }

  [@senior, @agent].filter_map(line => line)
}

// Adds someone from the post that the call is waiting for.
pub fn Call.join(edit self, line: LineId, post: Post, now: MonotonicTime) {
  require @waiting_for() == post

  match post {
    :desk(_) => {
      @agent = line
      @clocks.note_joining(:agent, now)
      @has_met_agent = true
    }
    :senior => {
      @senior = line
      @clocks.note_joining(:senior, now)
    }
  }
}

fn Call.remove_agent(edit self) -> LineId? {
  @clocks.note_leaving(:agent)
  @agent.take()
}

fn Call.remove_senior(edit self) {
  proved require @agent is none or not @left.has(@desk)

  @clocks.note_leaving(:senior)
  @senior = none
}

// Sends the call to another desk, and returns the agent who is let go. A senior stays on the call.
pub fn Call.transfer(edit self, to: Desk) -> LineId? {
  require to != @desk
  claim @desk == to and @agent is none and @senior == old @senior
  claim result == old @agent
  claim @resolver is none

  released = @remove_agent()
  @transfers += 1
  @was_moved = false
  @change_desk(to, counts_as_left: true)
  released
}

// Sends a call with no agent to another desk, for a manager. Waiting for a desk isn't being at it.
pub fn Call.move(edit self, to: Desk) {
  require to != @desk and @agent is none
  claim if old @has_met_agent { @left == old @left + [old @desk] } else { @left == old @left }

  @was_moved = true
  @change_desk(to, counts_as_left: @has_met_agent)
}

fn Call.change_desk(edit self, to: Desk, counts_as_left: Bool) {
  proved require @agent is none

  if @left.has(to) { @has_circled = true }
  from = replace(edit @desk, to)
  if counts_as_left { @left.push(from) }
  @has_met_agent = false
  @resolver = none
}

// Takes off someone who is cut off or silent, so that the call waits for another like them. If it
// can't go on without the senior that it lost, the desk's agent is let go too, and is returned.
pub fn Call.lose(edit self, line: LineId) -> LineId? {
  if @agent == line { _ = @remove_agent() }
  if @senior != line { return none }
  released = if @left.has(@desk) { @remove_agent() } else { none }
  @remove_senior()
  released
}

// Takes off the staff, since the caller has been cut off.
pub fn Call.hold(edit self, now: MonotonicTime) {
  _ = @remove_agent()
  @remove_senior()
  @presence = :held(now)
}

pub fn Call.resume(edit self, line: LineId) { @presence = :on_line(line) }

// Notes that the caller has been asked whether their question is resolved. On a joint call the
// credit is the desk's, unless its agent has yet to join.
pub fn Call.ask_if_resolved(edit self) {
  @resolver = if @agent is none { Post.senior } else { Post.desk(@desk) }
}

pub fn Call.withdraw_question(edit self) { @resolver = none }

// Notes the caller's SAY or NO. Only an agent who is on the call can owe an answer to it.
pub fn Call.note_prompt(edit self, now: MonotonicTime) {
  if @agent is not none { @clocks.note_prompt(now) }
}

// Notes a SAY, RESOLVE or TRANSFER from the agent or senior on this line.
pub fn Call.note_answer(edit self, from: LineId) {
  claim @clocks.agent is none
  claim if @senior == from { @clocks.senior is none } else { @clocks.senior == old @clocks.senior }

  @clocks.note_answer(if @senior == from { :senior } else { :agent })
}

// Returns since when the agent or senior on this line has owed an answer.
pub fn Call.owed_by(self, line: LineId) -> MonotonicTime? {
  if @agent == line { @clocks.agent } else if @senior == line { @clocks.senior } else { none }
}
