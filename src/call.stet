// One call, and the rules for moving it between desks.
import ./names { Desk, LineId, Post, Topic }

pub type Call {
  pub readonly topic: Topic,
  pub readonly since: MonotonicTime,   // when the caller first joined a queue
  pub readonly desk: Desk,             // the desk that they're at, or are waiting for
  pub readonly agent: LineId? = none,  // that desk's agent
}

pub fn Call.new(topic: Topic, desk: Desk, since: MonotonicTime) -> Call {
  Call { topic, desk, since }
}

// Returns the post whose queue the call is in, or none if it has everyone that it needs.
pub fn Call.waiting_for(self) -> Post? {
  if @agent is none { :desk(@desk) } else { none }
}

// Returns the staff who are on the call.
pub fn Call.staff(self) -> List<LineId> { [@agent].filter_map(line => line) }

// Adds someone from the post that the call is waiting for.
pub fn Call.join(edit self, line: LineId) {
  require @waiting_for() is not none

  @agent = line
}

// Takes off someone whose connection has ended. The caller hasn't left the desk, and waits for it
// again.
pub fn Call.lose(edit self, line: LineId) {
  if @agent == line { @agent = none }
}
