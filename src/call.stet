// One call, and the rules for moving it between desks.
import ./names { Desk, Topic }

pub type Call {
  pub readonly topic: Topic,
  pub readonly since: MonotonicTime,  // when the caller first joined a queue
  pub readonly desk: Desk,            // the desk that they're at, or are waiting for
}

pub fn Call.new(topic: Topic, desk: Desk, since: MonotonicTime) -> Call {
  Call { topic, desk, since }
}
