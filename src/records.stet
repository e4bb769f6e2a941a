// What's saved: how each topic's calls ended, and what has been learned from that. It holds nothing
// about any caller.
import server/saved_state
import server/store
import ./call { EndedCall }
import ./evidence { Evidence, Threshold }
import ./helpline { Helpline, Route }
import ./names { Desk, Post, Topic }

pub type Tally {
  pub readonly evidence: Evidence = Evidence(),
  pub readonly resolved_by: Map<Post, Int> = Map(),
  pub readonly hang_ups: Int = 0,
  pub readonly dropped: Int = 0,
  pub readonly transfers: Int = 0,
  pub readonly circles: Int = 0,  // the calls that were sent back to a desk
}

pub Tally is store.Row

pub type Records { tallies: store.Table<Topic, Tally> = store.Table() }

pub Records is store.Tables

pub Records is saved_state.Stored {
  // A row only changes by Tally.add, whose claims are the rules.
  fn rules(_before: Records, _after: Records, edit _tx: saved_state.Tx) {}
}

pub const database = saved_state.Database<Records>.new()

pub fn Records.new() -> Records { Records {} }

pub fn Records.tally(self, topic: Topic) -> Tally { @tallies.get(topic) else Tally {} }

pub fn Records.add(edit self, ended: EndedCall, threshold: Threshold) {
  var tally = @tally(ended.call.topic)
  tally.add(ended, threshold)
  @tallies.put(ended.call.topic, tally)
}

fn Tally.add(edit self, ended: EndedCall, threshold: Threshold) {
  // **Hang-ups.** A call that wasn't resolved is never counted as one that was.
  claim if ended.outcome is not :resolved(_) { identical(@resolved_by, old @resolved_by) }

  // Only a call that a desk resolved is evidence, and it's evidence for that desk.
  claim if ended.outcome is :resolved(:desk(desk)) {
    @evidence.recent == (old @evidence.recent).last_items(99) + [desk]
      and if evidence.is_strong(@evidence.recent, desk, threshold) {
        @evidence.learned == desk
      } else {
        @evidence.learned == old @evidence.learned
      }
  } else {
    identical(@evidence, old @evidence)
  }

  @transfers += ended.call.left.size
  if ended.call.has_circled() { @circles += 1 }
  match ended.outcome {
    :resolved(post) => {
      @resolved_by.increment(post)
      if post is :desk(desk) { @evidence.add(desk, threshold) }
    }
    :hung_up => @hang_ups += 1
    :dropped => @dropped += 1
  }
}

// Returns the desk that a new call goes to.
pub fn Tally.first_desk(self, route: Route, helpline: Helpline) -> Desk {
  claim if @evidence.learned is some(desk) and helpline.desks.has(desk) {
    result == desk
  } else {
    result == route.menu_desk
  }

  // Nothing that was learned can send a caller to a desk that doesn't exist.
  claim if helpline.desks.has(route.menu_desk) { helpline.desks.has(result) }

  match @evidence.learned {
    some(desk) if helpline.desks.has(desk) => desk  // The desk may have closed since.
    else => route.menu_desk
  }
}
