// What's saved: how each topic's calls ended, and what has been learned from that. It holds nothing
// about any caller.
import server/rules
import server/saved_state
import server/store
import ./call { EndedCall }
import ./evidence { Evidence, Threshold }
import ./helpline { Helpline, Route }
import ./names { Desk, Post, Topic }

pub type Tally {
  pub readonly evidence: Evidence = Evidence(),
  pub readonly resolved_by: Map<Post, Int> = Map(),
  pub readonly hang_ups: Int = 0,
  pub readonly dropped: Int = 0,
  pub readonly transfers: Int = 0,
  pub readonly circles: Int = 0,  // the calls that were sent back to a desk
}

pub Tally is store.Row

fn Tally.resolved_at(self, post: Post) -> Int { @resolved_by.get(post) else 0 }

fn Tally.calls(self) -> Int { @resolved_by.values().sum() + @hang_ups + @dropped }

pub type Records { tallies: store.Table<Topic, Tally> = store.Table() }

pub Records is store.Tables

pub Records is saved_state.Stored {
  fn rules(before: Records, after: Records, edit tx: saved_state.Tx) {
    kept_counts = tx.keeps_rule("no count is lost", each_change(before, after, loses_nothing))
    proved require kept_counts

    is_one_call = each_change(before, after, (was, now) => now.calls() == was.calls() + 1)
    kept_one_call = tx.keeps_rule("a topic changes by one call at a time", is_one_call)
    proved require kept_one_call

    is_earned = each_change(before, after, is_evidence_earned)
    kept_evidence = tx.keeps_rule("only a call that a desk resolved is evidence", is_earned)
    proved require kept_evidence

    is_supported = each_change(before, after, is_route_supported)
    kept_route = tx.keeps_rule("a route only changes on strong evidence", is_supported)
    proved require kept_route
  }
}

// Tests each topic that has changed. One that has no row counts as having had no calls.
inline fn each_change(before: Records, after: Records, rule: fn(Tally, Tally) -> Bool) -> Bool {
  after.tallies.all_changes(
    before.tallies,
    (_, was, now) => rule(was else Tally {}, now else Tally {}),
  )
}

fn loses_nothing(was: Tally, now: Tally) -> Bool {
  now.hang_ups >= was.hang_ups
    and now.dropped >= was.dropped
    and now.transfers >= was.transfers
    and now.circles >= was.circles
    and was.resolved_by.all((post, count) => now.resolved_at(post) >= count)
}

fn is_evidence_earned(was: Tally, now: Tally) -> Bool {
  if now.evidence == was.evidence { return true }
  desk = now.evidence.recent.last() else return false
  now.resolved_at(:desk(desk)) > was.resolved_at(:desk(desk))
    and now.evidence.recent == was.evidence.recent.last_items(99) + [desk]
}

// The store doesn't know the helpline's threshold, so this uses the lowest that can be set.
fn is_route_supported(was: Tally, now: Tally) -> Bool {
  if now.evidence.learned == was.evidence.learned { return true }
  desk = now.evidence.learned else return false
  support = now.evidence.recent.count(other => other == desk)
  support >= 2 and 3 * support >= 2 * now.evidence.recent.size
}

pub const database = saved_state.Database<Records>.new()

pub fn Records.new() -> Records { Records {} }

pub fn Records.tally(self, topic: Topic) -> Tally {
  // A topic only starts afresh if nothing has been saved for it.
  claim identical(result, @tallies.row(topic) else Tally {})

  @tallies.get(topic) else Tally {}
}

// The count for the call's outcome is one higher, and no other outcome's has changed.
spec fn is_counted_once(before: Tally, after: Tally, ended: EndedCall) -> Bool {
  after.hang_ups == before.hang_ups + Int(ended.outcome is :hung_up)
    and after.dropped == before.dropped + Int(ended.outcome is :dropped)
    and every post: Post {
      (after.resolved_by.get(post) else 0)
        == (before.resolved_by.get(post) else 0) + Int(ended.outcome == :resolved(post))
    }
    and after.transfers == before.transfers + ended.call.transfers
    and after.circles == before.circles + Int(ended.call.has_circled)
}

// A call that a desk resolved is evidence for that desk, unless it was moved there. No other is.
spec fn is_learned_from(
  before: Evidence,
  after: Evidence,
  ended: EndedCall,
  threshold: Int,
) -> Bool {
  :resolved(:desk(desk)) = ended.outcome else return identical(after, before)
  if ended.call.was_moved { return identical(after, before) }
  after.recent == before.recent.last_items(99) + [desk]
    and if evidence.is_strong(after.recent, desk, threshold) {
      after.learned == desk
    } else {
      after.learned == before.learned
    }
}

pub fn Records.add(edit self, ended: EndedCall, threshold: Threshold) {
  // **Counting.** A call is added to what's saved for its own topic, and changes no other topic.
  claim @tallies.differs_only_at(old @tallies, ended.call.topic)
  claim is_counted_once((old self).tally(ended.call.topic), @tally(ended.call.topic), ended)
  claim is_learned_from(
    (old self).tally(ended.call.topic).evidence,
    @tally(ended.call.topic).evidence,
    ended,
    threshold,
  )

  var tally = @tally(ended.call.topic)
  tally.add(ended, threshold)
  @tallies.put(ended.call.topic, tally)
}

fn Tally.add(edit self, ended: EndedCall, threshold: Threshold) {
  // **Hang-ups.** A call that wasn't resolved is never counted as one that was.
  claim if ended.outcome is not :resolved(_) { identical(@resolved_by, old @resolved_by) }
  claim is_counted_once(old self, self, ended)
  claim @resolved_by.values().sum()
    == (old @resolved_by).values().sum() + Int(ended.outcome is :resolved(_))
  claim is_learned_from(old @evidence, @evidence, ended, threshold)

  @transfers += ended.call.transfers
  if ended.call.has_circled { @circles += 1 }
  match ended.outcome {
    :resolved(post) => {
      @resolved_by.get_or_insert(post, 0) += 1

      // A desk that a call was moved to was only covering for another.
      if post is :desk(desk) and not ended.call.was_moved { @evidence.add(desk, threshold) }
    }
    :hung_up => @hang_ups += 1
    :dropped => @dropped += 1
  }
}

// Returns the desk that a new call goes to.
pub fn Tally.first_desk(self, route: Route, helpline: Helpline) -> Desk {
  claim if @evidence.learned is some(desk) and helpline.desks.has(desk) {
    result == desk
  } else {
    result == route.menu_desk
  }

  // Nothing that was learned can send a caller to a desk that doesn't exist.
  claim if helpline.desks.has(route.menu_desk) { helpline.desks.has(result) }

  match @evidence.learned {
    some(desk) if helpline.desks.has(desk) => desk  // The desk may have closed since.
    else => route.menu_desk
  }
}

// The switchboard hands over an ended call once, and a failed save may still have reached the disk.
// So this doesn't retry: evidence can be lost, but it's never counted twice.
pub fn save(ended: EndedCall, threshold: Threshold) {
  database.change(rules.no_caller(), (records, _) => records.add(ended, threshold)) catch e {
    Log.line("a call about {ended.call.topic} may not have been counted: {e}")
  }
}
