// The terms that the switchboard's claims use. None of this runs.
part of switchboard

// ## What's true between changes

// A new switchboard is sound, and each change that's kept leaves it so. It isn't a claim on the
// type, since the helpers pass the switchboard around halfway through a change.
spec fn Switchboard.is_sound(self) -> Bool { @is_consistent() and @has_no_needless_wait(none) }

spec fn Switchboard.is_consistent(self) -> Bool {
  @has_distinct_lines()
    and @calls_match_lines()
    and @lines_match_calls()
    and @calls_match_codes()
    and @codes_match_calls()
    and @calls_match_staff()
    and @staff_match_calls()
}

// No line is both a caller's and an agent's, and the next one that's opened is nobody's.
spec fn Switchboard.has_distinct_lines(self) -> Bool {
  every line: LineId {
    if @callers.has(line) or @agents.has(line) {
      @callers.has(line) != @agents.has(line) and Int(line) <= @outboxes.lines_opened
    }
  }
}

// A call's line leads to it, and the next caller's id is nobody's.
spec fn Switchboard.calls_match_lines(self) -> Bool {
  every caller: CallerId {
    if @calls.get(caller) is some(call) {
      Int(caller) <= @outboxes.lines_opened
        and (if call.line() is some(line) { @callers.get(line) == caller })
    }
  }
}

// **One voice.** No line speaks for a caller but the one that their call has.
spec fn Switchboard.lines_match_calls(self) -> Bool {
  every line: LineId {
    if @callers.get(line) is some(caller) { @calls.get(caller)?.line() == line }
  }
}

// A call's code leads to it.
spec fn Switchboard.calls_match_codes(self) -> Bool {
  every caller: CallerId {
    if @calls.get(caller) is some(call) { @codes.get(call.code) == caller }
  }
}

// A code leads to no call but the one that it was issued for, and only while that lasts.
spec fn Switchboard.codes_match_calls(self) -> Bool {
  every code: Code {
    if @codes.get(code) is some(caller) { @calls.get(caller)?.code == code }
  }
}

spec fn Switchboard.is_serving(self, line: LineId, post: Post, caller: CallerId) -> Bool {
  @agents.get(line) is some(agent) and agent.post == post and agent.status == :on_call(caller)
}

// A call's agent is signed in at its desk, its senior as a senior, and neither is on another call.
spec fn Switchboard.calls_match_staff(self) -> Bool {
  every caller: CallerId {
    if @calls.get(caller) is some(call) {
      (if call.agent is some(agent) { @is_serving(agent, :desk(call.desk), caller) })
        and (if call.senior is some(senior) { @is_serving(senior, :senior, caller) })
    }
  }
}

spec fn Switchboard.is_staff_on(self, line: LineId, caller: CallerId) -> Bool {
  @calls.get(caller) is some(call) and (call.agent == line or call.senior == line)
}

// An agent's commands only act on a call that they're on.
spec fn Switchboard.staff_match_calls(self) -> Bool {
  every line: LineId {
    if @agents.get(line) is some(agent) and agent.status is :on_call(caller) {
      @is_staff_on(line, caller)
    }
  }
}

spec fn Switchboard.is_ready(self, line: LineId, post: Post) -> Bool {
  @agents.get(line) is some(agent) and agent.post == post and agent.status is :ready(_)
}

spec fn Switchboard.queue_of(self, caller: CallerId) -> Post? {
  if @calls.get(caller) is some(call) { call.waiting_for() } else { none }
}

spec fn Switchboard.could_answer(self, line: LineId, caller: CallerId) -> Bool {
  @queue_of(caller) is some(post) and @is_ready(line, post)
}

// No caller waits while someone who could answer is ready, apart from this one, if it's given.
spec fn Switchboard.has_no_needless_wait(self, except: CallerId?) -> Bool {
  every caller: CallerId {
    every line: LineId { caller == except or not @could_answer(line, caller) }
  }
}

// ## What a change may do

// The record is that of the same call, which has been transferred once at most.
spec fn is_same_call(was: Call, now: Call) -> Bool {
  now.since == was.since
    and now.topic == was.topic
    and now.code == was.code
    and if now.desk == was.desk {
      now.left == was.left
        and now.transfers == was.transfers
        and now.has_circled == was.has_circled
        and now.was_moved == was.was_moved
        and (now.has_met_agent == was.has_met_agent or now.agent is not none)
    } else {
      now.left == was.left + [was.desk]
        and now.transfers == was.transfers + 1
        and not now.was_moved
        and is_new_at_desk(was, now)
    }
}

// The call has just come to its desk, which makes a circle if the caller had left that one before.
spec fn is_new_at_desk(was: Call, now: Call) -> Bool {
  now.has_circled == (was.has_circled or was.left.has(now.desk))
    and (not now.has_met_agent or now.agent is not none)
}

spec fn keeps_records(before: Switchboard, after: Switchboard) -> Bool {
  every caller: CallerId {
    if before.calls.get(caller) is some(was) and after.calls.get(caller) is some(now) {
      is_same_call(was, now)
    }
  }
}

// Both have the same callers, apart from this one, if it's given.
spec fn keeps_callers(before: Switchboard, after: Switchboard, except: CallerId?) -> Bool {
  every caller: CallerId {
    caller == except or after.calls.has(caller) == before.calls.has(caller)
  }
}

// The caller's record was taken off the switchboard, and handed over as it was.
spec fn hands_over(
  before: Switchboard,
  after: Switchboard,
  caller: CallerId,
  ended: EndedCall,
) -> Bool {
  before.calls.get(caller) == ended.call
    and not after.calls.has(caller)
    and keeps_callers(before, after, caller)
}

// Nobody who called earlier is waiting for the post.
spec fn Switchboard.has_nobody_ahead(self, caller: CallerId, post: Post) -> Bool {
  every other: CallerId {
    if @queue_of(other) == post { caller <= other }
  }
}

spec fn serves_in_order(before: Switchboard, after: Switchboard) -> Bool {
  every caller: CallerId {
    if after.calls.get(caller) is some(now) {
      was = before.calls.get(caller)
      (now.agent is none
          or now.agent == was?.agent
          or after.has_nobody_ahead(caller, :desk(now.desk)))
        and (now.senior is none
          or now.senior == was?.senior
          or after.has_nobody_ahead(caller, :senior))
    }
  }
}

// No caller, apart from this one, has a question to answer that they didn't have before.
spec fn asks_nobody(before: Switchboard, after: Switchboard, except: CallerId?) -> Bool {
  every caller: CallerId {
    if caller != except and after.calls.get(caller) is some(now) {
      now.resolver is none or now.resolver == before.calls.get(caller)?.resolver
    }
  }
}

// Nothing has been said on any call whose caller can now say yes.
spec fn talks_over_no_question(before: Switchboard, after: Switchboard) -> Bool {
  every caller: CallerId {
    if after.calls.get(caller)?.resolver is not none {
      identical(after.conversations.get(caller), before.conversations.get(caller))
    }
  }
}

// A yes would now credit the call's desk if its agent is on the call, and otherwise the seniors.
spec fn asks(before: Switchboard, after: Switchboard, caller: CallerId) -> Bool {
  asks_nobody(before, after, caller)
    and before.calls.get(caller) is some(was)
    and after.calls.get(caller) is some(now)
    and if was.agent is none { now.resolver == :senior } else { now.resolver == :desk(was.desk) }
}

spec fn Switchboard.may_transfer(self, caller: CallerId, to: Desk) -> Bool {
  @desks.has(to) and @calls.get(caller)?.desk != to
}

spec fn Switchboard.has_arrived(self, caller: CallerId, desk: Desk) -> Bool {
  @calls.get(caller) is some(call) and call.desk == desk and call.resolver is none
}

// An agent who stays on a call has the clock that they had, and one who joins has a running one.
// That's so of every call but this one, if it's given.
spec fn keeps_agent_clocks(before: Switchboard, after: Switchboard, except: CallerId?) -> Bool {
  every caller: CallerId {
    if caller != except and after.calls.get(caller) is some(now) and now.agent is not none {
      was = before.calls.get(caller)
      if now.agent == was?.agent {
        now.clocks.agent == was?.clocks.agent
      } else {
        now.clocks.agent is not none
      }
    }
  }
}

// If the call has an agent, their clock is running. If it was already, it hasn't been restarted.
spec fn runs_agent_clock(before: Switchboard, after: Switchboard, caller: CallerId) -> Bool {
  keeps_agent_clocks(before, after, caller)
    and before.calls.get(caller) is some(was)
    and after.calls.get(caller) is some(now)
    and (now.agent is none or now.clocks.agent is not none)
    and (was.clocks.agent is none or now.clocks.agent == was.clocks.agent)
}

spec fn stops_agent_clock(before: Switchboard, after: Switchboard, caller: CallerId) -> Bool {
  keeps_agent_clocks(before, after, caller) and after.calls.get(caller)?.clocks.agent is none
}

// A senior who stays on the call has the clock that they had, and one who joins has a running one.
spec fn keeps_senior_clock(was: Call?, now: Call) -> Bool {
  now.senior is none
    or if now.senior == was?.senior {
      now.clocks.senior == was?.clocks.senior
    } else {
      now.clocks.senior is not none
    }
}

// That's so of every call, except that the senior on `answered`, if it's given, now owes nothing.
spec fn keeps_senior_clocks(before: Switchboard, after: Switchboard, answered: LineId?) -> Bool {
  every caller: CallerId {
    if after.calls.get(caller) is some(now) {
      if answered is not none and now.senior == answered {
        now.clocks.senior is none
      } else {
        keeps_senior_clock(before.calls.get(caller), now)
      }
    }
  }
}

// The caller to whom the agent or senior on this line has owed an answer for `limit` or longer.
spec fn Switchboard.overdue_call(
  self,
  line: LineId,
  limit: Duration,
  now: MonotonicTime,
) -> CallerId? {
  some(:on_call(caller)) = @agents.get(line)?.status else return none
  call = try @calls.get(caller)
  since = try if call.agent == line { call.clocks.agent } else { call.clocks.senior }
  if @is_staff_on(line, caller) and now - since >= limit { caller } else { none }
}

// They're away, and the call goes on without them, with the same desk and question. An agent leaves
// the senior on it, and a senior leaves the agent, unless it's at a desk that the caller has left.
spec fn takes_off(before: Switchboard, after: Switchboard, line: LineId, caller: CallerId) -> Bool {
  has_new_status(before, after, line, :away)
    and before.calls.get(caller) is some(was)
    and after.calls.get(caller) is some(now)
    and not after.is_staff_on(line, caller)
    and now.desk == was.desk
    and now.resolver == was.resolver
    and if was.agent == line {
      now.senior == was.senior
    } else {
      was.agent is none or was.left.has(was.desk) or now.agent == was.agent
    }
}

// Each call that goes on has the conversation that it had, apart from this one, if it's given. A
// new call has an empty one.
spec fn keeps_conversations(before: Switchboard, after: Switchboard, except: CallerId?) -> Bool {
  every caller: CallerId {
    if caller != except and after.calls.has(caller) {
      if before.calls.has(caller) {
        identical(after.conversations.get(caller), before.conversations.get(caller))
      } else {
        identical(after.conversations.get(caller), some(Conversation()))
      }
    }
  }
}

// Nothing is sent to anyone but the caller, and the staff who are now on their call.
spec fn only_tells_call(before: Switchboard, after: Switchboard, caller: CallerId) -> Bool {
  every line: LineId {
    before.calls.get(caller)?.line() == line
      or after.calls.get(caller)?.line() == line
      or after.is_staff_on(line, caller)
      or after.outboxes.unsent(line) == before.outboxes.unsent(line)
  }
}

// What's said changes nothing but that call's conversation, question and clock, and what those on
// it are sent.
spec fn changes_only_what_say_may(
  before: Switchboard,
  after: Switchboard,
  caller: CallerId,
) -> Bool {
  identical(after, Switchboard {
    ..before,
    outboxes: after.outboxes,
    calls: after.calls,
    conversations: after.conversations,
  })
    and (identical(after.calls, before.calls) or keeps_desk_and_staff(before, after, caller))
    and keeps_conversations(before, after, caller)
    and only_tells_call(before, after, caller)
}

// Each caller is on the line that they were on, or has been held since the same time.
spec fn keeps_lines(before: Switchboard, after: Switchboard) -> Bool {
  every caller: CallerId {
    if before.calls.get(caller) is some(was) and after.calls.get(caller) is some(now) {
      now.presence == was.presence
    }
  }
}

// The call has the desk and the question that it had, but is now on that line, or is held.
spec fn sets_presence(
  before: Switchboard,
  after: Switchboard,
  caller: CallerId,
  to: Presence,
) -> Bool {
  before.calls.get(caller) is some(was)
    and after.calls.get(caller) is some(now)
    and is_same_call(was, now)
    and now.presence == to
    and now.desk == was.desk
    and now.resolver == was.resolver
    and keeps_other_calls(before, after, caller)
}

// The staff are where they were, and have been sent nothing.
spec fn leaves_staff_alone(before: Switchboard, after: Switchboard) -> Bool {
  every line: LineId {
    after.agents.get(line) == before.agents.get(line)
      and if before.agents.has(line) { after.outboxes.unsent(line) == before.outboxes.unsent(line) }
  }
}

// The call, held or not, lacks nobody but an agent of this desk.
spec fn is_queued_for(call: Call, desk: Str) -> Bool {
  call.desk == desk
    and call.agent is none
    and (call.senior is not none or not call.left.has(call.desk))
}

// The record is that of the same call, which a manager has sent to this desk.
spec fn is_moved_call(was: Call, now: Call, to: Str) -> Bool {
  now.since == was.since
    and now.topic == was.topic
    and now.code == was.code
    and now.presence == was.presence
    and now.transfers == was.transfers
    and now.desk == to
    and now.was_moved
    and now.resolver is none
    and is_new_at_desk(was, now)
    and (was.senior is none or now.senior == was.senior)
    and (now.agent is none or now.clocks.agent is not none)
    and keeps_senior_clock(was, now)
    and if was.has_met_agent { now.left == was.left + [was.desk] } else { now.left == was.left }
}

// The calls that were queued for one desk have been moved to the other, and no other has changed.
spec fn moves_queue(before: Switchboard, after: Switchboard, from: Str, to: Str) -> Bool {
  every caller: CallerId {
    if before.calls.get(caller) is some(was) and is_queued_for(was, from) {
      after.calls.get(caller) is some(now) and is_moved_call(was, now, to)
    } else {
      after.calls.get(caller) == before.calls.get(caller)
    }
  }
}

// Every call goes on, with everyone who was on it.
spec fn parts_nobody(before: Switchboard, after: Switchboard) -> Bool {
  every caller: CallerId {
    if before.calls.get(caller) is some(was) {
      after.calls.get(caller) is some(now)
        and now.presence == was.presence
        and (was.agent is none or now.agent == was.agent)
        and (was.senior is none or now.senior == was.senior)
    }
  }
}

// ## What the helpers do

spec fn Switchboard.is_queue_of(self, callers: [CallerId], desk: Desk) -> Bool {
  every caller: CallerId {
    callers.has(caller) == (@calls.get(caller) is some(call) and is_queued_for(call, desk))
  }
}

// These callers have been moved to the desk, and no other call has changed.
spec fn moves_calls(
  before: Switchboard,
  after: Switchboard,
  callers: [CallerId],
  to: Desk,
) -> Bool {
  every caller: CallerId {
    if callers.has(caller) {
      before.calls.get(caller) is some(was)
        and after.calls.get(caller) is some(now)
        and is_moved_call(was, now, to)
    } else {
      after.calls.get(caller) == before.calls.get(caller)
    }
  }
}

// Only this call's record has changed, and it's still there.
spec fn changes_one_call(before: Switchboard, after: Switchboard, caller: CallerId) -> Bool {
  before.calls.get(caller) is some(was)
    and after.calls.get(caller) is some(now)
    and is_same_call(was, now)
    and now.presence == was.presence
    and keeps_other_calls(before, after, caller)
}

spec fn keeps_other_calls(before: Switchboard, after: Switchboard, caller: CallerId) -> Bool {
  every other: CallerId {
    other == caller or after.calls.get(other) == before.calls.get(other)
  }
}

// The call's staff are away, and everyone else is as they were.
spec fn releases_staff(before: Switchboard, after: Switchboard, caller: CallerId) -> Bool {
  every line: LineId {
    if before.is_staff_on(line, caller) {
      has_new_status(before, after, line, :away)
    } else {
      after.agents.get(line) == before.agents.get(line)
    }
  }
}

// The call is where it was, with the same staff and no new question.
spec fn keeps_desk_and_staff(before: Switchboard, after: Switchboard, caller: CallerId) -> Bool {
  changes_one_call(before, after, caller)
    and before.calls.get(caller) is some(was)
    and after.calls.get(caller) is some(now)
    and now.desk == was.desk
    and now.agent == was.agent
    and now.senior == was.senior
    and (now.resolver is none or now.resolver == was.resolver)
}

// The call is where it was, without whoever is on this line. If that's its senior, at a desk that
// the caller has left, it has lost its agent too.
spec fn loses_staff(
  before: Switchboard,
  after: Switchboard,
  caller: CallerId,
  line: LineId,
) -> Bool {
  changes_one_call(before, after, caller)
    and before.calls.get(caller) is some(was)
    and after.calls.get(caller) is some(now)
    and now.desk == was.desk
    and now.resolver == was.resolver
    and (if was.senior == line {
      now.senior is none
    } else {
      now.senior == was.senior and now.clocks.senior == was.clocks.senior
    })
    and if was.agent == line or (was.senior == line and was.left.has(was.desk)) {
      now.agent is none
    } else {
      now.agent == was.agent and now.clocks.agent == was.clocks.agent
    }
}

// The call is where it was, but may have gained staff who were ready.
spec fn only_adds_staff(before: Switchboard, after: Switchboard, caller: CallerId) -> Bool {
  changes_one_call(before, after, caller)
    and before.calls.get(caller) is some(was)
    and after.calls.get(caller) is some(now)
    and now.desk == was.desk
    and now.resolver == was.resolver
    and keeps_senior_clock(was, now)
    and ((now.agent == was.agent and now.clocks.agent == was.clocks.agent)
      or (was.agent is none
        and now.agent is some(agent)
        and now.clocks.agent is not none
        and before.is_ready(agent, :desk(was.desk))))
    and (now.senior == was.senior
      or (was.waiting_for() == :senior
        and now.senior is some(senior)
        and before.is_ready(senior, :senior)))
    and every line: LineId {
      after.agents.get(line) == before.agents.get(line)
        or (before.agents.get(line)?.status is some(:ready(_))
          and has_new_status(before, after, line, :on_call(caller)))
    }
}

// The call has gained all the staff that it could, and has passed nobody in a queue.
spec fn finds_staff(before: Switchboard, after: Switchboard, caller: CallerId) -> Bool {
  only_adds_staff(before, after, caller)
    and (if before.is_consistent() { after.is_consistent() })
    and (every line: LineId { not after.could_answer(line, caller) })
    and if before.has_no_needless_wait(caller) {
      after.has_no_needless_wait(none) and serves_in_order(before, after)
    }
}

// The agent on this line is still signed in at their post, and now has this status.
spec fn has_new_status(
  before: Switchboard,
  after: Switchboard,
  line: LineId,
  status: Status,
) -> Bool {
  before.agents.get(line) is some(was)
    and after.agents.get(line) is some(now)
    and now.post == was.post
    and now.status == status
}

spec fn keeps_other_agents(before: Switchboard, after: Switchboard, line: LineId) -> Bool {
  every other: LineId {
    other == line or after.agents.get(other) == before.agents.get(other)
  }
}

// Whoever is ready was ready before, at the same post.
spec fn readies_nobody(before: Switchboard, after: Switchboard) -> Bool {
  every line: LineId {
    if after.agents.get(line)?.status is some(:ready(_)) {
      after.agents.get(line) == before.agents.get(line)
    }
  }
}
