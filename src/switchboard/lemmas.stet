// Arguments that the switchboard's proofs need spelled out. None of this runs.
part of switchboard

// Someone becomes ready, and then takes the first call in their queue. It's a lemma so that the
// search doesn't have the rest of `is_sound` to get lost in.
proof fn serving_the_first_is_fair(
  before: Switchboard,
  ready: Switchboard,
  after: Switchboard,
  line: LineId,
  caller: CallerId,
) {
  require before.has_no_needless_wait(none)
  require identical(ready.calls, before.calls) and keeps_other_agents(before, ready, line)
  require ready.agents.get(line) is some(agent) and ready.has_nobody_ahead(caller, agent.post)
  require only_adds_staff(ready, after, caller)
  require after.agents.get(line)?.status == :on_call(caller)
  require every other: LineId { not after.could_answer(other, caller) }
  claim after.has_no_needless_wait(none) and serves_in_order(before, after)
}

// A caller who is moved into a queue is behind all who have been served by the same move.
proof fn moving_in_order_is_fair(
  before: Switchboard,
  midway: Switchboard,
  after: Switchboard,
  moved: [CallerId],
  caller: CallerId,
  to: Desk,
) {
  require every earlier in moved { earlier <= caller }
  require moves_calls(before, midway, moved, to) and serves_in_order(before, midway)
  require midway.calls.get(caller)?.desk != to
  require keeps_other_calls(midway, after, caller) and serves_in_order(midway, after)
  claim serves_in_order(before, after)
}
