// Arguments that the switchboard's proofs need spelled out. None of this runs.
part of switchboard

// After a change to one call, the switchboard is sound again, except that this call may have staff
// to find. The prover gets lost if it's asked for all of `is_consistent` at once, so this lists the
// parts, and has it show them one at a time wherever it's used.
proof fn sound_part_by_part(before: Switchboard, after: Switchboard, caller: CallerId) {
  require before.has_no_needless_wait(none)
  require keeps_other_calls(before, after, caller)
  require readies_nobody(before, after)
  require after.has_distinct_lines()
  require after.calls_match_lines()
  require after.lines_match_calls()
  require after.calls_match_codes()
  require after.codes_match_calls()
  require after.calls_match_staff()
  require after.staff_match_calls()
  claim after.is_consistent() and after.has_no_needless_wait(caller)
}

// A senior is on one call at most, so their answer can't stop a clock on any other.
proof fn answering_affects_one_call(
  before: Switchboard,
  after: Switchboard,
  caller: CallerId,
  from: LineId,
) {
  require before.calls_match_staff() and before.is_staff_on(from, caller)
  require keeps_other_calls(before, after, caller)
  require after.calls.get(caller) is some(now)
    and if now.senior == from {
      now.clocks.senior is none
    } else {
      keeps_senior_clock(before.calls.get(caller), now)
    }

  claim keeps_senior_clocks(before, after, from)
}

// Someone becomes ready, and then takes the first call in their queue. It's a lemma so that the
// search doesn't have the rest of `is_sound` to get lost in.
proof fn serving_the_first_is_fair(
  before: Switchboard,
  ready: Switchboard,
  after: Switchboard,
  line: LineId,
  caller: CallerId,
) {
  require before.has_no_needless_wait(none)
  require identical(ready.calls, before.calls) and keeps_other_agents(before, ready, line)
  require ready.agents.get(line) is some(agent) and ready.has_nobody_ahead(caller, agent.post)
  require only_adds_staff(ready, after, caller)
  require after.agents.get(line)?.status == :on_call(caller)
  require every other: LineId { not after.could_answer(other, caller) }
  claim after.has_no_needless_wait(none) and serves_in_order(before, after)
}

// A caller who is moved into a queue is behind all who have been served by the same move.
proof fn moving_in_order_is_fair(
  before: Switchboard,
  midway: Switchboard,
  after: Switchboard,
  moved: [CallerId],
  caller: CallerId,
  to: Desk,
) {
  require every earlier in moved { earlier <= caller }
  require moves_calls(before, midway, moved, to) and serves_in_order(before, midway)
  require midway.calls.get(caller)?.desk != to
  require keeps_other_calls(midway, after, caller) and serves_in_order(midway, after)
  claim serves_in_order(before, after)
}
