// What happens on a call, and telling those who are on it.
part of switchboard

fn Switchboard.say(edit self, edit tx: Tx, caller: CallerId, from: LineId, remark: Remark) {
  claim before Outboxes.confide(_, _, _, notice) { notice is not :code(_) }
  claim if succeeds { changes_only_what_say_may(old self, self, caller) }
  claim if succeeds and (old self).is_sound() { @is_sound() }
  claim if succeeds and remark.speaker is :caller { runs_agent_clock(old self, self, caller) }
  claim if succeeds and remark.speaker is :staff(_, _) {
    @calls.get(caller)?.resolver is none and stops_agent_clock(old self, self, caller)
  }

  claim if succeeds and (old self).is_sound() {
    if remark.speaker is :staff(_, _) and (old self).is_staff_on(from, caller) {
      keeps_senior_clocks(old self, self, from)
    } else {
      keeps_senior_clocks(old self, self, none)
    }
  }

  if not @conversations.at_to_edit(caller).add(remark) { fail Refusal.conversation_full }

  edit call = @calls.at_to_edit(caller)
  if remark.speaker is :caller {
    call.note_prompt(Clock.monotonic())
  } else {
    call.note_answer(from)
  }

  // These words may be another question, so the caller's next yes may be meant for them.
  if remark.speaker is :staff(_, _) and call.resolver is not none {
    call.withdraw_question()
    @tell_call(edit tx, caller, :withdrawn)
  }

  @send_remark(edit tx, caller, from, remark)
  prove changes_one_call(old self, self, caller)
  prove keeps_desk_and_staff(old self, self, caller)
  prove keeps_agent_clocks(old self, self, caller)
  prove if (old self).is_sound() { @is_sound() } by { sound_part_by_part(old self, self, caller) }
}

// Whoever made the remark only gets OK.
fn Switchboard.send_remark(edit self, edit tx: Tx, caller: CallerId, from: LineId, remark: Remark) {
  claim only_tells_call(old self, self, caller)

  for line in @lines_on_call(caller) {
    @outboxes.confide(edit tx, line, if line == from { :ok } else { :said(remark) })
  }
}

fn Switchboard.transfer(edit self, edit tx: Tx, caller: CallerId, from: LineId, to: Desk) {
  claim succeeds == (old self).may_transfer(caller, to)
  claim if succeeds {
    changes_one_call(old self, self, caller) and @has_arrived(caller, to)
  }

  claim if succeeds { keeps_agent_clocks(old self, self, none) }
  claim if succeeds and (old self).is_sound() { @is_sound() and serves_in_order(old self, self) }
  claim if succeeds and (old self).is_sound() and (old self).is_staff_on(from, caller) {
    keeps_senior_clocks(old self, self, from)
  }

  if not @desks.has(to) { fail Refusal.no_such_desk }
  edit call = @calls.at_to_edit(caller)
  if to == call.desk { fail Refusal.same_desk }
  call.note_answer(from)
  if call.transfer(to) is some(agent) { @release(edit tx, agent, :transferred) }
  @tell_call(edit tx, caller, :moved(to))
  prove if (old self).is_sound() { @is_consistent() and @has_no_needless_wait(caller) } by {
    sound_part_by_part(old self, self, caller)
  }

  spec was_on_call = (old self).is_sound() and (old self).is_staff_on(from, caller)
  prove if was_on_call { not @is_ready(from, :senior) }
  @find_staff(edit tx, caller)
  prove if was_on_call { keeps_senior_clocks(old self, self, from) } by {
    answering_affects_one_call(old self, self, caller, from)
  }
}

fn Switchboard.ask_if_resolved(edit self, edit tx: Tx, caller: CallerId, from: LineId) {
  claim changes_one_call(old self, self, caller) and asks(old self, self, caller)
  claim if (old self).is_sound() { @is_sound() and serves_in_order(old self, self) }
  claim stops_agent_clock(old self, self, caller)
  claim if (old self).is_sound() and (old self).is_staff_on(from, caller) {
    keeps_senior_clocks(old self, self, from)
  }

  edit call = @calls.at_to_edit(caller)
  call.note_answer(from)
  call.ask_if_resolved()
  @tell_call(edit tx, caller, :confirm)
}

// An agent is away after a call. So a line that they meant for it can't reach the next caller.
fn Switchboard.release(edit self, edit tx: Tx, line: LineId, parting: Parting) {
  claim has_new_status(old self, self, line, :away) and keeps_other_agents(old self, self, line)

  @agents.at_to_edit(line).status = :away
  @outboxes.tell(edit tx, line, :end(parting))
}

fn Switchboard.end_call(edit self, edit tx: Tx, caller: CallerId, outcome: Outcome) -> EndedCall {
  claim result.outcome == outcome
  claim hands_over(old self, self, caller, result)
  claim keeps_other_calls(old self, self, caller) and releases_staff(old self, self, caller)
  claim if (old self).is_sound() { @is_sound() }

  (parting, farewell) = match outcome {
    :resolved(_) => (Parting.resolved, Farewell.resolved)
    :hung_up => (Parting.hung_up, Farewell.hung_up)
    :dropped => (Parting.dropped, Farewell.dropped)
  }

  call = copy @calls.at(caller)
  @calls.remove(caller)
  @conversations.remove(caller)
  @held.remove(caller)
  @codes.remove(call.code)
  if call.senior is some(senior) { @release(edit tx, senior, parting) }
  if call.agent is some(agent) { @release(edit tx, agent, parting) }
  if call.line() is some(line) { @dismiss(edit tx, line, farewell) }
  EndedCall(call, outcome)
}

// Says goodbye to a caller's line. Nothing that it sends from now on does anything.
fn Switchboard.dismiss(edit self, edit tx: Tx, line: LineId, farewell: Farewell) {
  @callers.remove(line)
  @outboxes.tell(edit tx, line, :bye(farewell))
}

fn Switchboard.tell_call(edit self, edit tx: Tx, caller: CallerId, notice: Notice) {
  proved require not notice.quotes_a_call()
  claim only_tells_call(old self, self, caller)

  for line in @lines_on_call(caller) { @outboxes.tell(edit tx, line, notice) }
}

fn Switchboard.lines_on_call(self, caller: CallerId) -> List<LineId> {
  call = @calls.at(caller)
  [call.senior, call.agent, call.line()].filter_map(line => line)
}
