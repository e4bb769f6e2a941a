// Holding a call whose caller is cut off, until they come back or their time is up.
part of switchboard

fn Switchboard.hold(edit self, edit tx: Tx, caller: CallerId, line: LineId, now: MonotonicTime) {
  claim sets_presence(old self, self, caller, :held(now)) and releases_staff(old self, self, caller)
  claim if (old self).is_sound() and (old @callers).get(line) == caller { @is_sound() }

  call = copy @calls.at(caller)
  @calls.at_to_edit(caller).hold(now)
  @callers.remove(line)
  @held.push_back(caller)
  if call.senior is some(senior) { @release(edit tx, senior, :caller_lost) }
  if call.agent is some(agent) { @release(edit tx, agent, :caller_lost) }
  spec was_sound = (old self).is_sound() and (old @callers).get(line) == caller
  prove releases_staff(old self, self, caller)
  prove if was_sound { @is_consistent() and @has_no_needless_wait(caller) } by {
    sound_part_by_part(old self, self, caller)
  }
}

pub fn Switchboard.held_calls(self) -> Size { @held.size() }

// Returns how soon a call could have been held for `limit`. One that's held later also runs out
// later, so nothing has to wake whoever waits.
pub fn Switchboard.time_to_expiry(self, limit: Duration, now: MonotonicTime) -> Duration {
  caller = @held.first() else return limit
  :held(since) = @calls.at(caller).presence else panic("the call isn't held")
  limit - (now - since)
}

// Ends the call that has been held longest, if its time is up.
pub fn Switchboard.expire_call(
  edit self,
  edit tx: Tx,
  limit: Duration,
  now: MonotonicTime,
) -> EndedCall? {
  // **Time to return.** No call ends this way until it has been held for the whole limit.
  claim if result is some(ended) {
    ended.outcome is :hung_up and ended.call.presence is :held(since) and now - since >= limit
  }

  claim if (old self).is_consistent() {
    if result is some(ended) {
      (old @codes).get(ended.call.code) is some(caller)
        and hands_over(old self, self, caller, ended)
    } else {
      identical(self, old self)
    }
  }

  if @time_to_expiry(limit, now) > 0s { return none }
  @end_call(edit tx, try @held.first(), :hung_up)
}

// Returns the caller's new line, or none if no call has this code.
pub fn Switchboard.resume(edit self, edit tx: Tx, code: Code) -> LineId? {
  // **Coming back.** A call's code is never refused, and gives its caller that call on a new line.
  claim every caller: CallerId {
    if (old self).is_sound() and (old @calls).get(caller) is some(was) and was.code == code {
      result is some(line)
        and Int(line) > old @outboxes.lines_opened
        and sets_presence(old self, self, caller, :on_line(line))
        and only_tells_call(old self, self, caller)
        and (was.is_held() or leaves_staff_alone(old self, self))
    }
  }

  // Any other code gets no line, and changes nothing.
  claim if result is none { identical(self, old self) }
  claim if result is not none and (old self).is_sound() {
    (old @codes).get(code) is some(caller) and (old @calls).get(caller)?.code == code
  }

  // **Privacy.** It reads only that call's conversation.
  claim before Conversation.each_remark(replayed, _) {
    (old @codes).get(code) is some(caller)
      and identical(some(replayed), (old @conversations).get(caller))
  }

  claim before Outboxes.confide(_, _, _, notice) { notice is not :code(_) }

  caller = try @codes.get(code)
  was = copy @calls.at(caller)
  line = @open_line_for(edit tx, caller)
  @outboxes.tell(edit tx, line, :resumed(was.topic, was.desk))
  @catch_up(edit tx, caller, line)
  if was.is_held() { @connect_ready_staff(edit tx, caller) }
  if was.resolver is not none { @outboxes.tell(edit tx, line, :confirm) }

  // A senior who has stayed on the call already knows who is missing.
  if @calls.at(caller).waiting_for() is some(post) {
    if was.is_held() {
      @tell_call(edit tx, caller, :wait(post))
    } else {
      @outboxes.tell(edit tx, line, :wait(post))
    }
  }

  line
}

// Gives the caller a new line. It replaces any earlier one, whose connection may be dead.
fn Switchboard.open_line_for(edit self, edit tx: Tx, caller: CallerId) -> LineId {
  claim Int(result) > old @outboxes.lines_opened
  claim sets_presence(old self, self, caller, :on_line(result))
  claim (old @calls).get(caller) is some(was)
    and @calls.get(caller) is some(now)
    and now.agent == was.agent
    and now.senior == was.senior
    and now.clocks == was.clocks
  claim only_tells_call(old self, self, caller)
  claim if (old self).is_sound() {
    @is_consistent() and @has_no_needless_wait(caller) and leaves_staff_alone(old self, self)
  }

  if @calls.at(caller).line() is some(earlier) { @dismiss(edit tx, earlier, :replaced) }
  @held.remove(caller)

  line = @outboxes.open()
  @calls.at_to_edit(caller).resume(line)
  @callers.put(line, caller)
  line
}
