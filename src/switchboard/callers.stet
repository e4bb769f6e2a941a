// Placing a call, and a caller's commands.
part of switchboard

// Puts a new call in its desk's queue, and returns the caller's line.
pub fn Switchboard.place_call(edit self, edit tx: Tx, topic: Topic, desk: Desk) -> LineId {
  claim keeps_callers(old self, self, @callers.get(result))

  // Only the new caller is sent the code.
  claim Switchboard.issue_code(line: result) called and Switchboard.issue_code.calls.size == 1

  // A new caller is behind all the others.
  claim if (old self).is_consistent() {
    @callers.get(result) is some(caller)
      and @calls.get(caller) is some(placed)
      and placed.line() == result
      and placed.topic == topic
      and placed.desk == desk
      and placed.left.is_empty()
      and placed.transfers == 0
      and not placed.has_circled
      and not placed.was_moved
      and placed.has_met_agent == (placed.agent is not none)
      and every other: CallerId {
        if (old @calls).has(other) { other < caller }
      }
  }

  line = @outboxes.open()
  caller = CallerId(Int(line))
  code = @issue_code(edit tx, caller, line)
  @calls.put(caller, Call(line, code, topic, desk, Clock.monotonic()))
  @conversations.put(caller, Conversation())
  @callers.put(line, caller)
  prove if (old self).is_sound() { @is_consistent() and @has_no_needless_wait(caller) } by {
    sound_part_by_part(old self, self, caller)
  }

  @find_staff(edit tx, caller)
  line
}

fn Switchboard.issue_code(edit self, edit tx: Tx, caller: CallerId, line: LineId) -> Code {
  claim not (old @codes).has(result)
  claim @outboxes.differs_only_at(old @outboxes, line)

  var code = Code.draw()
  while @codes.has(code) { code = Code.draw() }
  @codes.put(code, caller)
  @outboxes.confide(edit tx, line, :code(code))
  code
}

// Like the other commands' functions, this returns the call if the command ended it.
pub fn Switchboard.run_for_caller(
  edit self,
  edit tx: Tx,
  line: LineId,
  command: CallerCommand,
) -> EndedCall? {
  spec sender = (old @callers).get(line)

  // A line that has been replaced, or whose call is over, can do nothing.
  claim if sender is none { succeeds and result is none and identical(self, old self) }

  // **Hang-ups.** A call is only resolved by its caller's yes.
  claim if succeeds and result?.outcome is some(:resolved(_)) { command is :yes }
  claim if succeeds and result is some(ended) {
    command is :yes or (command is :hang_up and ended.outcome is :hung_up)
  }

  // **Credit.** A yes is refused unless they've been asked. It credits the post that RESOLVE noted.
  claim if command is :yes and sender is some(caller) and (old @calls).get(caller) is some(was) {
    if was.resolver is some(post) {
      succeeds and result?.outcome == :resolved(post)
    } else {
      fails :not_asked
    }
  }

  claim if succeeds and command is :no and sender is some(caller) {
    @calls.get(caller)?.resolver is none
  }

  claim if succeeds {
    if result is some(ended) {
      sender is some(caller) and hands_over(old self, self, caller, ended)
    } else {
      keeps_callers(old self, self, none)
    }
  }

  claim if succeeds {
    if command is :say(_) and sender is some(caller) {
      changes_only_what_say_may(old self, self, caller)
    } else {
      keeps_conversations(old self, self, none)
    }
  }

  claim if succeeds {
    if command is :say(_) | :no and sender is some(caller) {
      runs_agent_clock(old self, self, caller)
    } else {
      keeps_agent_clocks(old self, self, none)
    }
  }

  // It was dropped or replaced, and they've been told.
  caller = @callers.get(line) else return none
  call = @calls.at(caller)
  match command {
    :press(_) => fail Refusal.no_such_choice
    :say(words) => @say(edit tx, caller, line, Remark { speaker: :caller, words })
    :yes => {
      outcome = Outcome.resolved(call.resolver else fail Refusal.not_asked)
      return @end_call(edit tx, caller, outcome)
    }
    :no => {
      if call.resolver is none { fail Refusal.not_asked }
      @calls.at_to_edit(caller).withdraw_question()
      @calls.at_to_edit(caller).note_prompt(Clock.monotonic())
      @tell_call(edit tx, caller, :unresolved)
    }
    :hang_up => return @end_call(edit tx, caller, :hung_up)
  }

  none
}
