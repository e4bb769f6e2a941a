// Signing in and out, and the commands of agents and seniors.
part of switchboard

// Returns the agent's line. It replaces any earlier one of theirs, whose connection may be dead.
pub fn Switchboard.sign_in(edit self, edit tx: Tx, name: Name, post: Post) -> LineId {
  claim @agents.get(result) == Agent { name, post }
  claim if (old self).is_sound() { not (old @agents).has(result) }

  if @agents.keys_where((_, agent) => agent.name == name).first() is some(earlier) {
    @sign_out(edit tx, earlier)
    @outboxes.tell(edit tx, earlier, :bye(:replaced))
  }

  line = @outboxes.open()
  @agents.put(line, Agent { name, post })
  @outboxes.tell(edit tx, line, :welcome(name, post.title()))
  line
}

fn Switchboard.sign_out(edit self, edit tx: Tx, line: LineId) {
  claim keeps_callers(old self, self, none) and keeps_records(old self, self)
  claim asks_nobody(old self, self, none) and keeps_lines(old self, self)
  claim if (old self).is_sound() { keeps_agent_clocks(old self, self, none) }
  claim if (old self).is_sound() { keeps_senior_clocks(old self, self, none) }
  claim if (old self).is_sound() { @is_sound() and serves_in_order(old self, self) }

  agent = copy @agents.at(line)
  @agents.remove(line)
  :on_call(caller) = agent.status else return
  @go_on_without(edit tx, caller, line, agent.speaker())

  prove changes_one_call(old self, self, caller)
  prove if (old self).is_sound() { keeps_agent_clocks(old self, self, none) }
  prove if (old self).is_sound() { @is_consistent() and @has_no_needless_wait(caller) } by {
    sound_part_by_part(old self, self, caller)
  }

  @find_staff(edit tx, caller)
}

// Takes someone who is cut off or silent off the call, with any agent who can't stay without them.
fn Switchboard.go_on_without(edit self, edit tx: Tx, caller: CallerId, line: LineId, who: Speaker) {
  claim loses_staff(old self, self, caller, line)
  claim every other: LineId {
    if other != line and (old self).is_staff_on(other, caller) and not @is_staff_on(other, caller) {
      has_new_status(old self, self, other, :away)
    } else {
      @agents.get(other) == (old @agents).get(other)
    }
  }

  released = @calls.at_to_edit(caller).lose(line)
  @tell_call(edit tx, caller, :left(who))
  if released is some(other) {
    @release(edit tx, other, :senior_lost)
    @tell_call(edit tx, caller, :left(@agents.at(other).speaker()))
  }
}

pub fn Switchboard.run_for_agent(
  edit self,
  edit tx: Tx,
  line: LineId,
  command: AgentCommand,
) -> EndedCall? {
  claim if succeeds and result is some(ended) {
    command is :in_call(:drop) and ended.outcome is :dropped
  }

  claim if succeeds {
    if result is some(ended) {
      (old @agents).get(line)?.status is some(:on_call(caller))
        and hands_over(old self, self, caller, ended)
    } else {
      keeps_callers(old self, self, none)
    }
  }

  // Only RESOLVE asks whether a question is resolved, and it asks this agent's own caller.
  claim if command is :in_call(:resolve)
      and (old @agents).get(line)?.status is some(:on_call(caller)) {
    succeeds
      and asks(old self, self, caller)
      and if @calls.get(caller)?.line() is some(asked) {
        Outboxes.tell(line: asked, notice: :confirm) called
      }
  } else {
    fails or asks_nobody(old self, self, none)
  }

  // A transfer to another desk is never refused, and takes the question back.
  claim if command is :in_call(:transfer(to))
      and (old @agents).get(line)?.status is some(:on_call(caller))
      and (old self).may_transfer(caller, to) {
    succeeds and @has_arrived(caller, to)
  }

  claim if succeeds {
    if command is :in_call(:say(_)) and (old @agents).get(line)?.status is some(:on_call(caller)) {
      changes_only_what_say_may(old self, self, caller)
    } else {
      keeps_conversations(old self, self, none)
    }
  }

  claim if succeeds and (old self).is_sound() {
    if command is :in_call(:say(_) | :resolve)
        and (old @agents).get(line)?.status is some(:on_call(caller)) {
      stops_agent_clock(old self, self, caller)
    } else {
      keeps_agent_clocks(old self, self, none)
    }
  }

  claim if succeeds and (old self).is_sound() {
    if command is :in_call(:say(_) | :resolve | :transfer(_)) {
      keeps_senior_clocks(old self, self, line)
    } else {
      keeps_senior_clocks(old self, self, none)
    }
  }

  agent = copy (@agents.get(line) else return none)  // It was replaced, and they've been told.
  match (command, agent.status) {
    (:in_call(action), :on_call(caller)) => match action {
      :say(words) => @say(edit tx, caller, line, Remark { speaker: agent.speaker(), words })
      :transfer(desk) => @transfer(edit tx, caller, line, desk)
      :resolve => @ask_if_resolved(edit tx, caller, line)
      :drop => return @end_call(edit tx, caller, :dropped)
    }
    (:in_call(_), _) => fail Refusal.no_call
    (:ready | :away, :on_call(_)) => fail Refusal.on_a_call
    (:ready, :ready(_)) => @outboxes.tell(edit tx, line, :ok)  // They keep their turn.
    (:ready, :away) => @make_ready(edit tx, line)
    (:away, _) => {
      @agents.at_to_edit(line).status = :away
      @outboxes.tell(edit tx, line, :ok)
    }
  }

  none
}

fn Switchboard.make_ready(edit self, edit tx: Tx, line: LineId) {
  claim keeps_callers(old self, self, none) and keeps_records(old self, self)
  claim asks_nobody(old self, self, none) and keeps_lines(old self, self)
  claim if (old self).is_sound() { keeps_agent_clocks(old self, self, none) }
  claim if (old self).is_sound() { keeps_senior_clocks(old self, self, none) }
  claim if (old self).is_sound() and (old @agents).get(line)?.status == :away {
    @is_sound() and serves_in_order(old self, self)
  }

  spec was_away = (old self).is_sound() and (old @agents).get(line)?.status == :away
  @agents.at_to_edit(line).status = :ready(Clock.monotonic())
  @outboxes.tell(edit tx, line, :ok)
  prove if was_away { @has_distinct_lines() }
  prove if was_away { @is_consistent() }
  caller = @first_in_queue(@agents.at(line).post) else return
  prove if was_away {
    every other: LineId {
      if @could_answer(other, caller) { other == line }
    }
  }

  spec ready = self
  @find_staff(edit tx, caller)
  prove if was_away { @is_staff_on(line, caller) }
  prove if was_away {
    @has_no_needless_wait(none) and serves_in_order(old self, self)
  } by {
    serving_the_first_is_fair(old self, ready, self, line, caller)
  }
}
