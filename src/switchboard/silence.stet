// Taking off staff who don't answer. src/clocks.stet says who owes an answer, and until when.
part of switchboard

// Takes the agent or senior off their call if they've owed an answer for `limit`. Returns how soon
// that could next be so. A clock that starts later also runs out later, so nothing has to wake
// whoever waits.
pub fn Switchboard.check_clock(
  edit self,
  edit tx: Tx,
  line: LineId,
  limit: Duration,
  now: MonotonicTime,
) -> Duration {
  // **No answer.** Whoever's time is up is taken off. Otherwise nothing happens.
  claim if (old self).overdue_call(line, limit, now) is some(caller) {
    if (old self).is_sound() {
      takes_off(old self, self, line, caller)
        and Outboxes.tell(line: line, notice: :end(:no_answer)) called
    }
  } else {
    identical(self, old self)
  }

  some(:on_call(caller)) = @agents.get(line)?.status else return limit
  silence = now - (@calls.at(caller).owed_by(line) else return limit)
  if silence < limit { return limit - silence }

  prove if (old self).is_sound() { @is_staff_on(line, caller) }
  @take_off(edit tx, caller, line)
  prove keeps_agent_clocks(old self, self, none)
  @find_staff(edit tx, caller)
  prove keeps_other_calls(old self, self, caller)

  // They're away, so they can't be among those who have just joined.
  prove if (old self).is_sound() {
    has_new_status(old self, self, line, :away) and not @is_staff_on(line, caller)
  }

  limit
}

fn Switchboard.take_off(edit self, edit tx: Tx, caller: CallerId, line: LineId) {
  claim loses_staff(old self, self, caller, line)
  claim if (old self).is_sound() and (old self).is_staff_on(line, caller) {
    @is_consistent()
      and @has_no_needless_wait(caller)
      and takes_off(old self, self, line, caller)
      and ((old @calls).get(caller)?.agent != line or @queue_of(caller) is some(:desk(_)))
  }

  @release(edit tx, line, :no_answer)
  @go_on_without(edit tx, caller, line, @agents.at(line).speaker())
  spec was_sound = (old self).is_sound() and (old self).is_staff_on(line, caller)
  prove if was_sound { @is_consistent() and @has_no_needless_wait(caller) } by {
    sound_part_by_part(old self, self, caller)
  }
}
