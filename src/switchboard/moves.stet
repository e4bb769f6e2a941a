// A manager's MOVE, which sends one desk's queue to another.
part of switchboard

// Sends the calls that need a desk next, waiting or held, to another desk. Returns how many it
// sent.
pub fn Switchboard.move_queue(edit self, edit tx: Tx, from_name: Str, to_name: Str) -> Size {
  // **Moves.** Just that desk's queue is moved, and any two of the helpline's desks will do.
  claim if not (old @desks).any(desk => desk == from_name)
      or not (old @desks).any(desk => desk == to_name) {
    fails :no_such_desk
  } else if from_name == to_name {
    fails :same_desk
  } else {
    succeeds and moves_queue(old self, self, from_name, to_name)
  }

  claim if fails { identical(self, old self) }

  // A move never ends a call, or takes a caller from someone they're talking to.
  claim parts_nobody(old self, self)

  from = @desk_named(from_name)
  to = @desk_named(to_name)
  if from == to { fail Refusal.same_desk }

  // The earliest go first, since each takes any staff who are ready.
  callers = @callers_queued_for(from)
  for at, caller in callers {
    invariant moves_calls(old self, self, callers[..at], to)
    invariant if (old self).is_sound() { @is_sound() and serves_in_order(old self, self) }

    spec midway = self
    @move_call(edit tx, caller, to)
    prove if (old self).is_sound() { serves_in_order(old self, self) } by {
      moving_in_order_is_fair(old self, midway, self, callers[..at], caller, to)
    }
  }

  callers.size
}

fn Switchboard.callers_queued_for(self, desk: Desk) -> List<CallerId> {
  claim @is_queue_of(result, desk)
  claim every at, caller in result {
    every earlier in result[..at] { earlier <= caller }
  }

  callers = @calls.keys_where((_, call) => call.needed_post() == :desk(desk))
  prove every caller: CallerId {
    if callers.has(caller) {
      @calls.get(caller) is some(call) and is_queued_for(call, desk)
    }
  }

  prove every caller: CallerId {
    if @calls.get(caller) is some(call) and is_queued_for(call, desk) { callers.has(caller) }
  }

  callers.sorted()
}

fn Switchboard.desk_named(self, name: Str) -> Desk {
  @desks.first_where(desk => desk == name) else fail Refusal.no_such_desk
}

// A held call has nobody on it to tell, and is in no queue.
fn Switchboard.move_call(edit self, edit tx: Tx, caller: CallerId, to: Desk) {
  claim (old @calls).get(caller) is some(was)
    and was.desk != to
    and @calls.get(caller) is some(now)
    and is_moved_call(was, now, to)
  claim keeps_other_calls(old self, self, caller)
  claim if (old self).is_sound() { @is_sound() and serves_in_order(old self, self) }

  @calls.at_to_edit(caller).move(to)
  @tell_call(edit tx, caller, :moved(to))
  prove if (old self).is_sound() { @is_consistent() and @has_no_needless_wait(caller) }
  @find_staff(edit tx, caller)
}
