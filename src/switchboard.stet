// The calls in progress. None of this is saved, since a call ends with its connection. Each change
// runs on a draft, so a command that's refused partway leaves nothing behind.
import shared_state { SharedState, Table, Tx, Visitor }
import ./call { Call }
import ./names { LineId }
import ./outboxes { Outboxes }
import ./protocol { CallerCommand, Refusal }

pub shared port Live = SharedState<Switchboard>

pub type Switchboard {
  pub outboxes: Outboxes = Outboxes(),
  calls: Table<LineId, Call> = Table(),  // by the caller's line
  max_calls: Int,
}

fn Switchboard.visit_tables(edit self, edit visitor: Visitor) {
  @outboxes.visit_tables(edit visitor)
  @calls.visit(edit visitor)
}

pub fn new(max_calls: Int) -> SharedState<Switchboard> {
  shared_state.new(Switchboard { max_calls }, Switchboard.visit_tables)
}

// ## Callers

// Puts a new call in its desk's queue. Returns the caller's line, or none if there's no room.
pub fn Switchboard.place_call(edit self, edit tx: Tx, call: Call) -> LineId? {
  if @calls.size() >= @max_calls { return none }
  caller = @outboxes.open()
  @calls.put(caller, call)
  @outboxes.tell(edit tx, caller, :wait(call.desk))
  caller
}

pub fn Switchboard.run_for_caller(edit self, edit tx: Tx, caller: LineId, command: CallerCommand) {
  match command {
    :press(_) => fail Refusal.no_such_choice
    :hang_up => {
      @calls.remove(caller)
      @outboxes.tell(edit tx, caller, :bye(:hung_up))
    }
  }
}

// ## Lost connections

// Forgets a line whose connection has ended. It's safe to repeat.
pub fn Switchboard.disconnect(edit self, line: LineId) {
  @calls.remove(line)
  @outboxes.close(line)
}
