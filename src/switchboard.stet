// The calls in progress, and the agents who take them. None of this is saved, since a restart ends
// every call. Each change runs on a draft, so a refused command leaves nothing behind.
//
// This file has the state, and the claims that cover all of its changes. Each part has one kind of
// change, except for the last two, which are only for proofs.
part switchboard/callers, switchboard/staff, switchboard/queues, switchboard/calls
part switchboard/moves, switchboard/silence, switchboard/held_calls
part switchboard/rules, switchboard/lemmas

import shared_state { KeyQueue, SharedState, Table, Tx, Visitor }
import ./call { Call, EndedCall, Outcome, Presence }
import ./code { Code }
import ./conversation { Conversation, Remark, Speaker }
import ./names { CallerId, Desk, LineId, Name, Post, Topic }
import ./outboxes { Outbox, Outboxes }
import ./protocol {
  AgentCommand, CallCommand, CallerCommand, Farewell, Notice, Parting, QueueSize, Refusal,
}

pub shared port Live = SharedState<Switchboard>

// Someone who is signed in to take calls, at a desk or as a senior.
data Agent { name: Name, post: Post, status: Status = :away }
type Status = away | ready(since: MonotonicTime) | on_call(caller: CallerId)

fn Agent.speaker(self) -> Speaker { :staff(@name, @post) }

fn Agent.ready_since(self) -> MonotonicTime {
  :ready(since) = @status else panic("the agent isn't ready")
  since
}

pub type Switchboard {
  outboxes: Outboxes = Outboxes(),
  calls: Table<CallerId, Call> = Table(),
  conversations: Table<CallerId, Conversation> = Table(),  // one for each call
  callers: Table<LineId, CallerId> = Table(),              // who each caller's line speaks for
  codes: Table<Code, CallerId> = Table(),
  held: KeyQueue<CallerId> = KeyQueue(),  // whoever was cut off earliest first
  agents: Table<LineId, Agent> = Table(),
  desks: Frozen<List<Desk>>,
}
  claim every method except [place_call, resume, open_line_for, sign_in] {
    @outboxes.lines_opened == old @outboxes.lines_opened
  }
  // The calls and the staff agree on who is with whom, and no caller waits for someone who's ready.
  claim every pub method {
    if succeeds and (old self).is_sound() { @is_sound() }
  }
  // **One record.** A caller keeps their waiting time, and the list of desks that they've left.
  // `move_queue` claims that itself, since a move isn't a transfer.
  claim every pub method except [move_queue] {
    if succeeds and (old self).is_sound() { keeps_records(old self, self) }
  }
  // No caller comes or goes unnoticed. Each of these methods claims who it adds or hands over.
  claim every pub method except [place_call, run_for_caller, run_for_agent, expire_call] {
    keeps_callers(old self, self, none)
  }
  // **One voice.** Only a lost connection or the call's code changes who speaks for a caller.
  claim every pub method except [disconnect, resume] {
    if succeeds and (old self).is_sound() { keeps_lines(old self, self) }
  }
  // **First come, first served.** Nobody is connected ahead of an earlier caller in their queue.
  claim every pub method {
    if succeeds and (old self).is_sound() { serves_in_order(old self, self) }
  }
  // **Asked first.** Only an agent's or a senior's command can put the question to a caller.
  claim every pub method except [run_for_agent] {
    if succeeds { asks_nobody(old self, self, none) }
  }
  // **The last word.** The staff never add to a conversation and leave its question standing.
  claim every pub method except [run_for_caller] {
    if succeeds and (old self).is_sound() { talks_over_no_question(old self, self) }
  }
  // **The agent's clock.** The two methods that run commands claim which of those start or stop it.
  claim every pub method except [run_for_caller, run_for_agent] {
    if (old self).is_sound() { keeps_agent_clocks(old self, self, none) }
  }
  // **The senior's clock.** Only joining starts it. `run_for_agent` claims what stops it.
  claim every pub method except [run_for_agent] {
    if succeeds and (old self).is_sound() { keeps_senior_clocks(old self, self, none) }
  }
  // Nothing but those clocks takes anyone off for silence.
  claim every pub method except [check_clock] {
    Switchboard.release(parting: :no_answer) never called
  }
  // **Conversations.** Only SAY changes one. The two methods that run commands claim that
  // themselves.
  claim every pub method except [run_for_caller, run_for_agent] {
    if (old self).is_sound() { keeps_conversations(old self, self, none) }
  }

fn Switchboard.new(take desks: List<Desk>) -> Switchboard {
  claim result.is_sound()

  Switchboard { desks: Frozen.of(desks) }
}

fn Switchboard.visit_tables(edit self, edit visitor: Visitor) {
  claim if (old self).is_sound() { @is_sound() }
  claim every caller: CallerId { @calls.get(caller) == (old @calls).get(caller) }

  @outboxes.visit_tables(edit visitor)
  @calls.visit(edit visitor)
  @conversations.visit_with_rows(edit visitor, Conversation.visit_tables)
  @callers.visit(edit visitor)
  @codes.visit(edit visitor)
  @held.visit(edit visitor)
  @agents.visit(edit visitor)
}

pub fn new(take desks: List<Desk>) -> SharedState<Switchboard> {
  shared_state.new(Switchboard(desks), Switchboard.visit_tables)
}

// ## Lines

pub fn Switchboard.has_news(self, line: LineId) -> Bool { @outboxes.has_news(line) }

pub fn Switchboard.is_replaced(self, line: LineId) -> Bool { @outboxes.is_replaced(line) }

pub fn Switchboard.collect(edit self, line: LineId) -> Outbox { @outboxes.collect(line) }

pub fn Switchboard.refuse(edit self, edit tx: Tx, line: LineId, refusal: Refusal) {
  @outboxes.tell(edit tx, line, :refused(refusal))
}

// Forgets a line whose connection has ended, and holds the call if it was a caller's. It's safe to
// repeat.
pub fn Switchboard.disconnect(edit self, edit tx: Tx, line: LineId, now: MonotonicTime) {
  // **Held calls.** Losing a caller's line holds their call from now, and no other line's loss
  // does.
  claim if (old self).is_sound() {
    if (old @callers).get(line) is some(caller) {
      sets_presence(old self, self, caller, :held(now)) and releases_staff(old self, self, caller)
    } else {
      keeps_lines(old self, self)
    }
  }

  // The loss of a line that has been replaced changes nothing but its own outbox.
  claim if not (old @callers).has(line) and not (old @agents).has(line) {
    identical(self, Switchboard { ..old self, outboxes: @outboxes })
      and @outboxes.differs_only_at(old @outboxes, line)
  }

  if @agents.has(line) { @sign_out(edit tx, line) }
  if @callers.get(line) is some(caller) { @hold(edit tx, caller, line, now) }
  @outboxes.close(line)
}
