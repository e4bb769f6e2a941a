// The calls in progress, and the agents who take them. None of this is saved, since a restart ends
// every call. Each change runs on a draft, so a refused command leaves nothing behind.
part switchboard_rules

import shared_state { KeyQueue, SharedState, Table, Tx, Visitor }
import ./call { Call, EndedCall, Outcome, Presence }
import ./code { Code }
import ./conversation { Conversation, Remark, Speaker }
import ./names { CallerId, Desk, LineId, Name, Post, Topic }
import ./outboxes { Outbox, Outboxes }
import ./protocol {
  AgentCommand, CallCommand, CallerCommand, Farewell, Notice, Parting, QueueSize, Refusal,
}

pub shared port Live = SharedState<Switchboard>

// Someone who is signed in to take calls, at a desk or as a senior.
data Agent { name: Name, post: Post, status: Status = :away }
type Status = away | ready(since: MonotonicTime) | on_call(caller: CallerId)

fn Agent.speaker(self) -> Speaker { :staff(@name, @post) }

fn Agent.ready_since(self) -> MonotonicTime {
  :ready(since) = @status else panic("the agent isn't ready")
  since
}

pub type Switchboard {
  outboxes: Outboxes = Outboxes(),
  calls: Table<CallerId, Call> = Table(),
  conversations: Table<CallerId, Conversation> = Table(),  // one for each call
  callers: Table<LineId, CallerId> = Table(),              // who each caller's line speaks for
  codes: Table<Code, CallerId> = Table(),
  held: KeyQueue<CallerId> = KeyQueue(),  // whoever was cut off earliest first
  agents: Table<LineId, Agent> = Table(),
  desks: Frozen<List<Desk>>,
}
  claim every method except [place_call, resume, open_line_for, sign_in] {
    @outboxes.lines_opened == old @outboxes.lines_opened
  }
  // The calls and the staff agree on who is with whom, and no caller waits for someone who's ready.
  claim every pub method {
    if succeeds and (old self).is_sound() { @is_sound() }
  }
  // **One record.** A caller keeps their waiting time, and the list of desks that they've left.
  // `move_queue` claims that itself, since a move isn't a transfer.
  claim every pub method except [move_queue] {
    if succeeds and (old self).is_sound() { keeps_records(old self, self) }
  }
  // No caller comes or goes unnoticed. Each of these methods claims who it adds or hands over.
  claim every pub method except [place_call, run_for_caller, run_for_agent, expire_call] {
    keeps_callers(old self, self, none)
  }
  // **One voice.** Only a lost connection or the call's code changes who speaks for a caller.
  claim every pub method except [disconnect, resume] {
    if succeeds and (old self).is_sound() { keeps_lines(old self, self) }
  }
  // **First come, first served.** Nobody is connected ahead of an earlier caller in their queue.
  claim every pub method {
    if succeeds and (old self).is_sound() { serves_in_order(old self, self) }
  }
  // **Asked first.** Only an agent's or a senior's command can put the question to a caller.
  claim every pub method except [run_for_agent] {
    if succeeds { asks_nobody(old self, self, none) }
  }
  // **The last word.** The staff never add to a conversation and leave its question standing.
  claim every pub method except [run_for_caller] {
    if succeeds and (old self).is_sound() { talks_over_no_question(old self, self) }
  }
  // **The agent's clock.** The two methods that run commands claim which of those start or stop it.
  claim every pub method except [run_for_caller, run_for_agent] {
    if (old self).is_sound() { keeps_clocks(old self, self, none) }
  }
  // **The senior's clock.** Only joining starts it. `run_for_agent` claims what stops it.
  claim every pub method except [run_for_agent] {
    if succeeds and (old self).is_sound() { keeps_senior_clocks(old self, self, none) }
  }
  // Nothing but those clocks takes anyone off for silence.
  claim every pub method except [check_clock] {
    Switchboard.release(parting: :no_answer) never called
  }
  // **Conversations.** Only SAY changes one. The two methods that run commands claim that
  // themselves.
  claim every pub method except [run_for_caller, run_for_agent] {
    if (old self).is_sound() { keeps_conversations(old self, self, none) }
  }

fn Switchboard.new(take desks: List<Desk>) -> Switchboard {
  claim result.is_sound()

  Switchboard { desks: Frozen.of(desks) }
}

fn Switchboard.visit_tables(edit self, edit visitor: Visitor) {
  claim if (old self).is_sound() { @is_sound() }
  claim every caller: CallerId { @calls.get(caller) == (old @calls).get(caller) }

  @outboxes.visit_tables(edit visitor)
  @calls.visit(edit visitor)
  @conversations.visit_with_rows(edit visitor, Conversation.visit_tables)
  @callers.visit(edit visitor)
  @codes.visit(edit visitor)
  @held.visit(edit visitor)
  @agents.visit(edit visitor)
}

pub fn new(take desks: List<Desk>) -> SharedState<Switchboard> {
  shared_state.new(Switchboard(desks), Switchboard.visit_tables)
}

// ## Lines

pub fn Switchboard.has_news(self, line: LineId) -> Bool { @outboxes.has_news(line) }

pub fn Switchboard.is_replaced(self, line: LineId) -> Bool { @outboxes.is_replaced(line) }

pub fn Switchboard.collect(edit self, line: LineId) -> Outbox { @outboxes.collect(line) }

pub fn Switchboard.refuse(edit self, edit tx: Tx, line: LineId, refusal: Refusal) {
  @outboxes.tell(edit tx, line, :refused(refusal))
}

// ## Callers

// Puts a new call in its desk's queue, and returns the caller's line.
pub fn Switchboard.place_call(edit self, edit tx: Tx, topic: Topic, desk: Desk) -> LineId {
  claim keeps_callers(old self, self, @callers.get(result))

  // Only the new caller is sent the code.
  claim Switchboard.issue_code(line: result) called and Switchboard.issue_code.calls.size == 1

  // A new caller is behind all the others.
  claim if (old self).is_consistent() {
    @callers.get(result) is some(caller)
      and @calls.get(caller) is some(placed)
      and placed.line() == result
      and placed.topic == topic
      and placed.desk == desk
      and placed.left.is_empty()
      and placed.transfers == 0
      and not placed.has_circled
      and not placed.was_moved
      and placed.has_met_agent == (placed.agent is not none)
      and every other: CallerId {
        if (old @calls).has(other) { other < caller }
      }
  }

  line = @outboxes.open()
  caller = CallerId(Int(line))
  code = @issue_code(edit tx, caller, line)
  @calls.put(caller, Call(line, code, topic, desk, Clock.monotonic()))
  @conversations.put(caller, Conversation())
  @callers.put(line, caller)
  prove if (old self).is_sound() { @has_distinct_lines() and not (old @calls).has(caller) }
  prove if (old self).is_sound() { @calls_match_lines() }
  prove if (old self).is_sound() { @lines_match_calls() }
  prove if (old self).is_sound() { @codes_match_calls() }
  prove if (old self).is_sound() { @is_consistent() and @has_no_needless_wait(caller) }
  @find_staff(edit tx, caller)
  line
}

fn Switchboard.issue_code(edit self, edit tx: Tx, caller: CallerId, line: LineId) -> Code {
  claim not (old @codes).has(result)
  claim @outboxes.differs_only_at(old @outboxes, line)

  var code = Code.draw()
  while @codes.has(code) { code = Code.draw() }
  @codes.put(code, caller)
  @outboxes.confide(edit tx, line, :code(code))
  code
}

// Like the other commands' functions, this returns the call if the command ended it.
pub fn Switchboard.run_for_caller(
  edit self,
  edit tx: Tx,
  line: LineId,
  command: CallerCommand,
) -> EndedCall? {
  spec sender = (old @callers).get(line)

  // A line that has been replaced, or whose call is over, can do nothing.
  claim if sender is none { succeeds and result is none and identical(self, old self) }

  // **Hang-ups.** A call is only resolved by its caller's yes.
  claim if succeeds and result?.outcome is some(:resolved(_)) { command is :yes }
  claim if succeeds and result is some(ended) {
    command is :yes or (command is :hang_up and ended.outcome is :hung_up)
  }

  // **Credit.** A yes is refused unless they've been asked. It credits the post that RESOLVE noted.
  claim if command is :yes and sender is some(caller) and (old @calls).get(caller) is some(was) {
    if was.resolver is some(post) {
      succeeds and result?.outcome == :resolved(post)
    } else {
      fails :not_asked
    }
  }

  claim if succeeds and command is :no and sender is some(caller) {
    @calls.get(caller)?.resolver is none
  }

  claim if succeeds {
    if result is some(ended) {
      sender is some(caller) and hands_over(old self, self, caller, ended)
    } else {
      keeps_callers(old self, self, none)
    }
  }

  claim if succeeds {
    if command is :say(_) and sender is some(caller) {
      stays_on_call(old self, self, caller)
    } else {
      keeps_conversations(old self, self, none)
    }
  }

  claim if succeeds {
    if command is :say(_) | :no and sender is some(caller) {
      runs_clock(old self, self, caller)
    } else {
      keeps_clocks(old self, self, none)
    }
  }

  // It was dropped or replaced, and they've been told.
  caller = @callers.get(line) else return none
  call = @calls.at(caller)
  match command {
    :press(_) => fail Refusal.no_such_choice
    :say(words) => @say(edit tx, caller, line, Remark { speaker: :caller, words })
    :yes => {
      outcome = Outcome.resolved(call.resolver else fail Refusal.not_asked)
      return @end_call(edit tx, caller, outcome)
    }
    :no => {
      if call.resolver is none { fail Refusal.not_asked }
      @calls.at_to_edit(caller).withdraw_question()
      @calls.at_to_edit(caller).await_answer(Clock.monotonic())
      @tell_call(edit tx, caller, :unresolved)
    }
    :hang_up => return @end_call(edit tx, caller, :hung_up)
  }

  none
}

// ## Agents

// Returns the agent's line. It replaces any earlier one of theirs, whose connection may be dead.
pub fn Switchboard.sign_in(edit self, edit tx: Tx, name: Name, post: Post) -> LineId {
  claim @agents.get(result) == Agent { name, post }
  claim if (old self).is_sound() { not (old @agents).has(result) }

  if @agents.keys_where((_, agent) => agent.name == name).first() is some(earlier) {
    @sign_out(edit tx, earlier)
    @outboxes.tell(edit tx, earlier, :bye(:replaced))
  }

  line = @outboxes.open()
  @agents.put(line, Agent { name, post })
  @outboxes.tell(edit tx, line, :welcome(name, post.title()))
  line
}

fn Switchboard.sign_out(edit self, edit tx: Tx, line: LineId) {
  claim keeps_callers(old self, self, none) and keeps_records(old self, self)
  claim asks_nobody(old self, self, none) and keeps_lines(old self, self)
  claim if (old self).is_sound() { keeps_clocks(old self, self, none) }
  claim if (old self).is_sound() { keeps_senior_clocks(old self, self, none) }
  claim if (old self).is_sound() { @is_sound() and serves_in_order(old self, self) }

  agent = copy @agents.at(line)
  @agents.remove(line)
  :on_call(caller) = agent.status else return
  @go_on_without(edit tx, caller, line, agent.speaker())

  prove changes_one_call(old self, self, caller)
  prove if (old self).is_sound() { keeps_clocks(old self, self, none) }
  prove if (old self).is_sound() {
    @calls_match_lines() and @lines_match_calls() and @codes_match_calls()
  }

  prove if (old self).is_sound() { @has_distinct_lines() }
  prove if (old self).is_sound() { @calls_match_staff() }
  prove if (old self).is_sound() { @staff_match_calls() }
  prove if (old self).is_sound() { @is_consistent() and @has_no_needless_wait(caller) }
  @find_staff(edit tx, caller)
}

// Takes someone who is cut off or silent off the call, with any agent who can't stay without them.
fn Switchboard.go_on_without(edit self, edit tx: Tx, caller: CallerId, line: LineId, who: Speaker) {
  claim loses_staff(old self, self, caller, line)
  claim every other: LineId {
    if other != line and (old self).is_staff_on(other, caller) and not @is_staff_on(other, caller) {
      has_new_status(old self, self, other, :away)
    } else {
      @agents.get(other) == (old @agents).get(other)
    }
  }

  released = @calls.at_to_edit(caller).lose(line)
  @tell_call(edit tx, caller, :left(who))
  if released is some(other) {
    @release(edit tx, other, :senior_lost)
    @tell_call(edit tx, caller, :left(@agents.at(other).speaker()))
  }
}

pub fn Switchboard.run_for_agent(
  edit self,
  edit tx: Tx,
  line: LineId,
  command: AgentCommand,
) -> EndedCall? {
  claim if succeeds and result is some(ended) {
    command is :in_call(:drop) and ended.outcome is :dropped
  }

  claim if succeeds {
    if result is some(ended) {
      (old @agents).get(line)?.status is some(:on_call(caller))
        and hands_over(old self, self, caller, ended)
    } else {
      keeps_callers(old self, self, none)
    }
  }

  // Only RESOLVE asks whether a question is resolved, and it asks this agent's own caller.
  claim if command is :in_call(:resolve)
      and (old @agents).get(line)?.status is some(:on_call(caller)) {
    succeeds
      and asks(old self, self, caller)
      and if @calls.get(caller)?.line() is some(asked) {
        Outboxes.tell(line: asked, notice: :confirm) called
      }
  } else {
    fails or asks_nobody(old self, self, none)
  }

  // A transfer to another desk is never refused, and takes the question back.
  claim if command is :in_call(:transfer(to))
      and (old @agents).get(line)?.status is some(:on_call(caller))
      and (old self).may_transfer(caller, to) {
    succeeds and @has_arrived(caller, to)
  }

  claim if succeeds {
    if command is :in_call(:say(_)) and (old @agents).get(line)?.status is some(:on_call(caller)) {
      stays_on_call(old self, self, caller)
    } else {
      keeps_conversations(old self, self, none)
    }
  }

  claim if succeeds and (old self).is_sound() {
    if command is :in_call(:say(_) | :resolve)
        and (old @agents).get(line)?.status is some(:on_call(caller)) {
      stops_clock(old self, self, caller)
    } else {
      keeps_clocks(old self, self, none)
    }
  }

  claim if succeeds and (old self).is_sound() {
    if command is :in_call(:say(_) | :resolve | :transfer(_)) {
      keeps_senior_clocks(old self, self, line)
    } else {
      keeps_senior_clocks(old self, self, none)
    }
  }

  agent = copy (@agents.get(line) else return none)  // It was replaced, and they've been told.
  match (command, agent.status) {
    (:in_call(action), :on_call(caller)) => return @run_in_call(edit tx, caller, line, action)
    (:in_call(_), _) => fail Refusal.no_call
    (:ready | :away, :on_call(_)) => fail Refusal.on_a_call
    (:ready, :ready(_)) => @outboxes.tell(edit tx, line, :ok)  // They keep their turn.
    (:ready, :away) => @make_ready(edit tx, line)
    (:away, _) => {
      @agents.at_to_edit(line).status = :away
      @outboxes.tell(edit tx, line, :ok)
    }
  }

  none
}

fn Switchboard.make_ready(edit self, edit tx: Tx, line: LineId) {
  claim keeps_callers(old self, self, none) and keeps_records(old self, self)
  claim asks_nobody(old self, self, none) and keeps_lines(old self, self)
  claim if (old self).is_sound() { keeps_clocks(old self, self, none) }
  claim if (old self).is_sound() { keeps_senior_clocks(old self, self, none) }
  claim if (old self).is_sound() and (old @agents).get(line)?.status == :away {
    @is_sound() and serves_in_order(old self, self)
  }

  spec was_away = (old self).is_sound() and (old @agents).get(line)?.status == :away
  @agents.at_to_edit(line).status = :ready(Clock.monotonic())
  @outboxes.tell(edit tx, line, :ok)
  prove if was_away { @has_distinct_lines() }
  prove if was_away { @is_consistent() }
  caller = @first_in_queue(@agents.at(line).post) else return
  prove if was_away {
    every other: LineId {
      if @could_answer(other, caller) { other == line }
    }
  }

  spec ready = self
  @find_staff(edit tx, caller)
  prove if was_away { @is_staff_on(line, caller) }
  prove if was_away {
    @has_no_needless_wait(none) and serves_in_order(old self, self)
  } by {
    serving_the_first_is_fair(old self, ready, self, line, caller)
  }
}

fn Switchboard.run_in_call(
  edit self,
  edit tx: Tx,
  caller: CallerId,
  line: LineId,
  command: CallCommand,
) -> EndedCall? {
  claim if succeeds {
    if result is some(ended) {
      command is :drop and ended.outcome is :dropped and hands_over(old self, self, caller, ended)
    } else {
      keeps_callers(old self, self, none)
    }
  }

  claim if succeeds {
    keeps_records(old self, self) and keeps_lines(old self, self)
  }

  claim if succeeds { talks_over_no_question(old self, self) }
  claim if succeeds and (old self).is_sound() { @is_sound() and serves_in_order(old self, self) }

  claim if command is :resolve {
    succeeds
      and asks(old self, self, caller)
      and if @calls.get(caller)?.line() is some(asked) {
        Outboxes.tell(line: asked, notice: :confirm) called
      }
  } else {
    fails or asks_nobody(old self, self, none)
  }

  claim if command is :transfer(to) and (old self).may_transfer(caller, to) {
    succeeds and @has_arrived(caller, to)
  }

  claim if succeeds {
    if command is :say(_) {
      stays_on_call(old self, self, caller)
    } else {
      keeps_conversations(old self, self, none)
    }
  }

  claim if succeeds and (old self).is_sound() {
    if command is :say(_) | :resolve {
      stops_clock(old self, self, caller)
    } else {
      keeps_clocks(old self, self, none)
    }
  }

  claim if succeeds and (old self).is_sound() and (old self).is_staff_on(line, caller) {
    if command is :drop {
      keeps_senior_clocks(old self, self, none)
    } else {
      keeps_senior_clocks(old self, self, line)
    }
  }

  speaker = @agents.at(line).speaker()
  match command {
    :say(words) => @say(edit tx, caller, line, Remark { speaker, words })
    :transfer(desk) => @transfer(edit tx, caller, line, desk)
    :resolve => {
      @calls.at_to_edit(caller).ask_if_resolved()
      @calls.at_to_edit(caller).note_answer_by(line)
      @tell_call(edit tx, caller, :confirm)
      prove changes_one_call(old self, self, caller)
      prove if (old self).is_sound() { @is_sound() }
    }
    :drop => return @end_call(edit tx, caller, :dropped)
  }

  none
}

// ## Queues

// A queue isn't stored. It's the calls that wait for a post, in the order of their callers' ids,
// and a caller has one id throughout. So there's no place in it for a transfer to lose.
fn Switchboard.first_in_queue(self, post: Post) -> CallerId? {
  claim if result is some(first) { @queue_of(first) == post }
  claim every caller: CallerId {
    if @queue_of(caller) == post { result is some(first) and first <= caller }
  }

  @callers_waiting_for(post).min()
}

fn Switchboard.callers_waiting_for(self, post: Post) -> List<CallerId> {
  claim every caller: CallerId {
    if result.has(caller) { @queue_of(caller) == post }
  }

  claim every caller: CallerId {
    if @queue_of(caller) == post { result.has(caller) }
  }

  @calls.keys_where((_, call) => call.waiting_for() == post)
}

pub fn Switchboard.queues(self) -> List<QueueSize> {
  posts = @desks.map(desk => Post.desk(desk)) + [Post.senior]
  held_for = @held.keys().map(caller => @calls.at(caller).needed_post())
  posts.map(post => QueueSize {
    post,
    waiting: @calls.count((_, call) => call.waiting_for() == post),
    signed_in: @agents.count((_, agent) => agent.post == post),
    held: held_for.count(needed => needed == post),
  })
}

fn Switchboard.longest_ready(self, post: Post) -> LineId? {
  claim if result is some(line) { @is_ready(line, post) }
  claim every line: LineId {
    if @is_ready(line, post) { result is not none }
  }

  @ready_at(post).min_by(line => (@agents.at(line).ready_since(), line))
}

fn Switchboard.ready_at(self, post: Post) -> List<LineId> {
  claim every line: LineId {
    if result.has(line) { @is_ready(line, post) }
  }

  claim every line: LineId {
    if @is_ready(line, post) { result.has(line) }
  }

  @agents.keys_where((_, agent) => agent.post == post and agent.status is :ready(_))
}

// Connects the staff that a call is waiting for, or else tells everyone on it who is missing.
fn Switchboard.find_staff(edit self, edit tx: Tx, caller: CallerId) {
  claim finds_staff(old self, self, caller)

  @connect_ready_staff(edit tx, caller)
  if @calls.at(caller).waiting_for() is some(post) { @tell_call(edit tx, caller, :wait(post)) }
}

// Whoever joins is told of a question that the caller has yet to answer.
fn Switchboard.connect_ready_staff(edit self, edit tx: Tx, caller: CallerId) {
  claim finds_staff(old self, self, caller) and only_tells_call(old self, self, caller)

  earlier_staff = @calls.at(caller).staff()
  while @calls.at(caller).waiting_for() is some(post) and @longest_ready(post) is some(line) {
    invariant if (old @calls).has(caller) {
      only_adds_staff(old self, self, caller)
    } else {
      not @calls.has(caller)
    }

    invariant if (old self).is_consistent() { @is_consistent() }
    invariant only_tells_call(old self, self, caller)

    @connect(edit tx, caller, line)
  }

  call = @calls.at(caller)
  if call.resolver is not none {
    for line in call.staff() {
      if not earlier_staff.has(line) { @outboxes.tell(edit tx, line, :confirm) }
    }
  }
}

// Sends the calls that need a desk next, waiting or held, to another desk. Returns how many it
// sent.
pub fn Switchboard.move_queue(edit self, edit tx: Tx, from_name: Str, to_name: Str) -> Size {
  // **Moves.** Just that desk's queue is moved, and any two of the helpline's desks will do.
  claim if not (old @desks).any(desk => desk == from_name)
      or not (old @desks).any(desk => desk == to_name) {
    fails :no_such_desk
  } else if from_name == to_name {
    fails :same_desk
  } else {
    succeeds and moves_queue(old self, self, from_name, to_name)
  }

  claim if fails { identical(self, old self) }

  // A move never ends a call, or takes a caller from someone they're talking to.
  claim parts_nobody(old self, self)

  from = @desk_named(from_name)
  to = @desk_named(to_name)
  if from == to { fail Refusal.same_desk }

  // The earliest go first, since each takes any staff who are ready.
  callers = @callers_queued_for(from)
  for at, caller in callers {
    invariant moves_calls(old self, self, callers[..at], to)
    invariant if (old self).is_sound() { @is_sound() and serves_in_order(old self, self) }

    spec midway = self
    @move_call(edit tx, caller, to)
    prove if (old self).is_sound() { serves_in_order(old self, self) } by {
      moving_in_order_is_fair(old self, midway, self, callers[..at], caller, to)
    }
  }

  callers.size
}

fn Switchboard.callers_queued_for(self, desk: Desk) -> List<CallerId> {
  claim @is_queue_of(result, desk)
  claim every at, caller in result {
    every earlier in result[..at] { earlier <= caller }
  }

  callers = @calls.keys_where((_, call) => call.needed_post() == :desk(desk))
  prove every caller: CallerId {
    if callers.has(caller) {
      @calls.get(caller) is some(call) and is_queued_for(call, desk)
    }
  }

  prove every caller: CallerId {
    if @calls.get(caller) is some(call) and is_queued_for(call, desk) { callers.has(caller) }
  }

  callers.sorted()
}

fn Switchboard.desk_named(self, name: Str) -> Desk {
  @desks.first_where(desk => desk == name) else fail Refusal.no_such_desk
}

// A held call has nobody on it to tell, and is in no queue.
fn Switchboard.move_call(edit self, edit tx: Tx, caller: CallerId, to: Desk) {
  claim (old @calls).get(caller) is some(was)
    and was.desk != to
    and @calls.get(caller) is some(now)
    and is_moved_call(was, now, to)
  claim keeps_other_calls(old self, self, caller)
  claim if (old self).is_sound() { @is_sound() and serves_in_order(old self, self) }

  @calls.at_to_edit(caller).move(to)
  @tell_call(edit tx, caller, :moved(to))
  prove if (old self).is_sound() { @is_consistent() and @has_no_needless_wait(caller) }
  @find_staff(edit tx, caller)
}

// ## Calls

fn Switchboard.connect(edit self, edit tx: Tx, caller: CallerId, line: LineId) {
  // **Privacy.** It reads only this call's conversation, and only to those who are on the call.
  claim before Conversation.each_remark(replayed, _) {
    identical(some(replayed), (old @conversations).get(caller))
  }

  claim before Outboxes.confide(_, _, _, notice) { notice is not :code(_) }
  claim only_tells_call(old self, self, caller)
  claim changes_one_call(old self, self, caller)
  claim if (old self).could_answer(line, caller) { only_adds_staff(old self, self, caller) }
  claim has_new_status(old self, self, line, :on_call(caller))
    and keeps_other_agents(old self, self, line)
  claim (old @calls).get(caller) is some(was)
    and @calls.get(caller) is some(now)
    and @agents.get(line) is some(joined)
    and was.waiting_for() == joined.post
    and if joined.post is :senior {
      now.senior == line and now.agent == was.agent
    } else {
      now.agent == line and now.senior == was.senior
    }

  agent = copy @agents.at(line)
  @tell_call(edit tx, caller, :joined(agent.speaker()))

  call = @calls.at(caller)
  @outboxes.tell(edit tx, line, :call(call, waited: Clock.monotonic() - call.since))
  @catch_up(edit tx, caller, line)

  // allow(slow-guard): it only goes through the desks that this caller has left.
  @calls.at_to_edit(caller).join(line, agent.post, Clock.monotonic())
  @agents.at_to_edit(line).status = :on_call(caller)
}

// Sends the line all that has been said on the call, and then who is on it.
fn Switchboard.catch_up(edit self, edit tx: Tx, caller: CallerId, line: LineId) {
  claim @outboxes.differs_only_at(old @outboxes, line)

  @conversations.at(caller)
    .each_remark(remark => { @outboxes.confide(edit tx, line, :history(remark)) })

  for other in @calls.at(caller).staff() {
    invariant @outboxes.differs_only_at(old @outboxes, line)

    @outboxes.tell(edit tx, line, :joined(@agents.at(other).speaker()))
  }
}

fn Switchboard.say(edit self, edit tx: Tx, caller: CallerId, from: LineId, remark: Remark) {
  claim before Outboxes.confide(_, _, _, notice) { notice is not :code(_) }
  claim if succeeds { stays_on_call(old self, self, caller) }
  claim if succeeds and (old self).is_sound() { @is_sound() }
  claim if succeeds and remark.speaker is :caller { runs_clock(old self, self, caller) }
  claim if succeeds and remark.speaker is :staff(_, _) {
    @calls.get(caller)?.resolver is none and stops_clock(old self, self, caller)
  }

  claim if succeeds and (old self).is_sound() {
    if (old self).is_staff_on(from, caller) {
      keeps_senior_clocks(old self, self, from)
    } else {
      keeps_senior_clocks(old self, self, none)
    }
  }

  if not @conversations.at_to_edit(caller).add(remark) { fail Refusal.conversation_full }

  edit call = @calls.at_to_edit(caller)
  if remark.speaker is :caller { call.await_answer(Clock.monotonic()) } else { call.note_answer() }
  call.note_answer_by(from)

  // These words may be another question, so the caller's next yes may be meant for them.
  if remark.speaker is :staff(_, _) and call.resolver is not none {
    call.withdraw_question()
    @tell_call(edit tx, caller, :withdrawn)
  }

  for line in @lines_on_call(caller) {
    invariant only_tells_call(old self, self, caller)

    @outboxes.confide(edit tx, line, if line == from { :ok } else { :said(remark) })
  }

  prove changes_one_call(old self, self, caller)
  prove keeps_desk_and_staff(old self, self, caller)
  prove keeps_clocks(old self, self, caller)
}

fn Switchboard.transfer(edit self, edit tx: Tx, caller: CallerId, from: LineId, to: Desk) {
  claim if succeeds {
    changes_one_call(old self, self, caller) and @calls.get(caller)?.desk == to
  }

  claim if succeeds and (old self).is_sound() { @is_sound() and serves_in_order(old self, self) }
  claim if succeeds and (old self).is_sound() and (old self).is_staff_on(from, caller) {
    keeps_senior_clocks(old self, self, from)
  }

  if not @desks.has(to) { fail Refusal.no_such_desk }
  edit call = @calls.at_to_edit(caller)
  if to == call.desk { fail Refusal.same_desk }
  call.note_answer_by(from)
  if call.transfer(to) is some(agent) { @release(edit tx, agent, :transferred) }
  @tell_call(edit tx, caller, :moved(to))
  prove if (old self).is_sound() { @is_consistent() and @has_no_needless_wait(caller) }
  @find_staff(edit tx, caller)
}

// An agent is away after a call. So a line that they meant for it can't reach the next caller.
fn Switchboard.release(edit self, edit tx: Tx, line: LineId, parting: Parting) {
  claim has_new_status(old self, self, line, :away) and keeps_other_agents(old self, self, line)

  @agents.at_to_edit(line).status = :away
  @outboxes.tell(edit tx, line, :end(parting))
}

fn Switchboard.end_call(edit self, edit tx: Tx, caller: CallerId, outcome: Outcome) -> EndedCall {
  claim result.outcome == outcome
  claim hands_over(old self, self, caller, result)
  claim keeps_other_calls(old self, self, caller) and releases_staff(old self, self, caller)
  claim if (old self).is_sound() { @is_sound() }

  (parting, farewell) = match outcome {
    :resolved(_) => (Parting.resolved, Farewell.resolved)
    :hung_up => (Parting.hung_up, Farewell.hung_up)
    :dropped => (Parting.dropped, Farewell.dropped)
  }

  call = copy @calls.at(caller)
  @calls.remove(caller)
  @conversations.remove(caller)
  @held.remove(caller)
  @codes.remove(call.code)
  if call.senior is some(senior) { @release(edit tx, senior, parting) }
  if call.agent is some(agent) { @release(edit tx, agent, parting) }
  if call.line() is some(line) { @dismiss(edit tx, line, farewell) }
  EndedCall(call, outcome)
}

// Says goodbye to a caller's line. Nothing that it sends from now on does anything.
fn Switchboard.dismiss(edit self, edit tx: Tx, line: LineId, farewell: Farewell) {
  @callers.remove(line)
  @outboxes.tell(edit tx, line, :bye(farewell))
}

fn Switchboard.tell_call(edit self, edit tx: Tx, caller: CallerId, notice: Notice) {
  proved require not notice.quotes_a_call()
  claim only_tells_call(old self, self, caller)

  for line in @lines_on_call(caller) { @outboxes.tell(edit tx, line, notice) }
}

fn Switchboard.lines_on_call(self, caller: CallerId) -> List<LineId> {
  call = @calls.at(caller)
  [call.senior, call.agent, call.line()].filter_map(line => line)
}

// ## Staff who don't answer

// Takes the agent or senior off their call if they've owed an answer for `limit`. Returns how soon
// that could next be so. A clock that starts later also runs out later, so nothing has to wake
// whoever waits.
pub fn Switchboard.check_clock(
  edit self,
  edit tx: Tx,
  line: LineId,
  limit: Duration,
  now: MonotonicTime,
) -> Duration {
  // **No answer.** Whoever's time is up is taken off. Otherwise nothing happens.
  claim if (old self).overdue_call(line, limit, now) is some(caller) {
    if (old self).is_sound() {
      takes_off(old self, self, line, caller)
        and Outboxes.tell(line: line, notice: :end(:no_answer)) called
    }
  } else {
    identical(self, old self)
  }

  some(:on_call(caller)) = @agents.get(line)?.status else return limit
  silence = now - (@calls.at(caller).owed_by(line) else return limit)
  if silence < limit { return limit - silence }

  @take_off(edit tx, caller, line)
  @find_staff(edit tx, caller)
  prove keeps_other_calls(old self, self, caller)
  limit
}

fn Switchboard.take_off(edit self, edit tx: Tx, caller: CallerId, line: LineId) {
  claim loses_staff(old self, self, caller, line)
  claim if (old self).is_sound() and (old self).is_staff_on(line, caller) {
    @is_consistent()
      and @has_no_needless_wait(caller)
      and takes_off(old self, self, line, caller)
      and ((old @calls).get(caller)?.agent != line or @queue_of(caller) is some(:desk(_)))
  }

  @release(edit tx, line, :no_answer)
  @go_on_without(edit tx, caller, line, @agents.at(line).speaker())
  spec was_sound = (old self).is_sound() and (old self).is_staff_on(line, caller)
  prove if was_sound { @has_distinct_lines() }
  prove if was_sound {
    @calls_match_lines() and @lines_match_calls() and @codes_match_calls()
  }

  prove if was_sound { @calls_match_staff() }
  prove if was_sound { @staff_match_calls() }
}

// ## Lost connections

// Forgets a line whose connection has ended, and holds the call if it was a caller's. It's safe to
// repeat.
pub fn Switchboard.disconnect(edit self, edit tx: Tx, line: LineId, now: MonotonicTime) {
  // **Held calls.** Losing a caller's line holds their call from now, and no other line's loss
  // does.
  claim if (old self).is_sound() {
    if (old @callers).get(line) is some(caller) {
      moves_caller(old self, self, caller, :held(now)) and releases_staff(old self, self, caller)
    } else {
      keeps_lines(old self, self)
    }
  }

  // The loss of a line that has been replaced changes nothing but its own outbox.
  claim if not (old @callers).has(line) and not (old @agents).has(line) {
    identical(self, Switchboard { ..old self, outboxes: @outboxes })
      and @outboxes.differs_only_at(old @outboxes, line)
  }

  if @agents.has(line) { @sign_out(edit tx, line) }
  if @callers.get(line) is some(caller) { @hold(edit tx, caller, line, now) }
  @outboxes.close(line)
}

fn Switchboard.hold(edit self, edit tx: Tx, caller: CallerId, line: LineId, now: MonotonicTime) {
  claim moves_caller(old self, self, caller, :held(now)) and releases_staff(old self, self, caller)
  claim if (old self).is_sound() and (old @callers).get(line) == caller { @is_sound() }

  call = copy @calls.at(caller)
  @calls.at_to_edit(caller).hold(now)
  @callers.remove(line)
  @held.push_back(caller)
  if call.senior is some(senior) { @release(edit tx, senior, :caller_lost) }
  if call.agent is some(agent) { @release(edit tx, agent, :caller_lost) }
  spec was_sound = (old self).is_sound() and (old @callers).get(line) == caller
  prove releases_staff(old self, self, caller)
  prove if was_sound { @has_distinct_lines() }
  prove if was_sound { @calls_match_lines() }
  prove if was_sound { @lines_match_calls() }
  prove if was_sound { @codes_match_calls() }
  prove if was_sound { @calls_match_staff() }
  prove if was_sound { @staff_match_calls() }
}

pub fn Switchboard.held_calls(self) -> Size { @held.size() }

// Returns how soon a call could have been held for `limit`. One that's held later also runs out
// later, so nothing has to wake whoever waits.
pub fn Switchboard.time_to_expiry(self, limit: Duration, now: MonotonicTime) -> Duration {
  caller = @held.first() else return limit
  :held(since) = @calls.at(caller).presence else panic("the call isn't held")
  limit - (now - since)
}

// Ends the call that has been held longest, if its time is up.
pub fn Switchboard.expire_call(
  edit self,
  edit tx: Tx,
  limit: Duration,
  now: MonotonicTime,
) -> EndedCall? {
  // **Time to return.** No call ends this way until it has been held for the whole limit.
  claim if result is some(ended) {
    ended.outcome is :hung_up and ended.call.presence is :held(since) and now - since >= limit
  }

  claim if (old self).is_consistent() {
    if result is some(ended) {
      (old @codes).get(ended.call.code) is some(caller)
        and hands_over(old self, self, caller, ended)
    } else {
      identical(self, old self)
    }
  }

  if @time_to_expiry(limit, now) > 0s { return none }
  @end_call(edit tx, try @held.first(), :hung_up)
}

// ## Coming back

// Returns the caller's new line, or none if no call has this code.
pub fn Switchboard.resume(edit self, edit tx: Tx, code: Code) -> LineId? {
  // **Coming back.** A call's code is never refused, and gives its caller that call on a new line.
  claim every caller: CallerId {
    if (old self).is_sound() and (old @calls).get(caller) is some(was) and was.code == code {
      result is some(line)
        and Int(line) > old @outboxes.lines_opened
        and moves_caller(old self, self, caller, :on_line(line))
        and only_tells_call(old self, self, caller)
        and (was.is_held() or leaves_staff_alone(old self, self))
    }
  }

  // Any other code gets no line, and changes nothing.
  claim if result is none { identical(self, old self) }
  claim if result is not none and (old self).is_sound() {
    (old @codes).get(code) is some(caller) and (old @calls).get(caller)?.code == code
  }

  // **Privacy.** It reads only that call's conversation.
  claim before Conversation.each_remark(replayed, _) {
    (old @codes).get(code) is some(caller)
      and identical(some(replayed), (old @conversations).get(caller))
  }

  claim before Outboxes.confide(_, _, _, notice) { notice is not :code(_) }

  caller = try @codes.get(code)
  was = copy @calls.at(caller)
  line = @open_line_for(edit tx, caller)
  @outboxes.tell(edit tx, line, :resumed(was.topic, was.desk))
  @catch_up(edit tx, caller, line)
  if was.is_held() { @connect_ready_staff(edit tx, caller) }
  if was.resolver is not none { @outboxes.tell(edit tx, line, :confirm) }

  // A senior who has stayed on the call already knows who is missing.
  if @calls.at(caller).waiting_for() is some(post) {
    if was.is_held() {
      @tell_call(edit tx, caller, :wait(post))
    } else {
      @outboxes.tell(edit tx, line, :wait(post))
    }
  }

  line
}

// Gives the caller a new line. It replaces any earlier one, whose connection may be dead.
fn Switchboard.open_line_for(edit self, edit tx: Tx, caller: CallerId) -> LineId {
  claim Int(result) > old @outboxes.lines_opened
  claim moves_caller(old self, self, caller, :on_line(result))
  claim (old @calls).get(caller) is some(was)
    and @calls.get(caller) is some(now)
    and now.agent == was.agent
    and now.senior == was.senior
    and now.owed_since == was.owed_since
    and now.senior_owed_since == was.senior_owed_since
  claim only_tells_call(old self, self, caller)
  claim if (old self).is_sound() {
    @is_consistent() and @has_no_needless_wait(caller) and leaves_staff_alone(old self, self)
  }

  if @calls.at(caller).line() is some(earlier) { @dismiss(edit tx, earlier, :replaced) }
  @held.remove(caller)

  line = @outboxes.open()
  @calls.at_to_edit(caller).resume(line)
  @callers.put(line, caller)
  line
}
