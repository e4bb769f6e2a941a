// Runs random shifts on the switchboard, beside a plain model that's written from NOTES.md and
// README.md. The model says every line that each person is sent, and how each command ends.
import random
import tasks
import ./names { Phrase }
import ./samples { code_advice }

const desks: List<Desk> = ["housing", "payments", "appeals"]
const confirm = "CONFIRM Is your question resolved? YES or NO"
const seconds_to_answer = 25
const seconds_to_return = 30

// Two of these don't fit in one side of a conversation.
const speech: Phrase = "x".repeat(70_000)

data ModelCall {
  line: LineId,
  code: Code,
  placed_at: Int,
  desk: Desk,
  left: List<Desk> = [],
  transfers: Int = 0,
  returns: Int = 0,              // how often they've been sent to a desk that they'd left
  has_only_waited: Bool = true,  // since they came to this desk
  agent: Name? = none,
  senior: Name? = none,
  asked_by: Post? = none,
  silent_for: Int? = none,         // the seconds on the agent's clock, while it runs
  senior_silent_for: Int? = none,  // the seconds since the senior joined, until they answer
  lost_at: Int? = none,            // when they were cut off, while the call is held
  said: List<(Text, Text)> = [],   // who, and what
  is_owed_news: Bool = true,       // whether they have yet to hear who they're waiting for
  is_just_back: Bool = false,      // whether they have yet to hear of any question
}

fn ModelCall.topic(self) -> Text { "topic-{@placed_at}" }

fn ModelCall.missing(self) -> Post? {
  if @agent is not none { return none }
  if @senior is none and @left.has(@desk) { :senior } else { :desk(@desk) }
}

fn ModelCall.prompt(edit self) {
  if @agent is not none { @silent_for = @silent_for else 0 }
}

fn ModelCall.has_room(self, who: Str, words: Str) -> Bool {
  side = @said.filter(((other, _)) => (other == "caller") == (who == "caller"))
  side.sum(((_, earlier)) => earlier.size + 96) + words.size + 96 <= 128 * 1024
}

data Person { post: Post, line: LineId }

// How a command ends.
type Answer =
  | done
  | refused(Refusal)
  | moved(calls: Int)
  | ended(topic: Text, left: List<Desk>, transfers: Int, has_circled: Bool, outcome: Outcome)

fn ModelCall.ending(self, outcome: Outcome) -> Answer {
  :ended(@topic(), @left, @transfers, @returns > 0, outcome)
}

type Shift {
  board: Switchboard = Switchboard(desks),
  now: Int = 0,
  calls: List<ModelCall> = [],  // the earliest first
  ready: List<Name> = [],       // whoever has been ready longest first
  codes: List<Code> = [],       // every one that has been given out
  staff: Map<Name, Person> = Map(),
  due: Map<LineId, List<Text>> = Map(),  // what each open line should be sent in this step
}

// ## The model

fn Shift.person(self, name: Name) -> Person { @staff.get(name) else panic("all sign in first") }

fn Shift.label(self, name: Name) -> Text { "{name}@{@person(name).post.title()}" }

fn Shift.call_of(self, name: Name) -> Int? {
  @calls.find_where(call => call.agent == name or call.senior == name)
}

fn Shift.send(edit self, line: LineId, text: Str) { @due.get_or_insert(line, []).push(text) }

fn Shift.send_to(edit self, name: Name?, text: Str) { @send(@person(name else return).line, text) }

fn Shift.send_to_call(edit self, index: Int, text: Str) {
  @send(@calls[index].line, text)
  @send_to(@calls[index].agent, text)
  @send_to(@calls[index].senior, text)
}

fn Shift.say(edit self, index: Int, from: LineId, who: Str, words: Str) -> Answer {
  if not @calls[index].has_room(who, words) { return :refused(:conversation_full) }
  @calls[index].said.push((who, words))
  if who == "caller" { @calls[index].prompt() } else { @calls[index].silent_for = none }
  if who != "caller" and @calls[index].asked_by is not none {
    @calls[index].asked_by = none
    @send_to_call(index, "WITHDRAWN")
  }

  @send_to_call(index, "SAID {who} {words}")
  _ = @due[from].pop()
  @send(from, "OK")
  :done
}

fn Shift.end_call(edit self, index: Int, outcome: Outcome, reason: Str) -> Answer {
  call = @calls.remove(index)
  @send(call.line, "BYE {reason}")
  for name in [call.agent, call.senior] { @send_to(name, "END {reason}") }
  call.ending(outcome)
}

fn Shift.answer_caller(edit self, index: Int, command: CallerCommand) -> Answer {
  match (command, @calls[index].asked_by) {
    (:press(_), _) => :refused(:no_such_choice)
    (:say(words), _) => @say(index, @calls[index].line, "caller", words)
    (:hang_up, _) => @end_call(index, :hung_up, "hung_up")
    (:yes | :no, none) => :refused(:not_asked)
    (:yes, some(post)) => @end_call(index, :resolved(post), "resolved")
    (:no, some(_)) => {
      @calls[index].asked_by = none
      @calls[index].prompt()
      @send_to_call(index, "UNRESOLVED")
      :done
    }
  }
}

fn Shift.answer_agent(edit self, name: Name, command: AgentCommand) -> Answer {
  :in_call(action) = command else {
    if @call_of(name) is not none { return :refused(:on_a_call) }
    if command is :ready { @ready.push_unique(name) } else { @ready.retain(other => other != name) }
    @send_to(name, "OK")
    return :done
  }

  index = @call_of(name) else return :refused(:no_call)
  answer = @answer_in_call(index, name, action)
  if answer is :done and @calls[index].senior == name { @calls[index].senior_silent_for = none }
  answer
}

fn Shift.answer_in_call(edit self, index: Int, name: Name, action: CallCommand) -> Answer {
  match action {
    :say(words) => @say(index, @person(name).line, @label(name), words)
    :transfer(desk) => @transfer(index, desk)
    :drop => @end_call(index, :dropped, "dropped")
    :resolve => {
      edit call = @calls[index]
      call.asked_by = if call.agent is none { :senior } else { :desk(call.desk) }
      call.silent_for = none
      @send_to_call(index, confirm)
      :done
    }
  }
}

fn Shift.transfer(edit self, index: Int, desk: Desk) -> Answer {
  call = copy @calls[index]
  if not desks.has(desk) { return :refused(:no_such_desk) }
  if desk == call.desk { return :refused(:same_desk) }
  left = call.left + [call.desk]
  @send_to(call.agent, "END transferred")
  @calls[index] = ModelCall { ..call, desk, left, agent: none, asked_by: none, is_owed_news: true }
  @calls[index].transfers += 1
  @calls[index].has_only_waited = true
  if left.has(desk) { @calls[index].returns += 1 }
  @send_to_call(index, "MOVED {desk}")
  :done
}

fn Shift.answer_move(edit self, from: Desk, to: Desk) -> Answer {
  if not desks.has(from) or not desks.has(to) { return :refused(:no_such_desk) }
  if from == to { return :refused(:same_desk) }
  var count = 0
  for index in 0..@calls.size {
    edit call = @calls[index]
    if call.missing() != :desk(from) { continue }
    count += 1
    if not call.has_only_waited { call.left.push(from) }
    if call.left.has(to) { call.returns += 1 }
    call.desk = to
    call.has_only_waited = true
    call.asked_by = none
    call.is_owed_news = true
    if call.lost_at is none { @send_to_call(index, "MOVED {to}") }
  }

  :moved(count)
}

fn Shift.lose(edit self, name: Name) {
  @ready.retain(other => other != name)
  index = @call_of(name) else return
  edit call = @calls[index]
  if call.senior == name { call.senior = none } else { call.agent = none }
  let_go = if call.left.has(call.desk) { call.agent.take() } else { none }
  call.is_owed_news = true

  @send_to_call(index, "LEFT {@label(name)}")
  @send_to(let_go, "END senior_lost")
  if let_go is some(agent) { @send_to_call(index, "LEFT {@label(agent)}") }
}

fn Shift.cut_off(edit self, index: Int) {
  call = copy @calls[index]
  for name in [call.agent, call.senior] { @send_to(name, "END caller_lost") }
  @calls[index] = ModelCall { ..call, agent: none, senior: none, lost_at: @now }
}

fn Shift.come_back(edit self, index: Int, line: LineId) {
  call = copy @calls[index]
  @calls[index] = ModelCall { ..call, line, lost_at: none }
  @send(line, "RESUMED {call.topic()} desk={call.desk}")
  for (who, words) in call.said { @send(line, "HISTORY {who} {words}") }
  if call.lost_at is not none {
    @calls[index].is_just_back = true
    @calls[index].is_owed_news = true
    return
  }

  @send(call.line, "BYE replaced")
  for name in [call.senior, call.agent].filter_map(name => name) {
    @send(line, "JOINED {@label(name)}")
  }

  if call.asked_by is not none { @send(line, confirm) }
  if call.missing() is some(post) { @send(line, "WAIT {post.title()}") }
}

fn Shift.pass_a_second(edit self) {
  @now += 1
  for edit call in @calls {
    call.silent_for = if call.agent is none {
      none
    } else {
      call.silent_for.map(seconds => seconds + 1)
    }

    call.senior_silent_for = call.senior_silent_for.map(seconds => seconds + 1)
  }
}

// Takes the agent or senior off if their time is up, and returns the seconds until it next could
// be.
fn Shift.time_out(edit self, name: Name) -> Int {
  as_senior = @calls.first_where(call => call.senior == name)?.senior_silent_for
  silent_for = @calls.first_where(call => call.agent == name)?.silent_for else as_senior else 0
  if silent_for < seconds_to_answer { return seconds_to_answer - silent_for }
  @send_to(name, "END no_answer")
  @lose(name)
  seconds_to_answer
}

// Gives the call to whoever has been ready longest at the post. Returns none if nobody is ready.
fn Shift.serve(edit self, index: Int, post: Post) -> Name? {
  name = @ready.remove(try @ready.find_where(other => @person(other).post == post))
  call = copy @calls[index]
  left = if call.left.is_empty() { "" } else { " left={call.left.join(",")}" }
  @send_to_call(index, "JOINED {@label(name)}")
  @send_to(name, "CALL {call.topic()} desk={call.desk} waited={@now - call.placed_at}{left}")
  for (who, words) in call.said { @send_to(name, "HISTORY {who} {words}") }
  if call.senior is some(senior) { @send_to(name, "JOINED {@label(senior)}") }

  if post is :senior { @calls[index].senior = name } else { @calls[index].agent = name }
  if post is :desk(_) {
    @calls[index].silent_for = 0
    @calls[index].has_only_waited = false
  } else {
    @calls[index].senior_silent_for = 0
  }

  @calls[index].is_owed_news = true
  name
}

// Offers the free staff to every caller, from the earliest on.
fn Shift.serve_in_order(edit self) {
  for index in 0..@calls.size {
    if @calls[index].lost_at is not none { continue }
    var newcomers = List<Name>()
    while @calls[index].missing() is some(post) and @serve(index, post) is some(name) {
      newcomers.push(name)
    }

    if @calls[index].asked_by is not none {
      for name in newcomers { @send_to(name, confirm) }
      if @calls[index].is_just_back { @send(@calls[index].line, confirm) }
    }

    if @calls[index].is_owed_news and @calls[index].missing() is some(post) {
      @send_to_call(index, "WAIT {post.title()}")
    }

    @calls[index].is_owed_news = false
    @calls[index].is_just_back = false
  }
}

// ## Steps, which are taken on both the switchboard and the model

// As in the relay, a refused change is dropped.
fn Shift.run(
  edit self,
  change: fn(edit Switchboard, edit Tx) -> EndedCall? fails Refusal,
) -> Answer {
  var draft = copy @board, tx = Tx.for_test()
  ended = change(edit draft, edit tx) catch refusal { return :refused(refusal) }
  @board = draft
  EndedCall { call, outcome } = ended else return :done
  :ended(call.topic, call.left, call.transfers, call.has_circled, outcome)
}

fn Shift.sign_in(edit self, name: Name, post: Post) {
  var tx = Tx.for_test()
  @lose(name)
  @staff[name] = Person { post, line: @board.sign_in(edit tx, name, post) }
  @send_to(name, "WELCOME {name} {post.title()}")
}

fn Shift.place_call(edit self, desk: Desk) {
  var tx = Tx.for_test()
  line = @board.place_call(edit tx, "topic-{@now}", desk)
  code = copy @board.calls.at(@board.callers.at(line)).code
  @send(line, "CODE {code.expose()} {code_advice}")
  @codes.push(code)
  @calls.push(ModelCall { line, code, placed_at: @now, desk })
}

fn Shift.resume(edit self, code: Code) {
  var tx = Tx.for_test()
  resumed = @board.resume(edit tx, code)
  found = @calls.find_where(call => call.code == code)
  expect (resumed is none) == (found is none)
  if resumed is some(line) and found is some(index) { @come_back(index, line) }
}

fn Shift.caller_does(edit self, index: Int, command: CallerCommand) {
  line = @calls[index].line
  expect @run((board, tx) => board.run_for_caller(edit tx, line, command))
    == @answer_caller(index, command)
}

fn Shift.agent_does(edit self, name: Name, command: AgentCommand) {
  line = @person(name).line
  expect @run((board, tx) => board.run_for_agent(edit tx, line, command))
    == @answer_agent(name, command)
}

fn Shift.manager_moves(edit self, from: Desk, to: Desk) {
  var tx = Tx.for_test()
  answer = Answer.moved(@board.move_queue(edit tx, from, to)) catch refusal { :refused(refusal) }
  expect answer == @answer_move(from, to)
}

fn Shift.disconnect(edit self, line: LineId) {
  var tx = Tx.for_test()
  for _ in 0..2 { @board.disconnect(edit tx, line, Clock.monotonic()) }
  _ = @due.swap_remove(line)
}

// Only one caller is cut off in a step, so only one can run out of time.
fn Shift.expire_call(edit self) {
  var expected = Answer.done
  if @calls.find_where(call => call.lost_at == @now - seconds_to_return) is some(index) {
    expected = @calls.remove(index).ending(:hung_up)
  }

  limit = Duration.from_seconds(seconds_to_return)
  expect @run((board, tx) => board.expire_call(edit tx, limit, Clock.monotonic())) == expected
}

fn Shift.check_queues(self) {
  for queue in @board.queues() {
    calls = @calls.filter(call => call.missing() == queue.post)
    expect queue.waiting == calls.count(call => call.lost_at is none)
    expect queue.held == calls.count(call => call.lost_at is not none)
  }
}

fn Shift.check_clocks(edit self) {
  var tx = Tx.for_test()
  limit = Duration.from_seconds(seconds_to_answer)
  for name in @staff.keys() {
    time_left = @board.check_clock(edit tx, @person(name).line, limit, Clock.monotonic())
    expect time_left == Duration.from_seconds(@time_out(name))
    @serve_in_order()
  }
}

fn pick<T: Copy + Owned>(edit rng: random.Rng, choices: [T]) -> T {
  choices[rng.below(choices.size)]
}

fn Shift.pick_words(self, edit rng: random.Rng) -> Phrase {
  if rng.below(6) == 0 { speech } else { "words {@now}" }
}

fn Shift.take_random_step(edit self, edit rng: random.Rng) {
  name = pick(edit rng, @staff.keys())
  person = @person(name)
  desk = pick(edit rng, desks)
  match rng.below(30) {
    0..=2 => if @calls.size < 6 { @place_call(desk) }
    3..=9 => @agent_does(name, :ready)
    10..=14 => @agent_does(name, :in_call(:transfer(if rng.below(9) == 0 { "law" } else { desk })))
    15..=16 => @agent_does(name, :in_call(:say(@pick_words(edit rng))))
    17..=18 => @agent_does(name, :in_call(:resolve))
    19 => @agent_does(name, pick(edit rng, [AgentCommand.away, AgentCommand.in_call(:drop)]))
    20 => {
      if rng.below(2) == 0 { @disconnect(person.line) } else { @send(person.line, "BYE replaced") }

      @sign_in(name, person.post)
    }
    21..=22 => if not @codes.is_empty() { @resume(pick(edit rng, @codes.last_items(8))) }
    23..=24 => @manager_moves(pick(edit rng, desks + ["senior"]), pick(edit rng, desks + ["law"]))
    else => if not @calls.is_empty() { @take_caller_step(edit rng) }
  }
}

fn Shift.take_caller_step(edit self, edit rng: random.Rng) {
  index = rng.below(@calls.size)
  if @calls[index].lost_at is not none { return @resume(@calls[index].code) }
  match rng.below(15) {
    0..=3 => @caller_does(index, :say(@pick_words(edit rng)))
    4..=6 => @caller_does(index, :yes)
    7 => @caller_does(index, :no)
    8 => @caller_does(index, :hang_up)
    9 => @caller_does(index, :press(1))
    else => {
      @cut_off(index)
      @disconnect(@calls[index].line)
    }
  }
}

// Reads what every caller and every member of staff has been sent.
fn Shift.check_notices(edit self) {
  for line in @due.keys() {
    expected = @due.put(line, []) else []
    outbox = @board.collect(line)
    expect outbox.text == expected.map(text => "{text}\n").join("")
    expect outbox.is_last == expected.any(text => text.starts_with("BYE "))
    if not outbox.is_last { continue }

    // A command that crosses a goodbye does nothing.
    expect @run((board, tx) => board.run_for_caller(edit tx, line, :yes)) == :done
    expect @run((board, tx) => board.run_for_agent(edit tx, line, :in_call(:drop))) == :done
    @disconnect(line)
  }
}

test "everyone is sent just what the model says, and refused only what it refuses" (seed: u32) {
  var shift = Shift {}, rng = random.new(seed)
  for desk in desks { shift.sign_in(desk, :desk(desk)) }
  shift.sign_in("hal", :desk("housing"))
  shift.sign_in("sam", :senior)
  shift.sign_in("sue", :senior)

  for _ in 0..300 {
    _ = tasks.sleep(1s)
    shift.pass_a_second()
    shift.check_clocks()
    shift.expire_call()
    shift.take_random_step(edit rng)
    shift.serve_in_order()

    expect shift.board.calls.size() == shift.calls.size
    expect shift.board.conversations.size() == shift.calls.size
    expect shift.board.codes.size() == shift.calls.size
    for model in shift.calls {
      call = shift.board.calls.at(shift.board.codes.at(model.code))
      expect (call.desk, call.left) == (model.desk, model.left)
      expect call.agent == model.agent.map(name => shift.person(name).line)
      expect call.senior == model.senior.map(name => shift.person(name).line)
    }

    shift.check_queues()
    shift.check_notices()
  }
}
