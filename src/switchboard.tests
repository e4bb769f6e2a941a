// Runs random shifts on the switchboard, beside a plain model that's written from NOTES.md.
import random
import tasks

const desks: List<Desk> = ["housing", "payments", "appeals"]

data ModelCall {
  line: LineId,
  placed_at: Int,
  desk: Desk,
  left: Set<Desk> = Set(),
  agent: Name? = none,
  senior: Name? = none,
  asked_by: Post? = none,
  said: List<Text> = [],
}

// `heard` is the words that have reached them on their current call, and those that they spoke.
data Person { post: Post, line: LineId, heard: List<Text> = [] }

type Shift {
  board: Switchboard = Switchboard { desks: Frozen.of(desks), max_calls: 6 },
  tx: Tx = Tx.for_test(),
  now: Int = 0,
  calls: List<ModelCall> = [],  // the earliest first
  ready: List<Name> = [],       // whoever has been ready longest first
  staff: Map<Name, Person> = Map(),
}

fn Shift.person(self, name: Name) -> edit Person {
  edit person = @staff.get(name) else panic("everyone signs in first")
  person
}

fn Shift.call_of(self, name: Name) -> Int? {
  @calls.find_where(call => call.agent == name or call.senior == name)
}

fn Shift.sign_in(edit self, name: Name, post: Post) {
  @staff[name] = Person { post, line: @board.sign_in(edit @tx, name, post) }
  @ready.retain(other => other != name)
  edit call = @calls[@call_of(name) else return]
  if call.senior == name { call.senior = none }
  if call.agent == name or call.left.has(call.desk) { call.agent = none }
}

fn Shift.place_call(edit self, desk: Desk) {
  placed = @board.place_call(edit @tx, Call("topic", desk, Clock.monotonic()))
  expect (placed is none) == (@calls.size == 6)
  if placed is some(line) { @calls.push(ModelCall { line, placed_at: @now, desk }) }
}

fn Shift.caller_does(edit self, index: Int, command: CallerCommand) {
  edit call = @calls[index]
  ended = @board.run_for_caller(edit @tx, call.line, command) catch _ { none }
  var expected: Outcome? = none
  match command {
    :press(_) => {}
    :say(words) => call.said.push(words)
    :yes => expected = call.asked_by.map(post => Outcome.resolved(post))
    :no => call.asked_by = none
    :hang_up => expected = :hung_up
  }

  expect ended?.outcome == expected
  if expected is not none { _ = @calls.remove(index) }
}

fn Shift.agent_does(edit self, name: Name, command: AgentCommand) {
  line = @person(name).line
  ended = @board.run_for_agent(edit @tx, line, command) catch _ { none }
  expect (ended is not none) == (command is :in_call(:drop) and @call_of(name) is not none)

  index = @call_of(name) else {
    if command is :ready | :away { @ready.retain(other => other != name) }
    if command is :ready { @ready.push(name) }
    return
  }

  if command is :in_call(:say(words)) { @person(name).heard.push(words) }
  edit call = @calls[index]
  match command {
    :in_call(:say(words)) => call.said.push(words)
    :in_call(:transfer(desk)) => if desk != call.desk {
      call.left.add(call.desk)
      call = ModelCall { ..call, desk, agent: none, asked_by: none }
    }
    :in_call(:resolve) => call.asked_by = if call.agent is none {
      :senior
    } else {
      :desk(call.desk)
    }
    :in_call(:drop) => _ = @calls.remove(index)
    :ready | :away => {}
  }
}

fn Shift.take_ready(edit self, post: Post) -> Name? {
  index = try @ready.find_where(name => @person(name).post == post)
  @ready.remove(index)
}

// Offers the free staff to every caller, from the earliest on.
fn Shift.serve_in_order(edit self) {
  for index in 0..@calls.size {
    var call = copy @calls[index]
    is_back = call.left.has(call.desk)
    if is_back and call.senior is none { call.senior = @take_ready(:senior) }
    if is_back and call.senior is none { continue }
    if call.agent is none { call.agent = @take_ready(:desk(call.desk)) }
    @calls[index] = call
  }
}

// Reads what someone has been sent, which has to be their own call's conversation, and all of it.
fn Shift.check_notices(edit self, name: Name) {
  call = @call_of(name).map(index => copy @calls[index])
  line = @person(name).line
  outbox = @board.outboxes.collect(line)
  for notice in outbox.text.lines() {
    match notice.words().list() {
      ["CALL", _, _, waited, ..] => {
        expect call is some(joined) and waited == "waited={@now - joined.placed_at}"
      }
      ["HISTORY" | "SAID", _, words] => @person(name).heard.push(words)
      ["END", _] => @person(name).heard.clear()
      else => {}
    }
  }

  expect @person(name).heard == (call?.said else [])
}

fn pick<T: Copy + Owned>(edit rng: random.Rng, choices: [T]) -> T {
  choices[rng.below(choices.size)]
}

fn Shift.take_random_step(edit self, edit rng: random.Rng) {
  name = pick(edit rng, @staff.keys())
  person = copy @person(name)
  desk = pick(edit rng, desks)
  match rng.below(24) {
    0..=2 => @place_call(desk)
    3..=9 => @agent_does(name, :ready)
    10..=14 => @agent_does(name, :in_call(:transfer(desk)))
    15..=16 => @agent_does(name, :in_call(:say("words-{@now}")))
    17..=18 => @agent_does(name, :in_call(:resolve))
    19 => @agent_does(name, pick(edit rng, [AgentCommand.away, AgentCommand.in_call(:drop)]))
    20 => {
      if rng.below(2) == 0 { expect @board.disconnect(edit @tx, person.line) is none }
      @sign_in(name, person.post)
    }
    else => if not @calls.is_empty() { @take_caller_step(edit rng) }
  }
}

fn Shift.take_caller_step(edit self, edit rng: random.Rng) {
  index = rng.below(@calls.size)
  match rng.below(10) {
    0..=3 => @caller_does(index, :say("words-{@now}"))
    4..=6 => @caller_does(index, :yes)
    7 => @caller_does(index, :no)
    8 => @caller_does(index, :hang_up)
    else => {
      call = @calls.remove(index)
      expect @board.disconnect(edit @tx, call.line)?.outcome == :hung_up
      expect @board.disconnect(edit @tx, call.line) is none
    }
  }
}

test "the switchboard connects the same people as the model, and tells them all of it" (seed: u32) {
  var shift = Shift {}, rng = random.new(seed)
  for desk in desks { shift.sign_in(desk, :desk(desk)) }
  shift.sign_in("hal", :desk("housing"))
  shift.sign_in("sam", :senior)
  shift.sign_in("sue", :senior)

  for _ in 0..300 {
    _ = tasks.sleep(1s)
    shift.now += 1
    shift.take_random_step(edit rng)
    shift.serve_in_order()

    expect shift.board.calls.size() == shift.calls.size
    expect shift.board.conversations.size() == shift.calls.size
    for model in shift.calls {
      call = shift.board.calls.at(model.line)
      expect call.agent == model.agent.map(name => shift.person(name).line)
      expect call.senior == model.senior.map(name => shift.person(name).line)
    }

    for name in shift.staff.keys() { shift.check_notices(name) }
  }
}
