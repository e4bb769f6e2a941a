// The lines that clients send, and the lines that they get. README.md explains each.
import ./call { Call }
import ./code { Code }
import ./conversation { Remark, Speaker }
import ./helpline { Menu }
import ./names { Desk, Name, Phrase, Post, Topic }
import ./report

// A connection's first line.
pub type Greeting = call | resume(Code) | log_in(token: Text)

pub type CallerCommand = press(Int) | say(Phrase) | yes | no | hang_up
pub type AgentCommand = ready | away | in_call(CallCommand)

// What an agent or a senior can do during a call.
pub type CallCommand = say(Phrase) | transfer(Desk) | resolve | drop

pub type ManagerCommand = report | queues | move(from: Text, to: Text)

// Why a command was refused. The client gets "ERR" and the case's name.
pub type Refusal =
  | bad_command        // This client has no such command, or its arguments are wrong.
  | too_long           // The line is over the size limit.
  | no_such_choice     // The menu doesn't offer that number, or is over.
  | not_asked          // Nobody is asking the caller whether their question is resolved.
  | on_a_call          // The agent has to finish their call first.
  | no_call            // The agent isn't on a call.
  | no_such_desk       // The helpline has no desk by that name.
  | same_desk          // The call or the queue is at that desk already.
  | conversation_full  // This side of the call has said as much as the relay can carry.

// Why the relay is closing a connection. The client gets "BYE" and the case's name.
pub type Farewell =
  | bad_greeting  // The first line wasn't a greeting.
  | denied        // The token isn't that of anyone on the staff.
  | no_such_call  // The code isn't that of a call in progress.
  | replaced      // The agent has signed in, or the caller has come back, on another connection.
  | hung_up       // The caller asked to end the call.
  | resolved      // The caller said that their question is resolved.
  | dropped       // One of the staff ended the call.
  | busy          // The relay has no room.
  | idle          // The client was silent for too long.
  | closing       // The relay is shutting down.

// Why an agent's part in a call is over. They get "END" and the case's name.
pub type Parting =
  | resolved     // The caller said that their question is resolved.
  | dropped      // One of the staff ended the call.
  | transferred  // The call went to another desk.
  | senior_lost  // The joint call lost its senior, and waits for another.
  | no_answer    // They left the caller unanswered for too long.
  | hung_up      // The caller hung up.
  | caller_lost  // The caller was cut off, and their call is held.

pub data QueueSize { post: Post, waiting: Int, signed_in: Int, held: Int }

pub type Notice =
  | ask(Menu)
  | code(Code)
  | resumed(topic: Topic, desk: Desk)
  | welcome(name: Name, title: Text)
  | ok
  | wait(Post)
  | call(call: Call, waited: Duration)
  | history(Remark)
  | joined(Speaker)
  | said(Remark)
  | left(Speaker)
  | moved(Desk)
  | confirm
  | withdrawn
  | unresolved
  | end(Parting)
  | report(List<report.Row>)
  | queues(List<QueueSize>)
  | queue_moved(calls: Int)
  | refused(Refusal)
  | bye(Farewell)

pub spec fn Notice.quotes_a_call(self) -> Bool { self is :history(_) | :said(_) | :code(_) }

// Splits a line into its first word and the rest. Only SAY keeps any further spaces between them.
fn split_command(line: [u8]) -> (Str, Str?)? {
  (word, rest) = (try line.utf8()).trim().cut(' ')
  (word, if word == "SAY" { rest } else { rest?.trim_start_chars(" ") })
}

pub fn parse_greeting(line: [u8]) -> Greeting? {
  // A code that isn't even text is just a wrong one.
  if line.trim().strip_prefix("RESUME ") is some(code) {
    return :resume(Code.given(code.utf8_lossy().trim_start_chars(" ")))
  }

  match try split_command(line) {
    ("CALL", none) => :call
    ("LOGIN", some(token)) => :log_in(token)
    else => none
  }
}

pub fn parse_caller_command(line: [u8]) -> CallerCommand? {
  match try split_command(line) {
    ("PRESS", some(number)) => :press(try number.parse_digits(10))
    ("SAY", some(words)) => :say(try Phrase.of(words))
    ("YES", none) => :yes
    ("NO", none) => :no
    ("HANGUP", none) => :hang_up
    else => none
  }
}

pub fn parse_agent_command(line: [u8]) -> AgentCommand? {
  match try split_command(line) {
    ("READY", none) => :ready
    ("AWAY", none) => :away
    ("SAY", some(words)) => :in_call(:say(try Phrase.of(words)))
    ("TRANSFER", some(desk)) => :in_call(:transfer(try Desk.of(desk)))
    ("RESOLVE", none) => :in_call(:resolve)
    ("DROP", none) => :in_call(:drop)
    else => none
  }
}

pub fn parse_manager_command(line: [u8]) -> ManagerCommand? {
  match try split_command(line) {
    ("REPORT", none) => :report
    ("QUEUES", none) => :queues
    ("MOVE", some(desks)) if desks.words().list() is [from, to] => :move(from, to)
    else => none
  }
}

// Returns the notice as it's sent, with a line break after each of its lines.
pub fn Notice.encode(self) -> Text {
  match self {
    :ask(menu) => {
      var text = "ASK {menu.choices.size} {menu.question}\n"
      for index, choice in menu.choices { text.add("CHOICE {index + 1} {choice.label}\n") }
      text
    }
    :code(code) =>
      "CODE {code.expose()} If you are cut off, connect again and send RESUME and this code\n"
    :resumed(topic, desk) => "RESUMED {topic} desk={desk}\n"
    :welcome(name, title) => "WELCOME {name} {title}\n"
    :ok => "OK\n"
    :wait(post) => "WAIT {post.title()}\n"
    :call(call, waited) => {
      left = if call.left.is_empty() { "" } else { " left={call.left.join(",")}" }
      "CALL {call.topic} desk={call.desk} waited={waited.seconds()}{left}\n"
    }
    :history(remark) => "HISTORY {label(remark.speaker)} {remark.words}\n"
    :joined(speaker) => "JOINED {label(speaker)}\n"
    :said(remark) => "SAID {label(remark.speaker)} {remark.words}\n"
    :left(speaker) => "LEFT {label(speaker)}\n"
    :moved(desk) => "MOVED {desk}\n"
    :confirm => "CONFIRM Is your question resolved? YES or NO\n"
    :withdrawn => "WITHDRAWN\n"
    :unresolved => "UNRESOLVED\n"
    :end(parting) => "END {parting.name}\n"
    :report(rows) => "REPORT {rows.size}\n" + rows.map(topic_line).join("")
    :queues(queues) => "QUEUES {queues.size}\n" + queues.map(queue_line).join("")
    :queue_moved(calls) => "OK moved={calls}\n"
    :refused(refusal) => "ERR {refusal.name}\n"
    :bye(farewell) => "BYE {farewell.name}\n"
  }
}

fn label(speaker: Speaker) -> Text {
  match speaker {
    :caller => "caller"
    :staff(name, post) => "{name}@{post.title()}"
  }
}

fn topic_line(row: report.Row) -> Text {
  best = if row.best() is some(post) { " best={post.title()}" } else { "" }
  tally = row.tally
  "TOPIC {row.route.topic} menu={row.route.menu_desk} first={row.first_desk}{best}"
    + " resolved={row.resolved()} misled={row.misled()} transfers={tally.transfers}"
    + " circles={tally.circles} hang_ups={tally.hang_ups} dropped={tally.dropped}\n"
}

fn queue_line(queue: QueueSize) -> Text {
  "QUEUE {queue.post.title()} waiting={queue.waiting} signed_in={queue.signed_in}"
    + " held={queue.held}\n"
}
