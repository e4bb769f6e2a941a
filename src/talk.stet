// Handles one connection: it reads each line, has it carried out, and sends what the client is due.
import net
import shared_state
import tasks
import server/auth_throttle
import server/config { Tokens }
import server/listener { Connection }
import ./call { EndedCall }
import ./code { Code }
import ./evidence { Threshold }
import ./helpline { Choice, Helpline, Menu, Route }
import ./names { LineId, Name, Post, Topic }
import ./office
import ./outboxes
import ./protocol { Farewell, Notice, Refusal }
import ./records { database }
import ./room { Lobby, Seats, Visit }
import ./switchboard { Live, Switchboard }

const max_line_size = 4_096

// This connection has sent that person's token.
spec fn has_proved_name(name: Name) -> Bool {
  any auth_throttle.verify_token_text(_, _, _) returned answer {
    answer is :valid(owner) and owner == name
  }
}

spec fn is_manager(helpline: Helpline) -> Bool {
  any name in helpline.managers { has_proved_name(name) }
}

// This connection has been given a caller's seat, or has sent a call's code or someone's token.
spec fn is_admitted() -> Bool {
  Seats.reserve returned some(_)
    or Switchboard.resume returned some(_)
    or auth_throttle.verify_token_text returned :valid(_)
}

// This connection was given the line for a new call, or for the code of one in progress.
spec fn is_own_call(line: LineId) -> Bool {
  Switchboard.place_call returned line or Switchboard.resume returned some(line)
}

pub fn handle_connection(edit connection: Connection, helpline: Helpline, tokens: Tokens) {
  // **Roles.** Only a manager gets a report or moves a queue, and staff only sign in at their own
  // post.
  claim before office.ask(_) { is_manager(helpline) }
  claim Switchboard.queues never called and Switchboard.move_queue never called
  claim before Switchboard.sign_in(_, _, name, post) {
    has_proved_name(name) and helpline.lists(name, post)
  }

  // A connection only gives commands for its own line, and only collects that line's notices.
  claim before Switchboard.run_for_agent(_, _, line, _) { Switchboard.sign_in returned line }
  claim before Switchboard.run_for_caller(_, _, line, _) { is_own_call(line) }
  claim before Switchboard.collect(_, line) {
    Switchboard.sign_in returned line or is_own_call(line)
  }

  // It only comes back to a call with the code that it sent.
  claim before Switchboard.resume(_, _, code) {
    any protocol.parse_greeting(_) returned greeting { greeting == :resume(code) }
  }

  // **Room for the staff.** After its greeting, a client is only waited for if it's been admitted.
  claim before Connection.read_line(_, _) { Connection.read_line never called or is_admitted() }
  claim before Connection.read_line_or(_, _, _, _) { is_admitted() }

  _visit = Visit(connection.socket)
  connection.mark_idle()
  greeting = connection.read_line(max_line_size) catch :too_long {
    is_code = protocol.parse_greeting(connection.buffered()[..max_line_size]) is some(:resume(_))
    return send(edit connection, :bye(if is_code { :no_such_call } else { :bad_greeting }))
  }

  match protocol.parse_greeting(greeting) {
    some(:call) => serve_new_caller(edit connection, helpline)
    some(:resume(code)) => serve_returning_caller(edit connection, helpline, code)
    some(:log_in(token)) => serve_staff(edit connection, helpline, tokens, token)
    // The client may be speaking another protocol, so its later lines mustn't run as commands.
    none => send(edit connection, :bye(:bad_greeting))
  }
}

// The listener calls this whenever a connection ends, unless handle_connection returned normally.
pub fn send_goodbye(socket: net.Conn, reason: listener.EndReason) {
  // It may have been refused before handle_connection began.
  Lobby.mark_leaving(socket.id().key())
  farewell: Farewell = match reason {
    :full => :busy
    :idle => :idle
    :draining => :closing
    :stopped(_) | :closed | :aborted | :too_long => return
  }

  _ = Net.write(socket, Notice.bye(farewell).encode())
}

fn send(edit connection: Connection, notice: Notice) {
  proved require not notice.quotes_a_call()

  connection.send(notice.encode())
}

// Reads the next line of a client who isn't on the switchboard.
fn next_request(edit connection: Connection) -> List<u8> {
  loop {
    connection.mark_idle()
    return connection.read_line(max_line_size) catch :too_long {
      connection.skip_line()
      send(edit connection, :refused(:too_long))
      continue
    }
  }
}

// ## Callers

fn serve_new_caller(edit connection: Connection, helpline: Helpline) {
  key = connection.socket.key()
  _seat = room.seat_new_caller(key) else return send(edit connection, :bye(:busy))
  route =
    walk_menu(edit connection, helpline.menu) else return send(edit connection, :bye(:hung_up))
  desk = database.state().tally(route.topic).first_desk(route, helpline)
  line = shared_state.change(Live, (board, tx) => board.place_call(edit tx, route.topic, desk))
  serve_call(edit connection, helpline, line)
}

fn serve_returning_caller(edit connection: Connection, helpline: Helpline, code: Code) {
  resumed = shared_state.change(Live, (board, tx) => board.resume(edit tx, code))
  line = resumed else return send(edit connection, :bye(:no_such_call))
  _seat = room.seat_returning_caller(connection.socket.key())
  serve_call(edit connection, helpline, line)
}

fn serve_call(edit connection: Connection, helpline: Helpline, line: LineId) {
  open_line = OpenLine { id: line }
  key = connection.socket.key()
  tasks.cancel_when(
    () => serve_line(edit connection, open_line, helpline.calls_to_reroute, request => {
      command = protocol.parse_caller_command(request) else fail Refusal.bad_command
      shared_state.change(Live, (board, tx) => board.run_for_caller(edit tx, line, command))
    }),
    () => room.wait_until_in_the_way(line, key),
  )
}

// Asks questions until the answers lead to a desk. Returns none if the caller hangs up.
fn walk_menu(edit connection: Connection, menu: Menu, parent: Topic? = none) -> Route? {
  choice = try ask(edit connection, menu)
  match choice.then {
    :desk(desk) => Route { topic: choice.topic(parent), menu_desk: desk }
    // allow(may-not-terminate): each call goes one level down the operator's menu.
    :ask(next) => walk_menu(edit connection, next, choice.topic(parent))
  }
}

fn ask(edit connection: Connection, menu: Menu) -> Choice? {
  send(edit connection, :ask(menu))
  loop {
    match protocol.parse_caller_command(next_request(edit connection)) {
      some(:press(number)) if 1 <= number <= menu.choices.size => return menu.choices[number - 1]
      some(:press(_)) => send(edit connection, :refused(:no_such_choice))
      some(:hang_up) => return none
      else => send(edit connection, :refused(:bad_command))
    }
  }
}

// ## Staff

fn serve_staff(edit connection: Connection, helpline: Helpline, tokens: Tokens, token: Str) {
  owner = match auth_throttle.verify_token_text(connection.socket, token, tokens) {
    :valid(name) => Name.of(name)
    :invalid => none
    :try_later => return send(edit connection, :bye(:busy))
  }

  name = owner else return send(edit connection, :bye(:denied))
  if helpline.managers.has(name) { return serve_manager(edit connection, name) }
  post = helpline.post_of(name) else return send(edit connection, :bye(:denied))
  serve_agent(edit connection, helpline, name, post)
}

fn serve_agent(edit connection: Connection, helpline: Helpline, name: Name, post: Post) {
  Lobby.let_staff_stay(connection.socket.key(), name)
  line = shared_state.change(Live, (board, tx) => board.sign_in(edit tx, name, post))
  open_line = OpenLine { id: line }
  tasks.cancel_when(
    () => serve_line(edit connection, open_line, helpline.calls_to_reroute, request => {
      command = protocol.parse_agent_command(request) else fail Refusal.bad_command
      shared_state.change(Live, (board, tx) => board.run_for_agent(edit tx, line, command))
    }),
    () => watch_clock(line, Duration.from_seconds(helpline.seconds_to_answer)),
  )
}

// This has a task of its own, since the connection's may be stuck writing to an absent agent.
fn watch_clock(line: LineId, limit: Duration) {
  var time_left = limit
  while tasks.sleep(time_left) is :woke {
    now = Clock.monotonic()
    time_left =
      shared_state.change(Live, (board, tx) => board.check_clock(edit tx, line, limit, now))
  }
}

fn serve_manager(edit connection: Connection, name: Name) {
  Lobby.let_staff_stay(connection.socket.key(), name)
  send(edit connection, :welcome(name, "manager"))

  // If the lobby has cut this connection, a newcomer is waiting for its slot.
  while Net.is_open(connection.socket) {
    match protocol.parse_manager_command(next_request(edit connection)) {
      some(command) => connection.send(office.ask(command))
      none => send(edit connection, :refused(:bad_command))
    }
  }
}

// ## Lines on the switchboard

// However the connection ends, even in a panic, this is dropped, and that runs the cleanup.
unique type OpenLine { id: LineId } cleanup disconnect(id)

fn disconnect(line: LineId) {
  shared_state.change(Live, (board, tx) => board.disconnect(edit tx, line, Clock.monotonic()))
}

// Sends the line's notices and runs its requests, until the connection ends.
fn serve_line(
  edit connection: Connection,
  line: OpenLine,
  threshold: Threshold,
  run: fn([u8]) -> EndedCall? fails Refusal,
) {
  id = line.id

  // A client may only be waiting. TCP keepalive drops a dead one.
  connection.idle_timeout = forever
  var is_too_long = false  // whether the request that's arriving has passed the limit
  loop {
    outbox = shared_state.change(Live, (board, _) => board.collect(id))
    connection.send(outbox.text)

    // The listener would flush this too, but by then a caller has given up their seat.
    if outbox.is_last { return connection.flush() }

    connection.mark_idle()
    received = connection.read_line_or(
      max_line_size,
      outboxes.news_for(id),
      () => shared_state.read(Live, board => board.has_news(id)),
    ) catch :too_long {
      // Drop it a piece at a time, since no notice could be sent while waiting for its end.
      connection.skip(max_line_size)
      is_too_long = true
      continue
    }

    request = received else continue
    if is_too_long {
      is_too_long = false
      send(edit connection, :refused(:too_long))
      continue
    }

    ended = run(request) catch refusal {
      shared_state.change(Live, (board, tx) => board.refuse(edit tx, id, refusal))
      continue
    }

    if ended is some(call) { records.save(call, threshold) }
  }
}
