// What the scripts share: starting the built relay, and talking to it. They check what a simulation
// can't show, which is real sockets, speed and memory. All of their callers ask about bank, which
// the sample helpline sends to payments.
import exec
import io
import net
import settings
import tasks
import server/listener

const sample_file: [u8] = embed "../helpline.json"

// ## Clients

pub data Client { connection: listener.Connection, socket: net.Conn }

pub fn connect(port: net.Port) -> Client {
  socket = net.connect("127.0.0.1", port)
  Client { connection: listener.wrap_outgoing(socket.id(), 30s), socket }
}

pub fn Client.send(edit self, line: Str) {
  @connection.send("{line}\n")
  @connection.flush()
}

pub fn Client.receive(edit self) -> Text { @connection.read_line(8_192).utf8_lossy() }

// Checks that these are the next lines to arrive.
pub fn Client.hears(edit self, lines: [Str]) {
  for expected in lines {
    line = @receive()
    if line != expected { panic("expected {expected}, but got {line}") }
  }
}

// Returns false if the relay is busy.
pub fn Client.enter_menu(edit self) -> Bool {
  @send("CALL")
  answer = @receive()
  if answer == "BYE busy" { return false }
  if answer != "ASK 3 What are you calling about?" { panic("a new caller got {answer}") }
  @hears(["CHOICE 1 Help with rent", "CHOICE 2 Disability benefit", "CHOICE 3 New bank details"])
  true
}

// Answers the menu, and returns the call's code.
fn Client.leave_menu(edit self) -> Text {
  @send("PRESS 3")
  line = @receive()
  ["CODE", code, ..] = line.words().list() else panic("expected a code, but got {line}")
  code
}

// Goes through the menu, checks that the call waits for this desk, and returns its code.
pub fn Client.dial(edit self, desk: Str = "payments") -> Text {
  if not @enter_menu() { panic("the relay is busy") }
  code = @leave_menu()
  @hears(["WAIT {desk}"])
  code
}

// Calls until the relay is busy. Connecting in batches is much quicker than one by one, but
// a batch has to fit in the connections that are kept for the staff.
pub fn fill_queue(port: net.Port, batch_size: Int = 1) -> List<Client> {
  var callers = List<Client>()
  loop {
    batch = List.filled_by(batch_size, _ => connect(port))
    for client in take batch {
      var caller = client
      if not caller.enter_menu() { return callers }
      if callers.size == 10_000 { panic("the relay took too many callers") }
      _ = caller.leave_menu()
      caller.hears(["WAIT payments"])
      callers.push(caller)
    }
  }
}

pub fn resume(port: net.Port, code: Str) -> Client {
  var caller = connect(port)
  caller.send("RESUME {code}")
  caller.hears(["RESUMED bank desk=payments"])
  caller
}

pub fn is_busy(port: net.Port) -> Bool {
  var caller = connect(port)
  not caller.enter_menu()
}

pub fn Client.take_call(edit self) {
  @send("READY")
  @hears(["OK"])
  if not @receive().starts_with("CALL bank ") { panic("no call came") }
}

pub fn log_in(port: net.Port, name: Str, title: Str) -> Client {
  var client = connect(port)
  client.send("LOGIN {token_of(name)}")
  client.hears(["WELCOME {name} {title}"])
  client
}

pub fn token_of(name: Str) -> Text { "{name}-0123456789ab" }

// Sends a manager's REPORT or QUEUES, which each have five rows on the sample helpline.
fn Client.rows_of(edit self, command: Str) -> List<Text> {
  @send(command)
  @hears(["{command} 5"])
  List.filled_by(5, _ => @receive())
}

pub fn expect_row(port: net.Port, command: Str, expected: Str) {
  var meg = log_in(port, "meg", "manager")
  rows = meg.rows_of(command)
  if not rows.has(expected) { panic("expected {expected}, but got {rows}") }
}

// Repeats a manager's command until its answer has this row.
pub fn await_row(port: net.Port, command: Str, expected: Str) {
  var meg = log_in(port, "meg", "manager")
  for _ in 0..600 {
    if meg.rows_of(command).has(expected) { return }
    _ = tasks.sleep(50ms)
  }

  panic("a manager never saw {expected}")
}

// ## Relays

// Only 85 connections fit in this much memory.
pub const small_memory = exec.EnvVar { name: "STET_MEMORY", value: "64M" }

// How to start a relay. Its file and its data folder are named after it.
pub data Setup {
  name: Text,
  helpline: Text,
  staff: List<Text>,
  variables: List<exec.EnvVar> = [],
  limits: List<exec.ResourceLimit> = [],
  port_offset: Int = 0,
}

// The sample helpline, with tokens for the four people that most checks need.
pub fn sample(name: Str) -> Setup {
  Setup { name, helpline: sample_file.utf8_lossy(), staff: ["ann", "bob", "sam", "meg"] }
}

fn Setup.port(self) -> net.Port {
  first = settings.port("PORT") else panic("PORT isn't set")
  net.Port.of(first.number() + @port_offset) else panic("there's no such port")
}

// Saves the helpline's file, and returns the command that starts the relay on it.
pub fn Setup.prepare(self) -> (exec.Command, exec.Start) {
  io.save("./{@name}.json", @helpline)
  program = Env.get("PROGRAM") else panic("PROGRAM isn't set")
  command = exec.any_program(program, [
    "--listen",
    "127.0.0.1:{@port()}",
    "--helpline",
    "./{@name}.json",
    "--data",
    "./{@name}",
  ])
  tokens = exec.any_env("TOKENS", @staff.map(name => "{name}:{token_of(name)}").join(","))
  (command, exec.Start { settings: @variables + [tokens], limits: @limits })
}

pub fn with_relay<E>(setup: Setup, check: fn(net.Port) fails E) {
  (command, start) = setup.prepare()
  :started(server) = exec.start(command, exec.Start { ..start, output: :pipe, error: :inherit })
    else panic("the relay didn't start")
  if Exec.stream(server, :output)?.next() is none { panic("the relay didn't start") }
  check(setup.port())
  if exec.stop(server, :term, 10s) is not :exited(0) { panic("the relay didn't stop cleanly") }
}
