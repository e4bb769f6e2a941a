// What the scripts share: starting the built relay, and talking to it.
import exec
import io
import net
import settings
import server/listener

pub const helpline = `
  {
    "desks": {"housing": ["ann"], "payments": ["bob"]},
    "seniors": ["sam"],
    "managers": ["meg"],
    "menu": {
      "question": "Why?",
      "choices": [{"name": "rent", "label": "Rent", "then": {"desk": "housing"}}]
    }
  }
  `

pub data Client { connection: listener.Connection, socket: net.Conn }

pub fn connect(port: net.Port) -> Client {
  socket = net.connect("127.0.0.1", port)
  Client { connection: listener.wrap_outgoing(socket.id(), 30s), socket }
}

pub fn Client.send(edit self, line: Str) {
  @connection.send("{line}\n")
  @connection.flush()
}

pub fn Client.receive(edit self) -> Text { @connection.read_line(8_192).utf8_lossy() }

// Checks that these are the next lines to arrive.
pub fn Client.hears(edit self, lines: [Str]) {
  for expected in lines {
    line = @receive()
    if line != expected { panic("expected {expected}, but got {line}") }
  }
}

// Returns false if the relay is busy.
pub fn Client.enter_menu(edit self) -> Bool {
  @send("CALL")
  answer = @receive()
  if answer == "BYE busy" { return false }
  if answer != "ASK 1 Why?" { panic("a new caller got {answer}") }
  @hears(["CHOICE 1 Rent"])
  true
}

// Answers the menu, and returns the call's code.
pub fn Client.leave_menu(edit self) -> Text {
  @send("PRESS 1")
  line = @receive()
  ["CODE", code, ..] = line.words().list() else panic("expected a code, but got {line}")
  code
}

// Goes through the menu, and returns the line that follows the code.
pub fn Client.dial(edit self) -> Text {
  if not @enter_menu() { panic("the relay is busy") }
  _ = @leave_menu()
  @receive()
}

pub fn Client.take_call(edit self) {
  @send("READY")
  @hears(["OK"])
  if not @receive().starts_with("CALL rent ") { panic("no call came") }
}

pub fn log_in(port: net.Port, name: Str, title: Str) -> Client {
  var client = connect(port)
  client.send("LOGIN {token_of(name)}")
  client.hears(["WELCOME {name} {title}"])
  client
}

pub fn token_of(name: Str) -> Text { "{name}-0123456789ab" }

// Only 85 connections fit in this much memory.
pub const small_memory = exec.EnvVar { name: "STET_MEMORY", value: "64M" }

// How to start a relay. Its file and its data folder are named after it.
pub data Setup {
  name: Text,
  helpline: Text,
  staff: List<Text>,
  variables: List<exec.EnvVar> = [],
  limits: List<exec.ResourceLimit> = [],
  port_offset: Int = 0,
}

fn Setup.port(self) -> net.Port {
  first = settings.port("PORT") else panic("PORT isn't set")
  net.Port.of(first.number() + @port_offset) else panic("there's no such port")
}

// Saves the helpline's file, and returns the command that starts the relay on it.
pub fn Setup.prepare(self) -> (exec.Command, exec.Start) {
  io.save("./{@name}.json", @helpline)
  program = Env.get("PROGRAM") else panic("PROGRAM isn't set")
  command = exec.any_program(program, [
    "--listen",
    "127.0.0.1:{@port()}",
    "--helpline",
    "./{@name}.json",
    "--data",
    "./{@name}",
  ])
  tokens = exec.any_env("TOKENS", @staff.map(name => "{name}:{token_of(name)}").join(","))
  (command, exec.Start { settings: @variables + [tokens], limits: @limits })
}

pub fn with_relay<E>(setup: Setup, check: fn(net.Port) fails E) {
  (command, start) = setup.prepare()
  :started(server) = exec.start(command, exec.Start { ..start, output: :pipe, error: :inherit })
    else panic("the relay didn't start")
  if Exec.stream(server, :output)?.next() is none { panic("the relay didn't start") }
  check(setup.port())
  if exec.stop(server, :term, 10s) is not :exited(0) { panic("the relay didn't stop cleanly") }
}
