// Checks the built relay, for what a simulation can't show: real sockets, speed and memory.
import exec
import io
import net
import settings
import server/listener

const helpline = `
  {
    "desks": {"housing": ["ann"], "payments": ["bob"]},
    "seniors": ["sam"],
    "managers": ["meg"],
    "menu": {
      "question": "Why?",
      "choices": [{"name": "rent", "label": "Rent", "then": {"desk": "housing"}}]
    }
  }
  `

type Client { connection: listener.Connection, socket: net.Conn }

fn connect(port: net.Port) -> Client {
  socket = net.connect("127.0.0.1", port)
  Client { connection: listener.wrap_outgoing(socket.id(), 30s), socket }
}

fn Client.send(edit self, line: Str) {
  @connection.send("{line}\n")
  @connection.flush()
}

fn Client.receive(edit self) -> Text { @connection.read_line(8_192).utf8_lossy() }

// Checks that these are the next lines to arrive.
fn Client.hears(edit self, lines: [Str]) {
  for expected in lines {
    line = @receive()
    if line != expected { panic("expected {expected}, but got {line}") }
  }
}

fn dial(port: net.Port, desk: Str) -> Client {
  var caller = connect(port)
  caller.send("CALL\nPRESS 1")
  caller.hears(["ASK 1 Why?", "CHOICE 1 Rent", "WAIT {desk}"])
  caller
}

const tokens: Literal = "ann:ann-0123456789abcdef,bob:bob-0123456789abcdef,sam:sam-0123456789abcdef"

fn main() {
  program = Env.get("PROGRAM") else panic("PROGRAM isn't set")
  port = settings.port("PORT") else panic("PORT isn't set")
  io.save("helpline.json", helpline)
  command =
    exec.any_program(program, ["--listen", "127.0.0.1:{port}", "--helpline", "helpline.json"])
  start = exec.Start {
    output: :pipe,
    error: :inherit,
    settings: [exec.EnvVar { name: "TOKENS", value: "{tokens}" }],
  }

  :started(server) = exec.start(command, start) else panic("the relay didn't start")
  if Exec.stream(server, :output)?.next() is none { panic("the relay didn't start") }

  _ = dial(port, "housing")

  if exec.stop(server, :term, 10s) is not :exited(0) { panic("the relay didn't stop cleanly") }
}
