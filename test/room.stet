// Checks that the built relay keeps room for its staff, within the machine's real limits.
import exec
import net
import sockets { Sockets }
import tasks
import ./harness {
  Setup, connect, fill_queue, log_in, resume, sample, small_memory, token_of, with_relay,
}

// Everyone in the sample helpline but Bob, each with their title.
const others: List<(Text, Text)> = [
  ("ann", "housing"),
  ("hal", "housing"),
  ("dee", "disability"),
  ("abe", "appeals"),
  ("sam", "senior"),
  ("sue", "senior"),
  ("meg", "manager"),
]

fn staff_with(agents: Int) -> List<(Text, Text)> {
  List.filled_by(agents, i => ("agent-{i}", "payments")) + others
}

// The sample helpline in 64 MB, with this many agents in Bob's place.
fn helpline_with(name: Str, agents: Int) -> Setup {
  staff = staff_with(agents).map(person => person.0)
  helpline = sample(name).helpline.replace("bob", staff[..agents].join(`", "`))
  Setup { name, helpline, staff, variables: [small_memory] }
}

// Once callers have filled the relay, everyone signs in, Sam signs in again, and a caller returns.
fn admit_everyone(port: net.Port, agents: Int) {
  var kim = connect(port)
  code = kim.dial()
  crowd = fill_queue(port)
  Console.print("{crowd.size + 1} callers got in beside {agents} agents at payments")
  _staff = staff_with(agents).map(((name, title)) => log_in(port, name, title))
  _sam = log_in(port, "sam", "senior")

  Net.close(kim.socket)
  _ = resume(port, code)
}

fn refuse_to_start(setup: Setup) {
  (command, start) = setup.prepare()
  ran = exec.run(command, start, timeout: 10s)
  if ran.code() != 2 or not ran.error.contains("no room for its staff") {
    panic("the relay ended with {ran.code()}, and said {ran.error.utf8_lossy()}")
  }
}

// Opens a connection with a small buffer, and uses it for 12 seconds without reading.
fn pester(port: net.Port, misuse: fn(net.Conn)) {
  :ok(socket) = Sockets.open(:ipv4) else panic("there's no socket to flood with")
  if Sockets.set_option(socket, :receive_buffer, :number(2_048)) is not :done {
    panic("the buffer's size wasn't set")
  }

  if Sockets.connect(socket, "127.0.0.1", port) is not :connected { return }
  _ = tasks.within(12s, () => {
    misuse(socket)
    _ = tasks.sleep(12s)
  })
}

// From 8 seconds into a flood of 100 connections a second, Ann signs in four times a second.
fn sign_in_through_flood(port: net.Port, misuse: concurrent fn(net.Conn)) {
  tasks.cancel_when(
    () => {
      _ = tasks.sleep(8s)
      for _ in 0..50 {
        _ann = log_in(port, "ann", "housing")
        _ = tasks.sleep(250ms)
      }
    },
    () => tasks.each_index(3_000, i => if tasks.sleep(10ms * i) is :woke { pester(port, misuse) }),
  )
}

type Flood = resumes | slips | strangers

fn hold_off(port: net.Port, flood: Flood) {
  match flood {
    :resumes => {
      var kim = connect(port)
      code = kim.dial()
      for _ in 0..31 {
        kim.send("SAY {"x".repeat(4_092)}")
        kim.hears(["OK"])
      }

      sign_in_through_flood(port, socket => _ = Net.write(socket, "RESUME {code}\n"))
    }
    :slips => {
      lines = "CALL\n{"X\n".repeat(600)}HANGUP\n"
      sign_in_through_flood(port, socket => _ = Net.write(socket, lines))
    }
    :strangers => sign_in_through_flood(port, socket => {
      _ = Net.write(socket, "HELLO\n")
      while tasks.sleep(500ms) is :woke { _ = Net.write(socket, "x") }
    })
  }
}

// Pours blank lines into the menu, and throws the refusals away.
fn chatter(port: net.Port) {
  socket = net.connect("127.0.0.1", port) catch e { panic("a caller could not connect: {e}") }
  _ = Net.write(socket, "CALL\n")
  tasks.cancel_when(
    () => while Net.write(socket, "\n".repeat(4_096)) is :sent {},
    () => {
      var refusals = List<u8>()
      while Net.read(socket, edit refusals, 1 << 16) is :ok(_) { refusals.clear() }
    },
  )
}

// Callers who keep the relay's core busy don't make the staff wait in line behind them.
fn sign_in_past_chatter(port: net.Port) {
  tasks.cancel_when(
    () => for _ in 0..5 {
      _ = tasks.sleep(500ms)
      began = Clock.monotonic()
      _ann = log_in(port, "ann", "housing")
      took = Clock.monotonic() - began
      if took > 10s { panic("signing in took {took}") }
    },
    () => tasks.each_index(300, _ => chatter(port)),
  )
}

// A connection that's cut gives up its slot at once, however many commands it has sent ahead.
fn sign_in_past_busy_manager(port: net.Port) {
  _crowd = fill_queue(port)
  for _ in 0..5 {
    _windows = List.filled_by(100, _ => {
      meg = connect(port)
      _ = Net.write(meg.socket, "LOGIN {token_of("meg")}\n{"REPORT\n".repeat(2_000)}")
      meg
    })

    _ann = log_in(port, "ann", "housing")
  }
}

fn main() {
  few_files = exec.ResourceLimit { resource: :files, soft: 1_024, hard: 1_024 }
  large = Setup { ..helpline_with("large", 200), variables: [], limits: [few_files] }
  with_relay(large, port => admit_everyone(port, 200))

  refuse_to_start(helpline_with("too-large", 100))
  with_relay(helpline_with("medium", 30), port => admit_everyone(port, 30))
  with_relay(helpline_with("small", 1), port => {
    if fill_queue(port).size != 63 { panic("the sample helpline doesn't take 63 callers") }
  })

  // Staff who have no token need no room.
  few_tokens = Setup { ..helpline_with("few-tokens", 100), staff: ["ann", "sam"] }
  with_relay(few_tokens, port => {
    if fill_queue(port).size != 63 { panic("room was kept for staff who can't sign in") }
  })

  with_relay(Setup { ..helpline_with("chatter", 1), variables: [] }, sign_in_past_chatter)
  with_relay(helpline_with("windows", 1), sign_in_past_busy_manager)
  _ = tasks.map(Flood.all, flood => {
    setup = Setup { ..helpline_with(flood.name, 1), port_offset: Int(flood) }
    with_relay(setup, port => hold_off(port, flood))
  })
}
