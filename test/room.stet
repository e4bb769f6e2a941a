// Checks that the built relay keeps room for its staff, within the machine's real limits.
import exec
import net
import tasks
import ./harness { Client, Setup, connect, log_in, small_memory, with_relay }

const sample: [u8] = embed "../helpline.json"

// Everyone in the sample helpline but Bob, each with their title.
const others: List<(Text, Text)> = [
  ("ann", "housing"),
  ("hal", "housing"),
  ("dee", "disability"),
  ("abe", "appeals"),
  ("sam", "senior"),
  ("sue", "senior"),
  ("meg", "manager"),
]

fn staff_with(agents: Int) -> List<(Text, Text)> {
  List.filled_by(agents, i => ("agent-{i}", "payments")) + others
}

// The sample helpline in 64 MB, with this many agents in Bob's place.
fn helpline_with(name: Str, agents: Int) -> Setup {
  staff = staff_with(agents).map(person => person.0)
  helpline = sample.utf8_lossy().replace("bob", staff[..agents].join(`", "`))
  Setup { name, helpline, staff, variables: [small_memory] }
}

// Returns the call's code, or none if the relay is busy.
fn call_about_bank(edit caller: Client) -> Text? {
  caller.send("CALL")
  if caller.receive() == "BYE busy" { return none }
  for _ in 0..3 { _ = caller.receive() }
  caller.send("PRESS 3")
  line = caller.receive()
  ["CODE", code, ..] = line.words().list() else panic("expected a code, but got {line}")
  caller.hears(["WAIT payments"])
  code
}

// Calls until the relay is busy, and returns the callers and their codes.
fn fill(port: net.Port) -> (List<Client>, List<Text>) {
  var callers = List<Client>(), codes = List<Text>()
  loop {
    var caller = connect(port)
    codes.push(call_about_bank(edit caller) else return (callers, codes))
    callers.push(caller)
  }
}

// Once callers have filled the relay, everyone signs in, Sam signs in again, and a caller returns.
fn admit_everyone(port: net.Port, agents: Int) {
  var (callers, codes) = fill(port)
  Console.print("{callers.size} callers got in beside {agents} agents at payments")
  _staff = staff_with(agents).map(((name, title)) => log_in(port, name, title))
  _sam = log_in(port, "sam", "senior")

  _ = callers.remove(0)
  var kim = connect(port)
  kim.send("RESUME {codes[0]}")
  kim.hears(["RESUMED bank desk=payments"])
}

fn refuse_to_start(setup: Setup) {
  (command, start) = setup.prepare()
  ran = exec.run(command, start, timeout: 10s)
  if ran.code() != 2 or not ran.error.contains("no room for its staff") {
    panic("the relay ended with {ran.code()}, and said {ran.error.utf8_lossy()}")
  }
}

fn main() {
  few_files = exec.ResourceLimit { resource: :files, soft: 1_024, hard: 1_024 }
  large = Setup { ..helpline_with("large", 200), variables: [], limits: [few_files] }
  with_relay(large, port => admit_everyone(port, 200))

  refuse_to_start(helpline_with("too-large", 100))
  with_relay(helpline_with("medium", 30), port => admit_everyone(port, 30))
  with_relay(helpline_with("small", 1), port => {
    if fill(port).0.size != 63 { panic("the sample helpline doesn't take 63 callers") }
  })

  // Staff who have no token need no room.
  few_tokens = Setup { ..helpline_with("few-tokens", 100), staff: ["ann", "sam"] }
  with_relay(few_tokens, port => {
    if fill(port).0.size != 63 { panic("room was kept for staff who can't sign in") }
  })
}
