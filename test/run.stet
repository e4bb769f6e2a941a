// Checks the built relay, for what a simulation can't show: real sockets, speed and memory.
import net
import tasks
import ./harness { Client, Setup, connect, helpline, log_in, small_memory, with_relay }

// Payments also has this many agents for one check, from temp-0 on.
const temp_count = 200

// Both sides say as much as they may, in lines of this size, and a senior gets all of it.
fn carry_longest_conversation(port: net.Port, size: Int, count: Int) {
  var ann = log_in(port, "ann", "housing"), bob = log_in(port, "bob", "payments")
  var sam = log_in(port, "sam", "senior"), caller = connect(port)
  _ = caller.dial()
  ann.take_call()
  caller.hears(["JOINED ann@housing"])

  words = "x".repeat(size)
  for _ in 0..count {
    caller.send("SAY {words}")
    ann.hears(["SAID caller {words}"])
    ann.send("SAY {words}")
    ann.hears(["OK"])
    caller.hears(["OK", "SAID ann@housing {words}"])
  }

  ann.send("SAY {words}\nTRANSFER payments")
  ann.hears(["ERR conversation_full", "END transferred"])
  bob.take_call()
  bob.send("TRANSFER housing")
  for _ in 0..count {
    bob.hears(["HISTORY caller {words}", "HISTORY ann@housing {words}"])
  }

  bob.hears(["END transferred"])
  sam.take_call()
  for _ in 0..count {
    sam.hears(["HISTORY caller {words}", "HISTORY ann@housing {words}"])
  }

  sam.send("DROP")
  sam.hears(["WAIT housing", "END dropped"])
}

// Calls until the relay is busy. Connecting in batches is much quicker than one by one, but
// a batch has to fit in the connections that are kept for the staff.
fn fill_queue(port: net.Port, batch_size: Int = 100) -> List<Client> {
  var callers = List<Client>()
  loop {
    batch = List.filled_by(batch_size, _ => connect(port))
    for client in take batch {
      var caller = client
      if not caller.enter_menu() { return callers }
      if callers.size == 10_000 { panic("the relay took too many callers") }
      _ = caller.leave_menu()
      caller.hears(["WAIT housing"])
      callers.push(caller)
    }
  }
}

fn move_queue(port: net.Port, edit callers: List<Client>, from: Str, to: Str) {
  var meg = log_in(port, "meg", "manager")
  meg.send("MOVE {from} {to}")
  meg.hears(["OK moved={callers.size}"])
  for edit caller in callers { caller.hears(["MOVED {to}", "WAIT {to}"]) }
}

// The staff can sign in to a relay that's full of callers, move them, and serve them all in order.
fn serve_full_queue(port: net.Port) {
  var callers = fill_queue(port)
  count = callers.size
  Console.print("{count} callers are waiting")
  move_queue(port, edit callers, "housing", "payments")
  move_queue(port, edit callers, "payments", "housing")

  var ann = log_in(port, "ann", "housing"), bob = log_in(port, "bob", "payments")
  for _ in 0..count {
    ann.take_call()
    ann.send("TRANSFER payments")
    ann.hears(["END transferred"])
  }

  for edit caller in callers {
    bob.take_call()
    bob.send("RESOLVE")
    confirm = "CONFIRM Is your question resolved? YES or NO"
    caller.hears(["JOINED ann@housing", "MOVED payments", "WAIT payments"])
    caller.hears(["JOINED bob@payments", confirm])
    caller.send("YES")
    bob.hears([confirm, "END resolved"])
  }

  for edit caller in callers { caller.hears(["BYE resolved"]) }
  var meg = log_in(port, "meg", "manager")
  meg.send("REPORT")
  meg.hears([
    "REPORT 1",
    "TOPIC rent menu=housing first=payments best=payments resolved={count} misled={count}"
      + " transfers={count + 4} circles=2 hang_ups=0 dropped=2",
  ])

  var latest = connect(port)
  if latest.dial() != "WAIT payments" { panic("the route didn't change") }
}

// Callers who never answer the menu fill the relay, and the staff can still reach one who did.
fn serve_past_full_menu(port: net.Port) {
  var kim = connect(port), crowd = List<Client>()
  if kim.dial() != "WAIT housing" { panic("the first caller didn't get through") }
  loop {
    var caller = connect(port)
    if not caller.enter_menu() { break }
    crowd.push(caller)
  }

  Console.print("{crowd.size} callers are in the menu")
  var ann = log_in(port, "ann", "housing")
  ann.take_call()
  kim.hears(["JOINED ann@housing"])

  // One who gives up makes room for just one more.
  crowd[0].send("HANGUP")
  crowd[0].hears(["BYE hung_up"])
  var lee = connect(port), mo = connect(port)
  if lee.dial() != "WAIT housing" { panic("the seat wasn't freed") }
  if mo.enter_menu() { panic("two callers got one seat") }
}

// With the queue full, an agent reads none of the longest history, and is taken off on time.
fn replace_silent_agent(port: net.Port, edit callers: List<Client>) {
  var ann = log_in(port, "ann", "housing")
  edit kim = callers[0]
  words = "x".repeat(4_092)
  for _ in 0..31 {
    kim.send("SAY {words}")
    kim.hears(["OK"])
  }

  began = Clock.monotonic()
  ann.take_call()
  kim.hears(["JOINED ann@housing", "LEFT ann@housing", "WAIT housing"])
  took = Clock.monotonic() - began
  if not (1s <= took <= 3s) { panic("the agent was taken off after {took}") }

  for _ in 0..31 { ann.hears(["HISTORY caller {words}"]) }
  ann.hears(["END no_answer"])
  ann.take_call()
  for _ in 0..31 { ann.hears(["HISTORY caller {words}"]) }
}

fn resume(port: net.Port, code: Str) -> Client {
  var caller = connect(port)
  caller.send("RESUME {code}")
  caller.hears(["RESUMED rent desk=housing"])
  caller
}

fn is_busy(port: net.Port) -> Bool {
  var caller = connect(port)
  not caller.enter_menu()
}

// Places a call, drops its connection, and returns its code.
fn call_and_vanish(port: net.Port) -> Text {
  var caller = connect(port)
  if not caller.enter_menu() { panic("the relay is busy") }
  caller.leave_menu()
}

// Repeats a manager's command until the first row of its answer is this one.
fn await_row(port: net.Port, command: Str, expected: Str) {
  var meg = log_in(port, "meg", "manager")
  for _ in 0..600 {
    meg.send(command)
    count = meg.receive().trim_prefix("{command} ").to_int() else panic("no answer came")
    if List.filled_by(count, _ => meg.receive())[0] == expected { return }
    _ = tasks.sleep(50ms)
  }

  panic("a manager never saw {expected}")
}

// A held call keeps its place on a full relay, which never refuses its code.
fn resume_on_full_relay(port: net.Port) {
  code = call_and_vanish(port)
  await_row(port, "QUEUES", "QUEUE housing waiting=0 signed_in=0 held=1")
  var others = fill_queue(port, batch_size: 1)

  var kim = resume(port, code), phone = resume(port, code)
  kim.hears(["WAIT housing", "BYE replaced"])
  if not is_busy(port) { panic("coming back freed a place") }

  var ann = log_in(port, "ann", "housing")
  ann.take_call()
  phone.hears(["WAIT housing", "JOINED ann@housing"])

  // The relay was full, and not over its limit, so one who gives up makes room.
  others[0].send("HANGUP")
  others[0].hears(["BYE hung_up"])
  if is_busy(port) { panic("the held call's place was given away") }
}

// On a full relay, a connection that never reads its refusals is closed soon after it's replaced.
fn replace_stuck_connection(port: net.Port) {
  code = call_and_vanish(port)
  _crowd = fill_queue(port, batch_size: 1)
  kim = resume(port, code)
  began = Clock.monotonic()
  _ = tasks.all(
    () => Net.write(kim.socket, "\n".repeat(16 << 20)),  // This waits until it's closed.
    () => {
      _ = tasks.sleep(1s)
      resume(port, code)
    },
  )

  took = Clock.monotonic() - began
  if took > 10s { panic("the replaced connection was kept for {took}") }
}

// A whole relay's callers are cut off at once, and each is counted.
fn lose_full_queue(port: net.Port, edit callers: List<Client>) {
  count = callers.size
  callers.clear()
  await_row(
    port,
    "REPORT",
    "TOPIC rent menu=housing first=housing resolved=0 misled=0 transfers=0 circles=0"
      + " hang_ups={count} dropped=0",
  )
  if is_busy(port) { panic("their places weren't freed") }
}

// One move sends each of many ready agents the most that a caller can say.
fn move_long_conversations(port: net.Port) {
  var callers = List.filled_by(temp_count, _ => connect(port)), meg = log_in(port, "meg", "manager")
  var temps = List.filled_by(temp_count, i => log_in(port, "temp-{i}", "payments"))
  words = "x".repeat(4_092)
  for i in 0..temp_count {
    _ = callers[i].dial()
    for _ in 0..31 { callers[i].send("SAY {words}") }
    for _ in 0..31 { callers[i].hears(["OK"]) }
    temps[i].send("READY")
    temps[i].hears(["OK"])
  }

  meg.send("MOVE housing payments")
  meg.hears(["OK moved={callers.size}"])
  for i in 0..temp_count {
    callers[i].hears(["MOVED payments", "JOINED temp-{i}@payments"])
    if not temps[i].receive().starts_with("CALL rent desk=payments ") { panic("no call came") }
    for _ in 0..31 { temps[i].hears(["HISTORY caller {words}"]) }
  }
}

// A menu's label or a topic's name of this size is more than a connection may hold.
const huge_size = 40 << 20

// Whoever needs the huge menu is cut off and harms nobody else, unless they're a manager.
fn cap_all_but_managers(port: net.Port) {
  var kim = connect(port), meg = log_in(port, "meg", "manager")
  kim.send("CALL")
  is_cut_off = kim.connection.read_line(8_192).is_empty() catch reason { reason is :aborted }
  if not is_cut_off { panic("a caller's connection went over its limit") }

  meg.send("REPORT")
  meg.hears(["REPORT 1"])
  if meg.connection.read_line(2 * huge_size).size < huge_size { panic("the report was cut short") }
}

fn main() {
  usual = Setup { name: "large", helpline, staff: ["ann", "bob", "sam", "meg"] }
  with_relay(usual, port => {
    carry_longest_conversation(port, size: 4_092, count: 31)
    carry_longest_conversation(port, size: 1, count: 1_351)
    serve_full_queue(port)
  })

  small = Setup { ..usual, name: "small", variables: [small_memory] }
  with_relay(small, serve_past_full_menu)
  with_relay(Setup { ..small, name: "held" }, resume_on_full_relay)
  with_relay(Setup { ..small, name: "stuck" }, replace_stuck_connection)

  temps = List.filled_by(temp_count, i => "temp-{i}")
  with_temps = helpline.replace("bob", (["bob"] + temps).join(`", "`))
  with_relay(
    Setup { name: "moved", helpline: with_temps, staff: usual.staff + temps },
    move_long_conversations,
  )

  huge = "x".repeat(huge_size)
  with_huge_menu = helpline.replace("rent", huge).replace("Rent", huge)
  with_relay(Setup { ..usual, name: "capped", helpline: with_huge_menu }, cap_all_but_managers)

  limits = `"seconds_to_answer": 1, "seconds_to_return": 1, "menu"`
  with_relay(
    Setup { ..usual, name: "hurried", helpline: helpline.replace(`"menu"`, limits) },
    port => {
      var callers = fill_queue(port)
      replace_silent_agent(port, edit callers)
      lose_full_queue(port, edit callers)
    },
  )
}
