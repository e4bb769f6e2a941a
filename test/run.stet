// Checks the built relay, for what a simulation can't show: real sockets, speed and memory.
import net
import tasks
import ./harness {
  Client, Setup, await_row, connect, expect_row, fill_queue, is_busy, log_in, resume, sample,
  small_memory, with_relay,
}

// Housing also has this many agents for one check, from temp-0 on.
const temp_count = 200

// Both sides say as much as they may, in lines of this size, and a senior gets all of it.
fn carry_longest_conversation(port: net.Port, size: Int, count: Int) {
  var bob = log_in(port, "bob", "payments"), ann = log_in(port, "ann", "housing")
  var sam = log_in(port, "sam", "senior"), caller = connect(port)
  _ = caller.dial()
  bob.take_call()
  caller.hears(["JOINED bob@payments"])

  words = "x".repeat(size)
  for _ in 0..count {
    caller.send("SAY {words}")
    bob.hears(["SAID caller {words}"])
    bob.send("SAY {words}")
    bob.hears(["OK"])
    caller.hears(["OK", "SAID bob@payments {words}"])
  }

  bob.send("SAY {words}\nTRANSFER housing")
  bob.hears(["ERR conversation_full", "END transferred"])
  ann.take_call()
  ann.send("TRANSFER payments")
  for _ in 0..count {
    ann.hears(["HISTORY caller {words}", "HISTORY bob@payments {words}"])
  }

  ann.hears(["END transferred"])
  sam.take_call()
  for _ in 0..count {
    sam.hears(["HISTORY caller {words}", "HISTORY bob@payments {words}"])
  }

  sam.send("DROP")
  sam.hears(["WAIT payments", "END dropped"])
}

fn move_queue(port: net.Port, edit callers: List<Client>, from: Str, to: Str) {
  var meg = log_in(port, "meg", "manager")
  meg.send("MOVE {from} {to}")
  meg.hears(["OK moved={callers.size}"])
  for edit caller in callers { caller.hears(["MOVED {to}", "WAIT {to}"]) }
}

// The staff can sign in to a relay that's full of callers, move them, and serve them all in order.
fn serve_full_queue(port: net.Port) {
  var callers = fill_queue(port, batch_size: 100)
  count = callers.size
  Console.print("{count} callers are waiting")
  move_queue(port, edit callers, "payments", "housing")
  move_queue(port, edit callers, "housing", "payments")

  var bob = log_in(port, "bob", "payments"), ann = log_in(port, "ann", "housing")
  for _ in 0..count {
    bob.take_call()
    bob.send("TRANSFER housing")
    bob.hears(["END transferred"])
  }

  for edit caller in callers {
    ann.take_call()
    ann.send("RESOLVE")
    confirm = "CONFIRM Is your question resolved? YES or NO"
    caller.hears(["JOINED bob@payments", "MOVED housing", "WAIT housing"])
    caller.hears(["JOINED ann@housing", confirm])
    caller.send("YES")
    ann.hears([confirm, "END resolved"])
  }

  for edit caller in callers { caller.hears(["BYE resolved"]) }
  expect_row(
    port,
    "REPORT",
    "TOPIC bank menu=payments first=housing best=housing resolved={count} misled={count}"
      + " transfers={count + 4} circles=2 hang_ups=0 dropped=2",
  )

  var latest = connect(port)
  _ = latest.dial(desk: "housing")  // The route has changed.
}

// Callers who never answer the menu fill the relay, and the staff can still reach one who did.
fn serve_past_full_menu(port: net.Port) {
  var kim = connect(port), crowd = List<Client>()
  _ = kim.dial()
  loop {
    var caller = connect(port)
    if not caller.enter_menu() { break }
    crowd.push(caller)
  }

  Console.print("{crowd.size} callers are in the menu")
  var bob = log_in(port, "bob", "payments")
  bob.take_call()
  kim.hears(["JOINED bob@payments"])

  // One who gives up makes room for just one more.
  crowd[0].send("HANGUP")
  crowd[0].hears(["BYE hung_up"])
  var lee = connect(port), mo = connect(port)
  _ = lee.dial()
  if mo.enter_menu() { panic("two callers got one seat") }
}

// With the queue full, an agent reads none of the longest history, and is taken off on time.
fn replace_silent_agent(port: net.Port, edit callers: List<Client>) {
  var bob = log_in(port, "bob", "payments")
  edit kim = callers[0]
  words = "x".repeat(4_092)
  for _ in 0..31 {
    kim.send("SAY {words}")
    kim.hears(["OK"])
  }

  began = Clock.monotonic()
  bob.take_call()
  kim.hears(["JOINED bob@payments", "LEFT bob@payments", "WAIT payments"])
  took = Clock.monotonic() - began
  if not (1s <= took <= 3s) { panic("the agent was taken off after {took}") }

  for _ in 0..31 { bob.hears(["HISTORY caller {words}"]) }
  bob.hears(["END no_answer"])
  bob.take_call()
  for _ in 0..31 { bob.hears(["HISTORY caller {words}"]) }
}

// Places a call, drops its connection, and returns its code.
fn call_and_vanish(port: net.Port) -> Text {
  var caller = connect(port)
  caller.dial()
}

// A held call keeps its place on a full relay, which never refuses its code.
fn resume_on_full_relay(port: net.Port) {
  code = call_and_vanish(port)
  await_row(port, "QUEUES", "QUEUE payments waiting=0 signed_in=0 held=1")
  var others = fill_queue(port)

  var kim = resume(port, code), phone = resume(port, code)
  kim.hears(["WAIT payments", "BYE replaced"])
  if not is_busy(port) { panic("coming back freed a place") }

  var bob = log_in(port, "bob", "payments")
  bob.take_call()
  phone.hears(["WAIT payments", "JOINED bob@payments"])

  // The relay was full, and not over its limit, so one who gives up makes room.
  others[0].send("HANGUP")
  others[0].hears(["BYE hung_up"])
  if is_busy(port) { panic("the held call's place was given away") }
}

// On a full relay, a connection that never reads its refusals is closed soon after it's replaced.
fn replace_stuck_connection(port: net.Port) {
  code = call_and_vanish(port)
  _crowd = fill_queue(port)
  kim = resume(port, code)
  began = Clock.monotonic()
  _ = tasks.all(
    () => Net.write(kim.socket, "\n".repeat(16 << 20)),  // This waits until it's closed.
    () => {
      _ = tasks.sleep(1s)
      resume(port, code)
    },
  )

  took = Clock.monotonic() - began
  if took > 10s { panic("the replaced connection was kept for {took}") }
}

// A whole relay's callers are cut off at once, and each is counted.
fn lose_full_queue(port: net.Port, edit callers: List<Client>) {
  count = callers.size
  callers.clear()
  await_row(
    port,
    "REPORT",
    "TOPIC bank menu=payments first=payments resolved=0 misled=0 transfers=0 circles=0"
      + " hang_ups={count} dropped=0",
  )
  if is_busy(port) { panic("their places weren't freed") }
}

// One move sends each of many ready agents the most that a caller can say.
fn move_long_conversations(port: net.Port) {
  var callers = List.filled_by(temp_count, _ => connect(port)), meg = log_in(port, "meg", "manager")
  var temps = List.filled_by(temp_count, i => log_in(port, "temp-{i}", "housing"))
  words = "x".repeat(4_092)
  for i in 0..temp_count {
    _ = callers[i].dial()
    for _ in 0..31 { callers[i].send("SAY {words}") }
    for _ in 0..31 { callers[i].hears(["OK"]) }
    temps[i].send("READY")
    temps[i].hears(["OK"])
  }

  meg.send("MOVE payments housing")
  meg.hears(["OK moved={callers.size}"])
  for i in 0..temp_count {
    callers[i].hears(["MOVED housing", "JOINED temp-{i}@housing"])
    if not temps[i].receive().starts_with("CALL bank desk=housing ") { panic("no call came") }
    for _ in 0..31 { temps[i].hears(["HISTORY caller {words}"]) }
  }
}

// A menu's label or a topic's name of this size is more than a connection may hold.
const huge_size = 40 << 20

// Whoever needs the huge menu is cut off and harms nobody else, unless they're a manager.
fn cap_all_but_managers(port: net.Port) {
  var kim = connect(port), meg = log_in(port, "meg", "manager")
  kim.send("CALL")
  is_cut_off = kim.connection.read_line(8_192).is_empty() catch reason { reason is :aborted }
  if not is_cut_off { panic("a caller's connection went over its limit") }

  meg.send("REPORT")
  meg.hears(["REPORT 5"])
  for _ in 0..4 { _ = meg.receive() }
  if meg.connection.read_line(2 * huge_size).size < huge_size { panic("the report was cut short") }
}

fn main() {
  usual = sample("large")
  with_relay(usual, port => {
    carry_longest_conversation(port, size: 4_092, count: 31)
    carry_longest_conversation(port, size: 1, count: 1_351)
    serve_full_queue(port)
  })

  small = Setup { ..usual, name: "small", variables: [small_memory] }
  with_relay(small, serve_past_full_menu)
  with_relay(Setup { ..small, name: "held" }, resume_on_full_relay)
  with_relay(Setup { ..small, name: "stuck" }, replace_stuck_connection)

  temps = List.filled_by(temp_count, i => "temp-{i}")
  with_temps = usual.helpline.replace("hal", (["hal"] + temps).join(`", "`))
  with_relay(
    Setup { name: "moved", helpline: with_temps, staff: usual.staff + temps },
    move_long_conversations,
  )

  huge = "x".repeat(huge_size)
  with_huge_menu = usual.helpline.replace("New bank details", huge).replace("bank", huge)
  with_relay(Setup { ..usual, name: "capped", helpline: with_huge_menu }, cap_all_but_managers)

  limits = `"seconds_to_answer": 1, "seconds_to_return": 1, "menu"`
  with_relay(
    Setup { ..usual, name: "hurried", helpline: usual.helpline.replace(`"menu"`, limits) },
    port => {
      var callers = fill_queue(port, batch_size: 100)
      replace_silent_agent(port, edit callers)
      lose_full_queue(port, edit callers)
    },
  )
}
