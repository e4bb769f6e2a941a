// Checks that the longest conversations fit in a connection's memory, and that the limit is kept.
import net
import ./harness { Setup, connect, expect_row, log_in, sample, with_relay }

// Housing also has this many agents for one check, from temp-0 on.
const temp_count = 200

// A menu's label or a topic's name of this size is more than a connection may hold.
const huge_size = 40 << 20

// Both sides say as much as they may, in lines of this size, and a senior gets all of it.
fn carry_longest_conversation(port: net.Port, size: Int, count: Int) {
  var bob = log_in(port, "bob", "payments"), ann = log_in(port, "ann", "housing")
  var sam = log_in(port, "sam", "senior"), caller = connect(port)
  _ = caller.dial()
  bob.take_call()
  caller.hears(["JOINED bob@payments"])

  words = "x".repeat(size)
  for _ in 0..count {
    caller.send("SAY {words}")
    bob.hears(["SAID caller {words}"])
    bob.send("SAY {words}")
    bob.hears(["OK"])
    caller.hears(["OK", "SAID bob@payments {words}"])
  }

  bob.send("SAY {words}\nTRANSFER housing")
  bob.hears(["ERR conversation_full", "END transferred"])
  ann.take_call()
  ann.send("TRANSFER payments")
  for _ in 0..count {
    ann.hears(["HISTORY caller {words}", "HISTORY bob@payments {words}"])
  }

  ann.hears(["END transferred"])
  sam.take_call()
  for _ in 0..count {
    sam.hears(["HISTORY caller {words}", "HISTORY bob@payments {words}"])
  }

  sam.send("DROP")
  sam.hears(["WAIT payments", "END dropped"])
}

fn carry_longest_conversations(port: net.Port) {
  carry_longest_conversation(port, size: 4_092, count: 31)
  carry_longest_conversation(port, size: 1, count: 1_351)

  // Each of the two calls was transferred twice, came full circle and was dropped.
  expect_row(
    port,
    "REPORT",
    "TOPIC bank menu=payments first=payments resolved=0 misled=0 transfers=4 circles=2"
      + " hang_ups=0 dropped=2",
  )
}

// One move sends each of many ready agents the most that a caller can say.
fn move_long_conversations(port: net.Port) {
  var callers = List.filled_by(temp_count, _ => connect(port)), meg = log_in(port, "meg", "manager")
  var temps = List.filled_by(temp_count, i => log_in(port, "temp-{i}", "housing"))
  words = "x".repeat(4_092)
  for i in 0..temp_count {
    _ = callers[i].dial()
    for _ in 0..31 { callers[i].send("SAY {words}") }
    for _ in 0..31 { callers[i].hears(["OK"]) }
    temps[i].send("READY")
    temps[i].hears(["OK"])
  }

  meg.send("MOVE payments housing")
  meg.hears(["OK moved={callers.size}"])
  for i in 0..temp_count {
    callers[i].hears(["MOVED housing", "JOINED temp-{i}@housing"])
    if not temps[i].receive().starts_with("CALL bank desk=housing ") { panic("no call came") }
    for _ in 0..31 { temps[i].hears(["HISTORY caller {words}"]) }
  }
}

// Whoever needs the huge menu is cut off and harms nobody else, unless they're a manager.
fn cap_all_but_managers(port: net.Port) {
  var kim = connect(port), meg = log_in(port, "meg", "manager")
  kim.send("CALL")
  is_cut_off = kim.connection.read_line(8_192).is_empty() catch reason { reason is :aborted }
  if not is_cut_off { panic("a caller's connection went over its limit") }

  meg.send("REPORT")
  meg.hears(["REPORT 5"])
  for _ in 0..4 { _ = meg.receive() }
  if meg.connection.read_line(2 * huge_size).size < huge_size { panic("the report was cut short") }
}

fn helpline_with_temps() -> Setup {
  usual = sample("temps")
  temps = List.filled_by(temp_count, i => "temp-{i}")
  helpline = usual.helpline.replace("hal", (["hal"] + temps).join(`", "`))
  Setup { ..usual, helpline, staff: usual.staff + temps }
}

fn helpline_with_huge_menu() -> Setup {
  usual = sample("huge")
  huge = "x".repeat(huge_size)
  Setup {
    ..usual,
    helpline: usual.helpline.replace("New bank details", huge).replace("bank", huge),
  }
}

fn main() {
  with_relay(sample("longest"), carry_longest_conversations)
  with_relay(helpline_with_temps(), move_long_conversations)
  with_relay(helpline_with_huge_menu(), cap_all_but_managers)
}
