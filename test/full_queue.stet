// Checks the built relay with as many callers waiting as it takes.
import net
import ./harness {
  Client, await_row, connect, expect_row, fill_queue, is_busy, log_in, sample, with_relay,
}

fn move_queue(port: net.Port, edit callers: List<Client>, from: Str, to: Str) {
  var meg = log_in(port, "meg", "manager")
  meg.send("MOVE {from} {to}")
  meg.hears(["OK moved={callers.size}"])
  for edit caller in callers { caller.hears(["MOVED {to}", "WAIT {to}"]) }
}

// The staff can sign in to a relay that's full of callers, move them, and serve them all in order.
fn serve_full_queue(port: net.Port) {
  var callers = fill_queue(port, batch_size: 100)
  count = callers.size
  Console.print("{count} callers are waiting")
  move_queue(port, edit callers, "payments", "housing")
  move_queue(port, edit callers, "housing", "payments")

  var bob = log_in(port, "bob", "payments"), ann = log_in(port, "ann", "housing")
  for _ in 0..count {
    bob.take_call()
    bob.send("TRANSFER housing")
    bob.hears(["END transferred"])
  }

  for edit caller in callers {
    ann.take_call()
    ann.send("RESOLVE")
    confirm = "CONFIRM Is your question resolved? YES or NO"
    caller.hears(["JOINED bob@payments", "MOVED housing", "WAIT housing"])
    caller.hears(["JOINED ann@housing", confirm])
    caller.send("YES")
    ann.hears([confirm, "END resolved"])
  }

  for edit caller in callers { caller.hears(["BYE resolved"]) }
  expect_row(
    port,
    "REPORT",
    "TOPIC bank menu=payments first=housing best=housing resolved={count} misled={count}"
      + " transfers={count} circles=0 hang_ups=0 dropped=0",
  )

  var latest = connect(port)
  _ = latest.dial(desk: "housing")  // The route has changed.
}

// With the queue full, an agent reads none of the longest history, and is taken off on time.
fn replace_silent_agent(port: net.Port, edit callers: List<Client>) {
  var bob = log_in(port, "bob", "payments")
  edit kim = callers[0]
  words = "x".repeat(4_092)
  for _ in 0..31 {
    kim.send("SAY {words}")
    kim.hears(["OK"])
  }

  began = Clock.monotonic()
  bob.take_call()
  kim.hears(["JOINED bob@payments", "LEFT bob@payments", "WAIT payments"])
  took = Clock.monotonic() - began
  if not (1s <= took <= 3s) { panic("the agent was taken off after {took}") }

  for _ in 0..31 { bob.hears(["HISTORY caller {words}"]) }
  bob.hears(["END no_answer"])
  bob.take_call()
  for _ in 0..31 { bob.hears(["HISTORY caller {words}"]) }
}

// A whole relay's callers are cut off at once, and each is counted.
fn lose_full_queue(port: net.Port, edit callers: List<Client>) {
  count = callers.size
  callers.clear()
  await_row(
    port,
    "REPORT",
    "TOPIC bank menu=payments first=payments resolved=0 misled=0 transfers=0 circles=0"
      + " hang_ups={count} dropped=0",
  )
  if is_busy(port) { panic("their seats weren't freed") }
}

fn main() {
  with_relay(sample("served"), serve_full_queue)

  var hurried = sample("hurried")
  limits = `"seconds_to_answer": 1, "seconds_to_return": 1, "menu"`
  hurried.helpline = hurried.helpline.replace(`"menu"`, limits)
  with_relay(hurried, port => {
    var callers = fill_queue(port, batch_size: 100)
    replace_silent_agent(port, edit callers)
    lose_full_queue(port, edit callers)
  })
}
