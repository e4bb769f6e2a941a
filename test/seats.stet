// Checks who gets a seat on a small relay that's full, and when a seat is freed.
import net
import tasks
import ./harness {
  Client, Setup, await_row, connect, fill_queue, is_busy, log_in, resume, sample, small_memory,
  with_relay,
}

// Places a call, drops its connection, and returns its code.
fn call_and_vanish(port: net.Port) -> Text {
  var caller = connect(port)
  caller.dial()
}

// Callers who never answer the menu fill the relay, and the staff can still reach one who did.
fn serve_past_full_menu(port: net.Port) {
  var kim = connect(port), crowd = List<Client>()
  _ = kim.dial()
  loop {
    var caller = connect(port)
    if not caller.enter_menu() { break }
    crowd.push(caller)
  }

  Console.print("{crowd.size} callers are in the menu")
  var bob = log_in(port, "bob", "payments")
  bob.take_call()
  kim.hears(["JOINED bob@payments"])

  // One who gives up makes room for just one more.
  crowd[0].send("HANGUP")
  crowd[0].hears(["BYE hung_up"])
  var lee = connect(port), mo = connect(port)
  _ = lee.dial()
  if mo.enter_menu() { panic("two callers got one seat") }
}

// A held call keeps its seat on a full relay, which never refuses its code.
fn resume_on_full_relay(port: net.Port) {
  code = call_and_vanish(port)
  await_row(port, "QUEUES", "QUEUE payments waiting=0 signed_in=0 held=1")
  var others = fill_queue(port)

  var kim = resume(port, code), phone = resume(port, code)
  kim.hears(["WAIT payments", "BYE replaced"])
  if not is_busy(port) { panic("coming back freed a seat") }

  var bob = log_in(port, "bob", "payments")
  bob.take_call()
  phone.hears(["WAIT payments", "JOINED bob@payments"])

  // The relay was full, and not over its limit, so one who gives up makes room.
  others[0].send("HANGUP")
  others[0].hears(["BYE hung_up"])
  if is_busy(port) { panic("the held call's seat was given away") }
}

// On a full relay, a connection that never reads its refusals is closed soon after it's replaced.
fn replace_stuck_connection(port: net.Port) {
  code = call_and_vanish(port)
  _crowd = fill_queue(port)
  kim = resume(port, code)
  began = Clock.monotonic()
  _ = tasks.all(
    () => Net.write(kim.socket, "\n".repeat(16 << 20)),  // This waits until it's closed.
    () => {
      _ = tasks.sleep(1s)
      resume(port, code)
    },
  )

  took = Clock.monotonic() - began
  if took > 10s { panic("the replaced connection was kept for {took}") }
}

fn small(name: Str) -> Setup { Setup { ..sample(name), variables: [small_memory] } }

fn main() {
  with_relay(small("menu"), serve_past_full_menu)
  with_relay(small("held"), resume_on_full_relay)
  with_relay(small("stuck"), replace_stuck_connection)
}
