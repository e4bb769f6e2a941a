// Scenes of a relay that is running out of connections.
import tasks
import server/scenarios { close, set_disk_fault, wait, write_bytes }
import ../main { sample_staff, with_connections }
import ../room
import ./clients {
  NotedCodes, Notepad, dial, finish_menu, log_in, log_in_ready, receive, resume, send, token_of,
}

with scenarios, Notepad = NotedCodes {}

fn with_three_seats(scenario: fn()) {
  with_connections(3 + sample_staff.size + room.spare_slots, [], scenario)
}

// Calls about bank until the relay is busy, and returns the callers who got in.
fn fill_with_callers() -> List<Text> {
  var callers = List<Text>()
  loop {
    caller = "caller-{callers.size}"
    if send(caller, "CALL") == "BYE busy\n" { return callers }
    _ = finish_menu(caller, "PRESS 3")
    callers.push(caller)
  }
}

type TempCount = Int where 0 <= it <= 15
type ConnectionCount = Int where 36 <= it <= 48

// How a flooder's connection can begin. KIM stands for her code.
table Opening | bytes: Text {
  silent      | ""
  unfinished  | "LOG"
  stranger    | "HELLO\n"
  browser     | "GET / HTTP/1.1\r\n"
  rambler     | "x".repeat(5_000)
  caller      | "CALL\nX\nHANGUP\n"
  wrong_code  | "RESUME 0\n"
  right_code  | "RESUME KIM\n"
  wrong_token | "LOGIN {token_of("eve")}\n"
  agent       | "LOGIN {token_of("bob")}\n"
  manager     | "LOGIN {token_of("meg")}\n"
}

// The callers' seats are taken, and all but Ann have signed in. Kim has more to hear than a
// connection can hold unread.
fn with_full_relay(scenario: fn([Text])) {
  with_connections(4 + sample_staff.size + room.spare_slots, [], () => {
    expect dial("kim", :bank) == "WAIT payments\n"
    for _ in 0..20 { _ = send("kim", "SAY {"x".repeat(4_000)}") }
    for name in sample_staff[1..] { _ = log_in(name) }
    scenario(fill_with_callers())
  })
}

// Opens 30 connections, which read nothing, and sends each of them a byte now and then.
fn flood(round: Int, openings: [Opening]) {
  for i in 0..30 {
    opening = openings[i % openings.size].bytes.replace("KIM", Notepad.code_of("kim"))
    _ = write_bytes("flood-{round}-{i}", opening, 0s)
    wait(10ms)
    if i % 10 == 9 {
      for earlier in 0..i { _ = write_bytes("flood-{round}-{earlier}", "x", 0s) }
    }
  }
}

fn expect_to_hold_off(openings: [Opening]) {
  with_full_relay(callers => {
    for round in 0..3 {
      flood(round, openings)
      expect send("ann-{round}", "LOGIN {token_of("ann")}") == "WELCOME ann housing\n"
      expect resume(callers[round], "phone-{round}")
        == "RESUMED bank desk=payments\nWAIT payments\n"
      expect receive(callers[round]) == "BYE replaced\n"
      expect send("eve-{round}", "LOGIN {token_of("eve")}\nREADY") == "BYE denied\n"
    }

    // Nobody who was staying has been cut off.
    for name in ["hal", "sam", "ann-2"] { expect send(name, "AWAY") == "OK\n" }
    for round in 0..3 { expect send("phone-{round}", "HANGUP") == "BYE hung_up\n" }
  })
}

// ## A full relay

test "however many are calling, all of the staff can sign in twice, and every caller can come back" (
  connections: ConnectionCount,
  temp_count: TempCount,
  are_staff_first: Bool,
) {
  temps = List.filled_by(temp_count, i => "temp-{i}")
  staff = sample_staff + temps
  with_connections(connections, temps, () => {
    if are_staff_first {
      for name in staff { _ = log_in(name) }
    }

    callers = fill_with_callers()
    expect not callers.is_empty()
    for device in ["desk", "laptop"] {
      for name in staff {
        expect send("{name}-{device}", "LOGIN {token_of(name)}").starts_with("WELCOME {name} ")
      }
    }

    for caller in callers {
      expect resume(caller, "{caller}-phone").starts_with("RESUMED bank ")
    }
  })
}

test "a held call has a seat until it has been counted" {
  with_three_seats(() => {
    for caller in ["kim", "lee", "max"] { _ = dial(caller, :late_rent) }
    set_disk_fault(:slow(40s))
    close("kim")
    expect send("ned", "CALL") == "BYE busy\n"
    wait(6s)
    expect send("oz", "CALL") == "BYE busy\n"
    wait(3m)
    set_disk_fault(:ok)
    expect dial("pat", :late_rent) == "WAIT housing\n"
  })
}

test "a replaced connection that isn't reading is cut off, but only if the relay is full" {
  is_full = each(false, true)
  with_three_seats(() => {
    log_in_ready(["ann"])
    _ = dial("kim", :late_rent)
    if is_full { _ = dial("lee", :late_rent) }
    for _ in 0..32 { _ = send("ann", "SAY {"x".repeat(4_000)}") }
    expect resume("kim", "phone").count("HISTORY") == 32
    wait(2s)
    expect receive("kim").ends_with("BYE replaced\n") == not is_full
    expect dial("max", :late_rent) == "WAIT housing\n"
    expect receive("ann") == ""
  })
}

// ## Floods

test "no flood keeps out the staff or a right code, or costs an ordinary client its goodbye" {
  expect_to_hold_off([each(Opening.all)])
}

test "nor does any mix of floods" (openings: [Opening; 4]) { expect_to_hold_off(openings) }

test "on a full relay, everyone can connect again at once, and take a moment over their greeting" {
  with_full_relay(callers => {
    _ = log_in("ann")
    staff: List<(Text, Text)> =
      sample_staff.map(name => ("LOGIN {token_of(name)}", "WELCOME {name} "))
    returning: List<(Text, Text)> =
      callers.map(caller => ("RESUME {Notepad.code_of(caller)}", "RESUMED bank "))
    newcomers: List<(Text, Text)> = List.filled(20, ("CALL", "BYE busy\n"))
    clients = newcomers + staff + returning
    tasks.each_index(clients.size, i => {
      (greeting, answer) = clients[i]
      _ = write_bytes("client-{i}", "", 300ms)
      expect write_bytes("client-{i}", "{greeting}\n", 3s).bytes().starts_with(answer)
    })

    for name in ["ann", "sam"] + callers { expect receive(name) == "BYE replaced\n" }
  })
}
