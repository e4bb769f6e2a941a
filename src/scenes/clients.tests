// What a scene's callers, staff and managers do. Each connection is known by a name, which is
// usually that of whoever uses it.
import server/scenarios { close, write_bytes }
import ../samples { code_advice }

// Where each caller writes down their code. Each file of scenes provides it.
pub shared port Notepad = NotedCodes { note, code_of }

pub data NotedCodes { by_caller: Map<Text, Text> = Map() }

pub fn NotedCodes.note(edit self, caller: Str, code: Str) { @by_caller[caller] = code }

pub fn NotedCodes.code_of(self, caller: Str) -> Text { @by_caller[caller] }

// ## Any client

// Sends a line on the named connection, which stays open, and returns what arrives.
pub fn send(client: Str, line: Str) -> Text {
  write_bytes(client, "{line}\n", 1s).bytes().utf8_lossy()
}

pub fn receive(client: Str) -> Text { write_bytes(client, "", 1s).bytes().utf8_lossy() }

pub fn is_closed(client: Str) -> Bool { write_bytes(client, "", 1s).is_closed() }

// ## Callers

pub const confirm = "CONFIRM Is your question resolved? YES or NO\n"

pub const resumed_at_housing = "RESUMED rent/late desk=housing\n"

// Gives the last menu answer. Checks that a code comes first, notes it, and returns what follows.
pub fn finish_menu(caller: Str, answer: Str) -> Text {
  reply = send(caller, answer)
  (heading, rest) = reply.cut_text(" {code_advice}\n")
  code = heading.strip_prefix("CODE ") else panic("no code came")
  expect code.size == 20 and code.bytes.all(byte => byte.is_digit())
  Notepad.note(caller, code)
  rest else panic("no advice came")
}

// What a caller can call about, and the lines that take them through the sample's menu.
pub table Subject | first_lines: Str | last_answer: Str {
  late_rent       | "CALL\nPRESS 1"  | "PRESS 2"
  assessment      | "CALL\nPRESS 2"  | "PRESS 1"
  bank            | "CALL"           | "PRESS 3"
}

// Goes through the menu, and returns what arrives after the code.
pub fn dial(caller: Str, subject: Subject) -> Text {
  _ = send(caller, subject.first_lines)
  finish_menu(caller, subject.last_answer)
}

// Sends the caller's code on this connection, and returns what arrives.
pub fn resume(caller: Str, connection: Str) -> Text {
  send(connection, "RESUME {Notepad.code_of(caller)}")
}

// ## Staff

pub fn token_of(name: Str) -> Text { "{name}-0123456789abcdef" }

pub fn log_in(name: Str) -> Text { send(name, "LOGIN {token_of(name)}") }

pub fn log_in_ready(staff: [Str]) {
  for name in staff {
    _ = log_in(name)
    expect send(name, "READY") == "OK\n"
  }
}

// ## Managers

pub const nothing_counted =
  "first=housing resolved=0 misled=0 transfers=0 circles=0 hang_ups=0 dropped=0"

// Meg signs in, sends this, and leaves.
pub fn as_manager(command: Str) -> Text {
  _ = log_in("meg")
  reply = send("meg", command)
  close("meg")
  reply
}

// Returns the report's line on a topic, from `menu` on.
pub fn counts_of(topic: Str) -> Text {
  report = as_manager("REPORT")
  line = report.cut_text("TOPIC {topic} ").1 else panic("the report has every topic")
  line.cut('\n').0
}

pub fn late_rent_counts() -> Text { counts_of("rent/late").trim_prefix("menu=housing ") }

pub fn queues() -> List<Text> { as_manager("QUEUES").lines().map(line => "{line}") }
