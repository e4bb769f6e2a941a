// The lines that clients send, and the lines that they get. README.md explains each.
import ./helpline { Menu }
import ./names { Desk }

// A connection's first line.
pub type Greeting = call

pub type CallerCommand = press(Int) | hang_up

// Why a command was refused. The client gets "ERR" and the case's name.
pub type Refusal =
  | bad_command     // This client has no such command, or its arguments are wrong.
  | too_long        // The line is over the size limit.
  | no_such_choice  // The menu doesn't offer that number, or is over.

// Why the relay is closing a connection. The client gets "BYE" and the case's name.
pub type Farewell =
  | bad_greeting  // The first line wasn't a greeting.
  | hung_up       // The caller asked to end the call.
  | busy          // The relay has no room.
  | idle          // The client was silent for too long.
  | closing       // The relay is shutting down.

pub type Notice = ask(Menu) | wait(Desk) | refused(Refusal) | bye(Farewell)

// Splits a line into its first word and the rest.
fn split_command(line: [u8]) -> (Str, Str?)? { (try line.utf8()).trim().cut(' ') }

pub fn parse_greeting(line: [u8]) -> Greeting? {
  match try split_command(line) {
    ("CALL", none) => :call
    else => none
  }
}

pub fn parse_caller_command(line: [u8]) -> CallerCommand? {
  match try split_command(line) {
    ("PRESS", some(number)) => :press(try number.parse_digits(10))
    ("HANGUP", none) => :hang_up
    else => none
  }
}

// Returns the notice as it's sent, with a line break after each of its lines.
pub fn Notice.encode(self) -> Text {
  match self {
    :ask(menu) => {
      var text = "ASK {menu.choices.size} {menu.question}\n"
      for index, choice in menu.choices { text.add("CHOICE {index + 1} {choice.label}\n") }
      text
    }
    :wait(desk) => "WAIT {desk}\n"
    :refused(refusal) => "ERR {refusal.name}\n"
    :bye(farewell) => "BYE {farewell.name}\n"
  }
}
