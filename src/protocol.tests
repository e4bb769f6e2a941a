// Returns what an agent is sent if a caller sends this line, or none if it isn't a SAY.
fn relayed(line: [u8]) -> Text? {
  :say(words) = try parse_caller_command(line) else return none
  Notice.said(Remark { speaker: :caller, words }).encode()
}

test "words that need a joiner, as Persian and emoji do, are relayed" {
  words = each("می\u{200c}خواهم", "👨\u{200d}👩")
  expect relayed("SAY {words}") == "SAID caller {words}\n"
}

test "whatever bytes a caller says are refused, or relayed as one line" (words: List<u8>) {
  notice = relayed(concat(["SAY ", words])) else return
  expect notice.bytes == concat(["SAID caller ", words.trim_end(), "\n"])
  expect notice.bytes.count(byte => byte < ' ') == 1
}

// The controls, the two separators, the embeddings, overrides and isolates, and the code points
// that stand for bytes which aren't UTF-8.
fn is_forbidden(code: Int) -> Bool {
  code is 0..=0x1f | 0x7f..=0x9f | 0x2028..=0x202e | 0x2066..=0x2069 | 0x10fe80..=0x10feff
}

test "every character but the forbidden ones is relayed as it is" {
  for code in 0..=0x10ffff {
    char = Char.of(u32(code)) else continue
    expected: Text? = if is_forbidden(code) { none } else { "SAID caller a{char}b\n" }
    expect (code, relayed("SAY a{char}b")) == (code, expected)
  }
}

table Piece     | text: Str {
  space         | " "
  wide_space    | "\u{3000}"
  left_to_right | "\u{200e}"
  right_to_left | "\u{200f}"
  arabic_mark   | "\u{61c}"
  letter        | "ש"
}

test "words with marks and spaces are relayed just if they have something else too" (
  pieces: List<Piece>,
) {
  words = pieces.map(piece => piece.text).join("")
  expected: Text? = if pieces.has(:letter) { "SAID caller {words.trim_end()}\n" } else { none }
  expect relayed("SAY {words}") == expected
}

type GapSize = Int where 1 <= it <= 4_000

test "any number of spaces can follow a command's first word, and only SAY keeps them" (
  size: GapSize,
) {
  gap = " ".repeat(size)
  expect parse_greeting("RESUME{gap}0123") == :resume(Code.given("0123"))
  expect parse_greeting("LOGIN{gap}a-token") == :log_in("a-token")
  expect parse_caller_command("PRESS{gap}3") == :press(3)
  expect parse_agent_command("TRANSFER{gap}housing") == :in_call(:transfer("housing"))
  expect parse_manager_command("MOVE{gap}housing{gap}appeals") == :move("housing", "appeals")
  expect parse_caller_command("SAY {gap}Hello.") == :say("{gap}Hello.")
  expect parse_agent_command("SAY {gap}Hello.") == :in_call(:say("{gap}Hello."))

  // Spaces alone aren't an argument, and a tab isn't a space.
  for word in ["RESUME", "LOGIN"] { expect parse_greeting("{word}{gap}") is none }
  expect parse_caller_command("PRESS{gap}\t3") is none
}
