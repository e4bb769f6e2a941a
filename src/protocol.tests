// Returns what an agent is sent if a caller sends this line, or none if it isn't a SAY.
fn relayed(line: [u8]) -> Text? {
  :say(words) = try parse_caller_command(line) else return none
  Notice.said(Remark { speaker: :caller, words }).encode()
}

test "words that need a joiner, as Persian and emoji do, are relayed" {
  words = each("می\u{200c}خواهم", "👨\u{200d}👩")
  expect relayed("SAY {words}") == "SAID caller {words}\n"
}

test "whatever bytes a caller says are refused, or relayed as one line" (words: List<u8>) {
  notice = relayed(concat(["SAY ", words])) else return
  expect notice.bytes == concat(["SAID caller ", words.trim_end(), "\n"])
  expect notice.bytes.count(byte => byte < ' ') == 1
}
