// Scenes that are played with different secrets, to see that outsiders are sent the same.
import server/scenarios { checkpoint, wait }
import ../main { with_relay }
import ./setups { bring_kim_to_bob, bring_to_confirmation }
import ./clients { NotedCodes, Notepad, dial, late_rent_counts, log_in, receive, send }

with scenarios, Notepad = NotedCodes {}

// What each client has been sent.
type Transcripts = Map<Text, Text>

// Every command but HANGUP, and a line that isn't one.
const every_command = """
  PRESS 1
  SAY Hello.
  NO
  YES
  REPORT
  QUEUES
  MOVE payments appeals
  HISTORY
  READY
  SAY How can I help?
  RESOLVE
  AWAY
  TRANSFER law
  TRANSFER housing
  TRANSFER disability
  DROP
  """

// Has each client try every command, and notes what they get.
fn pry(edit transcripts: Transcripts, clients: [Str]) {
  for client in clients {
    var reply = send(client, every_command)

    // Someone who leaves the menu gets their own code, which differs from run to run.
    if reply.starts_with("CODE ") { reply = "CODE " + reply["CODE ".size + 20..] }
    transcripts.get_or_insert(client, "").add(reply)
  }
}

// Bob and Kim say these things once Ann has passed the call on. Returns what everyone else is sent,
// while that call lasts and after it.
fn overheard(secrets: [Text], ending: Str) -> Transcripts {
  var transcripts = Transcripts()
  with_relay(() => {
    bring_kim_to_bob()
    for name in ["hal", "dee", "sam", "meg"] { _ = log_in(name) }
    for caller in ["lee", "mo"] { _ = dial(caller, :late_rent) }
    _ = send("ned", "CALL")

    began = checkpoint().at
    for speaker in ["kim", "bob"] {
      for words in secrets {
        expect send(speaker, "SAY {words}").ends_with("OK\n")
        for listener in ["kim", "bob"] { _ = receive(listener) }
      }
    }

    // Talking takes time, which would otherwise show in how long the others have waited.
    wait(2m - Duration.from_ms(checkpoint().at - began))

    outsiders = ["lee", "mo", "ned", "ann", "hal", "dee", "sam", "meg"]
    pry(edit transcripts, outsiders)
    _ = send("bob", "RESOLVE")
    expect send("kim", ending).contains("BYE")
    transcripts["oz"] = dial("oz", :late_rent)
    pry(edit transcripts, outsiders)
    pry(edit transcripts, ["oz", "bob"])
  })

  transcripts
}

// Returns what's sent to all but the managers, after an earlier caller has ended their call so.
fn seen_after(ending: Str) -> Transcripts {
  var transcripts = Transcripts()
  with_relay(() => {
    for name in ["ann", "bob"] { _ = log_in(name) }
    bring_to_confirmation("kim")
    _ = send("kim", ending)
    _ = send("bob", "DROP")

    for name in ["hal", "sam", "zoe"] { transcripts[name] = log_in(name) }
    transcripts["lee"] = dial("lee", :late_rent)
    transcripts["mo"] = send("mo", "CALL")
    _ = late_rent_counts()
    pry(edit transcripts, ["lee", "mo", "hal", "sam", "stranger"])
  })

  transcripts
}

test "nobody off a call can tell what's said on it, or how much" {
  ending = each("YES", "HANGUP")
  silence = overheard([], ending)
  expect silence["lee"].contains("SAID ann@housing How") and silence["meg"].contains("TOPIC")
  expect silence["sam"].contains("HISTORY caller Hello.")

  expect overheard(["My number is 42."], ending) == silence
  expect overheard(List.filled(32, "x".repeat(3_996)), ending) == silence  // nearly all that fits
}

test "a code is sent to nobody else, and is never logged or saved" {
  with_relay(() => {
    since = checkpoint()
    for name in ["ann", "dee", "sam", "meg"] { _ = log_in(name) }
    for caller in ["kim", "lee"] { _ = dial(caller, :late_rent) }
    code = Notepad.code_of("kim")
    expect code != Notepad.code_of("lee")

    var transcripts = Transcripts()
    pry(edit transcripts, ["lee", "ann", "dee", "sam", "meg"])
    expect late_rent_counts().ends_with(" dropped=1")
    expect not transcripts.any((_, text) => text.contains(code))
    expect since.places_reached(code).is_empty() and not since.output().contains(code)
    expect scenarios.count_files_containing(code) == 0
  })
}

test "until a route changes, only a manager can tell how other calls ended" {
  expect seen_after(each("HANGUP", "NO")) == seen_after("YES")
}
