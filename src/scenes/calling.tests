// Scenes of an ordinary call: the menu, getting an agent, and talking.
import tasks
import server/scenarios { close, wait, write_bytes }
import ../main { with_relay }
import ./clients {
  NotedCodes, Notepad, dial, finish_menu, is_closed, log_in, log_in_ready, receive, send, token_of,
}

with scenarios, Notepad = NotedCodes {}

// ## Calling

test "a caller's answers lead to a desk's queue" {
  with_relay(() => {
    expect send("kim", "CALL") == """
      ASK 3 What are you calling about?
      CHOICE 1 Help with rent
      CHOICE 2 Disability benefit
      CHOICE 3 New bank details

      """
    expect send("kim", "PRESS 2\r")
      == "ASK 2 What do you need?\nCHOICE 1 An assessment\nCHOICE 2 I was turned down\n"
    expect finish_menu("kim", "PRESS 2") == "WAIT appeals\n"
    expect send("kim", "HANGUP") == "BYE hung_up\n"
  })
}

test "a slip in the menu or in a queue doesn't end the call" {
  with_relay(() => {
    _ = send("kim", "CALL")
    for line in ["PRESS 0", "PRESS 4"] { expect send("kim", line) == "ERR no_such_choice\n" }
    for line in ["", "PRESS -1", "PRESS 99999999999999999999"] {
      expect send("kim", line) == "ERR bad_command\n"
    }

    expect send("kim", "x".repeat(5_000)) == "ERR too_long\n"
    expect finish_menu("kim", "PRESS 3") == "WAIT payments\n"
    expect send("kim", "hello?") == "ERR bad_command\n"
    expect send("kim", "x".repeat(5_000)) == "ERR too_long\n"
    expect send("kim", "PRESS 1") == "ERR no_such_choice\n"
  })
}

test "silence ends a call in the menu, but not in a queue" {
  with_relay(() => {
    _ = send("lee", "CALL")
    expect dial("kim", :late_rent) == "WAIT housing\n"
    wait(1h)
    expect receive("lee") == "BYE idle\n"
    expect not is_closed("kim")
  })
}

test "a first line that isn't a greeting closes the connection" {
  with_relay(() => {
    reply = write_bytes("stranger", "EHLO there\nCALL\n", 1s)
    expect reply.bytes() == "BYE bad_greeting\n"
    expect reply.is_closed()
    expect send("rambler", "CALL".pad_end(5_000)) == "BYE bad_greeting\n"
  })
}

// ## Answering

test "only the staff can sign in, and a caller can't use their commands" {
  with_relay(() => {
    expect send("stranger", "LOGIN {token_of("eve")}\nREADY") == "BYE denied\n"
    expect log_in("zoe") == "BYE denied\n"
    expect log_in("ann") == "WELCOME ann housing\n"
    expect log_in("sam") == "WELCOME sam senior\n"
    _ = dial("kim", :late_rent)
    expect send("kim", "READY") == "ERR bad_command\n"
  })
}

test "an agent gets their own desk's callers, one at a time, in order" {
  with_relay(() => {
    log_in_ready(["bob", "sam"])
    _ = log_in("ann")
    for caller in ["kim", "lee"] { expect dial(caller, :late_rent) == "WAIT housing\n" }
    wait(30s)
    expect send("ann", "READY") == "OK\nCALL rent/late desk=housing waited=30\n"
    expect receive("kim") == "JOINED ann@housing\n"
    expect send("ann", "READY") == "ERR on_a_call\n"

    close("kim")
    expect receive("ann") == "END caller_lost\n"
    expect receive("lee") == ""
    _ = send("ann", "READY")
    expect receive("lee") == "JOINED ann@housing\n"
  })
}

test "a call goes to the agent who has been ready longest, and not to one who is away" {
  with_relay(() => {
    log_in_ready(["ann", "hal"])
    expect send("ann", "AWAY\nREADY") == "OK\nOK\n"
    expect dial("kim", :late_rent) == "JOINED hal@housing\n"
    _ = send("ann", "AWAY")
    expect dial("lee", :late_rent) == "WAIT housing\n"
  })
}

test "saying READY again doesn't cost an agent their turn" {
  with_relay(() => {
    log_in_ready(["ann", "hal"])
    expect send("ann", "READY") == "OK\n"
    expect dial("kim", :late_rent) == "JOINED ann@housing\n"
  })
}

test "a caller whose agent is cut off is next in the queue" {
  with_relay(() => {
    log_in_ready(["ann"])
    for caller in ["kim", "lee"] { _ = dial(caller, :late_rent) }
    close("ann")
    expect receive("kim") == "LEFT ann@housing\nWAIT housing\n"
    _ = log_in("hal")
    _ = send("hal", "READY")
    expect receive("kim") == "JOINED hal@housing\n"
  })
}

test "signing in again ends the earlier connection" {
  with_relay(() => {
    log_in_ready(["ann"])
    expect send("laptop", "LOGIN {token_of("ann")}") == "WELCOME ann housing\n"
    expect receive("ann") == "BYE replaced\n"
    expect dial("kim", :late_rent) == "WAIT housing\n"
  })
}

test "callers who arrive at once never share an agent" {
  with_relay(() => {
    log_in_ready(["ann", "hal"])
    replies = simulate(only: [], () => tasks.map_index(3, i => dial("caller-{i}", :late_rent)))
    expect replies.sorted() == ["JOINED ann@housing\n", "JOINED hal@housing\n", "WAIT housing\n"]
  })
}

// ## Talking

test "a caller and their agent hear each other, and nobody else does" {
  with_relay(() => {
    log_in_ready(["ann", "hal", "sam"])
    for caller in ["kim", "lee"] { _ = dial(caller, :late_rent) }
    for agent in ["ann", "hal"] { _ = receive(agent) }

    expect send("kim", "SAY Where's my £90?") == "OK\n"
    expect receive("ann") == "SAID caller Where's my £90?\n"
    expect send("ann", "SAY Let me look.") == "OK\n"
    expect receive("kim") == "SAID ann@housing Let me look.\n"
    for other in ["lee", "hal", "sam"] { expect receive(other) == "" }
  })
}

test "what was said, even in the queue, reaches the next agent and not the next caller" {
  with_relay(() => {
    for agent in ["ann", "hal"] { _ = log_in(agent) }
    for caller in ["kim", "lee"] { _ = dial(caller, :late_rent) }
    _ = send("kim", "SAY My number is 42.")
    _ = send("ann", "READY\nSAY Thanks.")
    close("ann")
    expect send("hal", "READY").lines()[2..]
      == ["HISTORY caller My number is 42.", "HISTORY ann@housing Thanks."]

    _ = send("kim", "HANGUP")
    expect send("hal", "SAY About number 42") == "END hung_up\nERR no_call\n"
    expect not send("hal", "READY").contains("HISTORY")
    expect receive("lee") == "JOINED hal@housing\n"
  })
}

test "words that could pass for another line, or drive a terminal, are refused" {
  with_relay(() => {
    _ = dial("kim", :late_rent)
    for words in ["", "a\rEND hung_up", "a\u{2028}b", "\u{1b}[2J"] {
      expect send("kim", "SAY {words}") == "ERR bad_command\n"
    }
  })
}

test "a caller who has said too much can still be answered" {
  with_relay(() => {
    _ = dial("kim", :late_rent)
    for _ in 0..32 { expect send("kim", "SAY {"x".repeat(4_000)}") == "OK\n" }
    expect send("kim", "SAY x") == "ERR conversation_full\n"

    _ = log_in("ann")
    expect send("ann", "READY\nSAY I see.").count("HISTORY") == 32
    expect receive("kim") == "JOINED ann@housing\nSAID ann@housing I see.\n"
  })
}

// ## Ordinary typing

test "two spaces after a command's first word are as good as one" {
  with_relay(() => {
    _ = send("kim", "CALL")
    expect finish_menu("kim", "PRESS  3") == "WAIT payments\n"
    close("kim")
    expect send("kim", "RESUME  {Notepad.code_of("kim")}")
      == "RESUMED bank desk=payments\nWAIT payments\n"
    expect send("bob", "LOGIN  {token_of("bob")}") == "WELCOME bob payments\n"
    _ = send("bob", "READY")
    expect send("bob", "TRANSFER  housing") == "END transferred\n"
  })
}

test "Hebrew with a right-to-left mark is passed on as it was typed" {
  with_relay(() => {
    expect dial("kim", :bank) == "WAIT payments\n"
    expect send("kim", "SAY שלום\u{200f}") == "OK\n"
    _ = log_in("bob")
    expect send("bob", "READY").ends_with("\nHISTORY caller שלום\u{200f}\n")
    _ = receive("kim")
    for words in ["\u{200f}", "a\u{202e}b", "a\u{2067}b", "a\tb"] {
      expect send("kim", "SAY {words}") == "ERR bad_command\n"
    }
  })
}
