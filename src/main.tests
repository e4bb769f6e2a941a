// These tests run the real main on a simulated network, disk and clock.
import server/scenarios { checkpoint, send_sigterm, start, wait, write_bytes }
import ./samples { helpline_file }

with scenarios

const arguments = ["--listen", "127.0.0.1:8090", "--helpline", "helpline.json"]

fn with_relay(scenario: fn()) {
  scenarios.run(main, settings: arguments, files: [("helpline.json", helpline_file)], scenario)
}

// Sends a line on the named connection, which stays open, and returns what arrives.
fn send(client: Str, line: Str) -> Text { write_bytes(client, "{line}\n", 1s).bytes().utf8_lossy() }

fn receive(client: Str) -> Text { write_bytes(client, "", 1s).bytes().utf8_lossy() }

fn is_closed(client: Str) -> Bool { write_bytes(client, "", 1s).is_closed() }

// Calls about late rent money, and returns what arrives after the last menu answer.
fn dial(caller: Str) -> Text {
  _ = send(caller, "CALL\nPRESS 1")
  send(caller, "PRESS 2")
}

// ## Calling

test "a caller's answers lead to a desk's queue" {
  with_relay(() => {
    expect send("kim", "CALL") == """
      ASK 3 What are you calling about?
      CHOICE 1 Help with rent
      CHOICE 2 Disability benefit
      CHOICE 3 New bank details

      """
    expect send("kim", "PRESS 2\r")
      == "ASK 2 What do you need?\nCHOICE 1 An assessment\nCHOICE 2 I was turned down\n"
    expect send("kim", "PRESS 2") == "WAIT appeals\n"
    expect send("kim", "HANGUP") == "BYE hung_up\n"
  })
}

test "a slip in the menu or in a queue doesn't end the call" {
  with_relay(() => {
    _ = send("kim", "CALL")
    for line in ["PRESS 0", "PRESS 4"] { expect send("kim", line) == "ERR no_such_choice\n" }
    for line in ["", "PRESS -1", "PRESS 99999999999999999999"] {
      expect send("kim", line) == "ERR bad_command\n"
    }

    expect send("kim", "x".repeat(5_000)) == "ERR too_long\n"
    expect send("kim", "PRESS 3") == "WAIT payments\n"
    expect send("kim", "hello?") == "ERR bad_command\n"
    expect send("kim", "x".repeat(5_000)) == "ERR too_long\n"
    expect send("kim", "PRESS 1") == "ERR no_such_choice\n"
  })
}

test "silence ends a call in the menu, but not in a queue" {
  with_relay(() => {
    _ = send("lee", "CALL")
    expect dial("kim") == "WAIT housing\n"
    wait(1h)
    expect receive("lee") == "BYE idle\n"
    expect not is_closed("kim")
  })
}

test "a first line that isn't a greeting closes the connection" {
  with_relay(() => {
    reply = write_bytes("stranger", "EHLO there\nCALL\n", 1s)
    expect reply.bytes() == "BYE bad_greeting\n"
    expect reply.is_closed()
  })
}

// ## Starting and stopping

test "the relay doesn't start with a mistake in its file" {
  broken = helpline_file.replace(`"desk": "appeals"`, `"desk": "law"`)
  scenarios.run(
    main,
    autostart: false,
    settings: arguments,
    files: [("helpline.json", broken)],
    () => {
      since = checkpoint()
      start([])
      expect since.exit_codes() == [2]
    },
  )
}

test "a shutdown tells a waiting caller, and doesn't wait for them" {
  with_relay(() => {
    _ = dial("kim")
    since = checkpoint()
    send_sigterm()
    expect since.exit_codes() == [0]
    expect checkpoint().at - since.at < 1000
    expect receive("kim") == "BYE closing\n"
  })
}
