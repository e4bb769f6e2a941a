// Scenes of callers who are cut off.
import tasks
import server/scenarios {
  checkpoint, close, send_sigterm, set_disk_fault, start, wait, write_bytes,
}
import ../main { file_with, with_helpline, with_relay, with_setting }
import ../samples { helpline_file }
import ./setups { bring_kim_back_to_sam, bring_kim_to_ann, bring_to_confirmation }
import ./clients {
  NotedCodes, Notepad, as_manager, confirm, dial, late_rent_counts, log_in, log_in_ready,
  nothing_counted, queues, receive, resume, resumed_at_housing, send,
}

with scenarios, Notepad = NotedCodes {}

// ## Coming back

test "a caller who is cut off comes back to their place, their waiting time and their words" {
  with_relay(() => {
    bring_kim_to_ann()
    _ = send("kim", "SAY My rent money is late.")
    for caller in ["lee", "max"] { expect dial(caller, :late_rent) == "WAIT housing\n" }
    _ = receive("ann")
    close("kim")
    expect receive("ann") == "END caller_lost\n"
    expect queues().has("QUEUE housing waiting=2 signed_in=1 held=1")
    expect late_rent_counts() == nothing_counted
    _ = send("ann", "READY")
    expect receive("lee") == "JOINED ann@housing\n"

    wait(2s)
    history = "HISTORY caller My rent money is late.\n"
    expect resume("kim", "kim") == "{resumed_at_housing}{history}WAIT housing\n"
    _ = log_in("hal")
    expect send("hal", "READY") == "OK\nCALL rent/late desk=housing waited=3\n{history}"
    expect receive("max") == ""
  })
}

test "a caller stays first in the queue, however often they're cut off" {
  with_relay(() => {
    empty_report = as_manager("REPORT")
    for caller in ["kim", "lee"] { expect dial(caller, :late_rent) == "WAIT housing\n" }
    _ = log_in("ann")
    for _ in 0..3 {
      _ = send("ann", "READY")
      expect receive("kim") == "JOINED ann@housing\n"
      close("kim")
      expect receive("ann") == "END caller_lost\n"
      expect resume("kim", "kim") == "{resumed_at_housing}WAIT housing\n"
    }

    expect receive("lee") == ""
    expect as_manager("REPORT") == empty_report
    expect late_rent_counts() == nothing_counted
  })
}

test "a caller who comes back to a desk that they've left waits for a senior" {
  with_relay(() => {
    bring_kim_back_to_sam()
    _ = send("ann", "READY")
    _ = receive("sam")
    close("kim")
    for name in ["sam", "ann"] { expect receive(name) == "END caller_lost\n" }
    expect queues().has("QUEUE senior waiting=0 signed_in=1 held=1")
    expect send("ann", "READY") == "OK\n"
    expect resume("kim", "kim") == "{resumed_at_housing}HISTORY caller It's late.\nWAIT senior\n"
    expect receive("ann") == ""

    for news in [send("sam", "READY"), receive("ann")] {
      expect news.contains(" left=housing,payments\n")
    }

    expect receive("kim") == "JOINED sam@senior\nJOINED ann@housing\n"
    _ = send("ann", "RESOLVE")
    _ = send("kim", "YES")
    expect late_rent_counts().contains(" resolved=1 misled=0 transfers=2 circles=1 hang_ups=0 ")
  })
}

test "the question still stands for a caller who comes back" {
  with_relay(() => {
    bring_kim_to_ann()
    _ = send("ann", "RESOLVE")
    close("kim")
    log_in_ready(["hal"])
    expect resume("kim", "kim") == "{resumed_at_housing}JOINED hal@housing\n{confirm}"
    expect receive("hal") == "CALL rent/late desk=housing waited=0\n{confirm}"
    expect send("kim", "YES") == "BYE resolved\n"
    expect late_rent_counts()
      == "first=housing best=housing resolved=1 misled=0 transfers=0 circles=0 hang_ups=0 dropped=0"
    expect resume("kim", "phone") == "BYE no_such_call\n"
  })
}

test "a caller who comes back replaces their connection, and the staff don't notice" {
  with_relay(() => {
    bring_kim_to_ann()
    _ = send("ann", "SAY Hello.")
    _ = receive("kim")
    expect resume("kim", "phone")
      == "{resumed_at_housing}HISTORY ann@housing Hello.\nJOINED ann@housing\n"

    farewell = write_bytes("kim", "HANGUP\n", 1s)
    expect farewell.bytes() == "BYE replaced\n" and farewell.is_closed()
    close("kim")
    expect receive("ann") == ""

    expect send("phone", "SAY I'm back.") == "OK\n"
    expect receive("ann") == "SAID caller I'm back.\n"
    expect queues().count(line => line.ends_with(" held=0")) == 5
    expect late_rent_counts() == nothing_counted
  })
}

test "a wrong code of any form gets no call, and changes nothing" {
  with_relay(() => {
    bring_kim_to_ann()
    code = Notepad.code_of("kim")
    texts = [
      "0".repeat(20),
      "hello",
      code[..19],
      "{code}0",
      "+{code}",
      "{code} x",
      code.repeat(250),
    ]
    for wrong in texts.map(text => copy text.bytes) + [[u8(0xff)]] {
      reply = write_bytes("eve", concat(["RESUME ", wrong, "\nHANGUP\n"]), 1s)
      expect reply.bytes() == "BYE no_such_call\n" and reply.is_closed()
      close("eve")
    }

    for line in ["RESUME", "RESUME \r"] { expect send(line, line) == "BYE bad_greeting\n" }
    for client in ["kim", "ann"] { expect send(client, "RESUME {code}") == "ERR bad_command\n" }
  })
}

test "when several come back with one code at once, just one of them speaks for the caller" {
  with_relay(() => {
    bring_kim_to_ann()
    phones = ["first", "second", "third"]
    replies = simulate(only: [], () => tasks.map(phones, phone => resume("kim", phone)))
    welcome = "{resumed_at_housing}JOINED ann@housing\n"
    expect replies.sorted() == [welcome, "{welcome}BYE replaced\n", "{welcome}BYE replaced\n"]

    for phone in phones { _ = send(phone, "SAY Hello?") }
    expect receive("ann") == "SAID caller Hello?\n"
  })
}

test "when a yes crosses a new connection, it only counts if it came first" {
  with_relay(() => {
    bring_kim_to_ann()
    _ = send("ann", "RESOLVE")
    _ = receive("kim")
    (first, second) =
      simulate(only: [], () => tasks.all(() => send("kim", "YES"), () => resume("kim", "phone")))
    expect [
      ("BYE resolved\n", "BYE no_such_call\n", "END resolved\n"),
      ("BYE replaced\n", "{resumed_at_housing}JOINED ann@housing\n{confirm}", ""),
    ].has((first, second, receive("ann")))
  })
}

// ## Not coming back

test "each loss starts the time from zero, and the call is only counted when that runs out" {
  with_setting(:seconds_to_return, 4, () => {
    for agent in ["ann", "bob"] { _ = log_in(agent) }
    bring_to_confirmation("kim")
    close("kim")
    wait(3s)
    expect resume("kim", "kim") == "RESUMED rent/late desk=payments\n{confirm}WAIT payments\n"
    close("kim")
    wait(3s)
    expect queues().has("QUEUE payments waiting=0 signed_in=1 held=1")
    expect late_rent_counts() == nothing_counted

    wait(2s)
    expect queues().has("QUEUE payments waiting=0 signed_in=1 held=0")
    expect late_rent_counts().contains(" resolved=0 misled=0 transfers=1 circles=0 hang_ups=1 ")
    expect resume("kim", "kim") == "BYE no_such_call\n"
  })
}

test "a call is held for half an hour, unless the file gives from a second to a day" {
  seconds = each(1, 1_800, 86_400)
  file = if seconds == 1_800 {
    copy helpline_file
  } else {
    file_with(:seconds_to_return, "{seconds}")
  }

  with_helpline(file, () => {
    for caller in ["kim", "lee"] { _ = dial(caller, :late_rent) }
    for caller in ["lee", "kim"] { close(caller) }
    wait(Duration.from_seconds(seconds) - 200ms)
    expect resume("kim", "kim") == "{resumed_at_housing}WAIT housing\n"
    wait(1s)
    expect resume("lee", "lee") == "BYE no_such_call\n"
    expect late_rent_counts().ends_with(" hang_ups=1 dropped=0")
  })
}

test "when a code crosses the limit, the call either goes on or is counted" {
  with_setting(:seconds_to_return, 4, () => {
    _ = dial("kim", :late_rent)
    lost = checkpoint()
    close("kim")
    wait(Duration.from_ms(lost.at + each(3_999..=4_001) - checkpoint().at))
    reply = simulate(only: [], () => resume("kim", "kim"))
    wait(10s)
    expect [
      ("{resumed_at_housing}WAIT housing\n", nothing_counted),
      ("BYE no_such_call\n", nothing_counted.replace("hang_ups=0", "hang_ups=1")),
    ].has((reply, late_rent_counts()))
  })
}

test "held calls end on time while the disk hangs, and each is counted" {
  with_setting(:seconds_to_return, 4, () => {
    set_disk_fault(:slow(40s))
    for caller in ["kim", "lee", "max"] {
      _ = dial(caller, :late_rent)
      close(caller)
    }

    wait(5s)
    expect resume("max", "max") == "BYE no_such_call\n"
    wait(3m)
    set_disk_fault(:ok)
    expect late_rent_counts().ends_with(" hang_ups=3 dropped=0")
  })
}

test "nobody comes back after a hang-up, a drop or a restart" {
  with_relay(() => {
    _ = dial("kim", :late_rent)
    expect send("kim", "HANGUP") == "BYE hung_up\n"
    expect late_rent_counts().ends_with(" hang_ups=1 dropped=0")
    log_in_ready(["ann"])
    _ = dial("lee", :late_rent)
    _ = send("ann", "DROP")
    for caller in ["kim", "lee"] {
      expect resume(caller, "{caller}-again") == "BYE no_such_call\n"
    }

    _ = dial("max", :late_rent)
    close("max")
    since = checkpoint()
    send_sigterm()
    expect since.exit_codes() == [0] and checkpoint().at - since.at < 1000
    start([])
    expect resume("max", "max") == "BYE no_such_call\n"
    expect late_rent_counts().ends_with(" hang_ups=1 dropped=1")
  })
}

test "a shutdown that outlasts the time to return doesn't count the callers that it cut off" {
  with_setting(:seconds_to_return, 1, () => {
    for caller in ["kim", "lee"] { _ = dial(caller, :late_rent) }
    _ = write_bytes("lee", "SAY Hold o", 1s)
    since = checkpoint()
    send_sigterm()
    expect checkpoint().at - since.at > 1_500
    start([])
    expect late_rent_counts() == nothing_counted
  })
}
