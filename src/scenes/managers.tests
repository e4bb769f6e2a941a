// Scenes of REPORT and QUEUES.
import server/scenarios { close, wait }
import ../main { with_relay }
import ./setups { bring_kim_to_bob, bring_to_confirmation, resolve_at_payments }
import ./clients {
  NotedCodes, Notepad, dial, late_rent_counts, log_in, log_in_ready, receive, send, token_of,
}

with scenarios, Notepad = NotedCodes {}

test "the report begins with the misleading choice" {
  with_relay(() => {
    for agent in ["ann", "bob"] { _ = log_in(agent) }
    bring_to_confirmation("kim")
    close("kim")
    wait(30m)
    bring_to_confirmation("lee")
    _ = send("bob", "DROP")
    for caller in ["mo", "ned"] { resolve_at_payments(caller) }

    expect log_in("meg") == "WELCOME meg manager\n"
    expect send("meg", "REPORT").starts_with(
      "REPORT 5\nTOPIC rent/late menu=housing first=payments best=payments"
        + " resolved=2 misled=2 transfers=4 circles=0 hang_ups=1 dropped=1\n"
    )
  })
}

test "a joint call is credited to the desk, or to the senior if the desk never joined" {
  (desk_status, credit) =
    each(("READY", "best=housing resolved=1 misled=0"), ("AWAY", "best=senior resolved=1 misled=1"))
  with_relay(() => {
    log_in_ready(["sam"])
    bring_kim_to_bob()
    _ = send("ann", desk_status)
    _ = send("bob", "TRANSFER housing")
    _ = send("sam", "RESOLVE")
    _ = send("kim", "YES")
    expect late_rent_counts() == "first=housing {credit} transfers=2 circles=1 hang_ups=0 dropped=0"
  })
}

test "a desk keeps the credit if its agent is cut off after asking" {
  with_relay(() => {
    for agent in ["ann", "bob"] { _ = log_in(agent) }
    bring_to_confirmation("kim")
    close("bob")
    expect receive("kim") == "LEFT bob@payments\nWAIT payments\n"
    expect send("kim", "YES") == "BYE resolved\n"
    expect late_rent_counts().starts_with("first=housing best=payments resolved=1 ")
  })
}

test "a manager can see that a caller is waiting for a senior, with none signed in" {
  with_relay(() => {
    bring_kim_to_bob()
    _ = send("bob", "TRANSFER housing")
    _ = log_in("meg")
    expect send("meg", "QUEUES").lines() == [
      "QUEUES 5",
      "QUEUE housing waiting=0 signed_in=1 held=0",
      "QUEUE payments waiting=0 signed_in=1 held=0",
      "QUEUE disability waiting=0 signed_in=0 held=0",
      "QUEUE appeals waiting=0 signed_in=0 held=0",
      "QUEUE senior waiting=1 signed_in=0 held=0",
    ]
  })
}

test "only managers see reports, and they don't take calls" {
  with_relay(() => {
    for name in ["ann", "sam", "meg"] { _ = log_in(name) }
    _ = dial("kim", :late_rent)
    for client in ["ann", "sam", "kim"] {
      expect send(client, "REPORT\nQUEUES") == "ERR bad_command\nERR bad_command\n"
    }

    expect send("stranger", "REPORT") == "BYE bad_greeting\n"
    expect send("meg", "READY") == "ERR bad_command\n"
  })
}

test "a manager can use two connections at once, and go on after a line that's too long" {
  with_relay(() => {
    windows = ["first", "second"]
    for window in windows {
      expect send(window, "LOGIN {token_of("meg")}") == "WELCOME meg manager\n"
    }

    for window in windows {
      reply = send(window, "QUEUES")
      expect reply.starts_with("QUEUES 5\n") and reply.count("\nQUEUE ") == 5
    }

    expect send("first", "x".repeat(5_000)) == "ERR too_long\n"
    report = send("first", "REPORT")
    expect report.starts_with("REPORT 5\n") and report.count("\nTOPIC ") == 5
  })
}
