// Scenes of which calls change a route, whatever happens to the disk or the helpline's file.
import tasks
import server/scenarios { close, power_loss, send_sigterm, set_disk_fault, start, wait, write_file }
import ../main { file_with, with_helpline, with_relay }
import ../samples { helpline_file }
import ./setups { bring_kim_to_bob, bring_to_confirmation, resolve_at_payments, resolve_next_call }
import ./clients {
  NotedCodes, Notepad, counts_of, dial, late_rent_counts, log_in, receive, resume,
  resumed_at_housing, send,
}

with scenarios, Notepad = NotedCodes {}

fn restart_with(file: [u8]) {
  send_sigterm()
  write_file("helpline.json", file)
  start([])
}

fn resolve_two_calls_about_bank() {
  _ = log_in("bob")
  for caller in ["kim", "lee"] {
    expect dial(caller, :bank) == "WAIT payments\n"
    resolve_next_call("bob", caller)
  }
}

test "enough resolved calls change their own topic's first desk, even after a power failure" {
  with_relay(() => {
    for agent in ["ann", "bob"] { _ = log_in(agent) }
    for caller in ["kim", "lee"] { resolve_at_payments(caller) }
    power_loss()
    start([])
    expect dial("mo", :late_rent) == "WAIT payments\n"
    expect send("ned", "CALL\nPRESS 1\nPRESS 1").ends_with("WAIT housing\n")
  })
}

test "a learned desk outlasts an edit to the menu, unless the choice is renamed" {
  file = file_with(:calls_to_reroute, "2")
  with_helpline(file, () => {
    resolve_two_calls_about_bank()
    repointed = file.replace(`"desk": "payments"`, `"desk": "appeals"`)
    restart_with(repointed)
    expect dial("max", :bank) == "WAIT payments\n"
    expect counts_of("bank")
      .starts_with("menu=appeals first=payments best=payments resolved=2 misled=2 ")

    restart_with(repointed.replace(`"bank"`, `"account"`))
    expect dial("ned", :bank) == "WAIT appeals\n"
    expect counts_of("account").starts_with("menu=appeals first=appeals resolved=0 ")
  })
}

test "calls follow a renamed desk, but its counts don't" {
  file = file_with(:calls_to_reroute, "2")
  with_helpline(file, () => {
    resolve_two_calls_about_bank()
    restart_with(file.replace("payments", "finance"))
    expect dial("max", :bank) == "WAIT finance\n"
    expect counts_of("bank")
      .starts_with("menu=finance first=finance best=payments resolved=2 misled=2 ")
  })
}

test "a held call keeps its desk, whatever is learned meanwhile" {
  with_relay(() => {
    for agent in ["ann", "bob"] { _ = log_in(agent) }
    _ = dial("kim", :late_rent)
    close("kim")
    for caller in ["lee", "mo"] { resolve_at_payments(caller) }
    expect dial("ned", :late_rent) == "WAIT payments\n"
    expect resume("kim", "kim") == "{resumed_at_housing}WAIT housing\n"
  })
}

test "by default, the twentieth resolved call changes a route, and no earlier one does" {
  with_helpline(helpline_file, () => {
    for agent in ["ann", "bob"] { _ = log_in(agent) }
    for number in 1..=19 { resolve_at_payments("caller-{number}") }
    expect dial("kim", :late_rent) == "WAIT housing\n"
    _ = send("kim", "HANGUP")

    resolve_at_payments("caller-20")
    expect dial("lee", :late_rent) == "WAIT payments\n"
  })
}

test "a caller who hangs up while being asked isn't evidence" {
  with_relay(() => {
    for agent in ["ann", "bob"] { _ = log_in(agent) }
    resolve_at_payments("kim")
    bring_to_confirmation("lee")
    close("lee")
    wait(30m)
    bring_to_confirmation("mo")
    expect send("mo", "HANGUP\nYES") == "BYE hung_up\n"
    expect dial("ned", :late_rent) == "WAIT housing\n"
  })
}

test "when a yes and a drop cross, both sides and the evidence agree on which came first" {
  with_relay(() => {
    for agent in ["ann", "bob"] { _ = log_in(agent) }
    resolve_at_payments("kim")
    bring_to_confirmation("lee")
    (caller, agent) =
      simulate(only: [], () => tasks.all(() => send("lee", "YES"), () => send("bob", "DROP")))
    expect [
      ("BYE resolved\n", "END resolved\nERR no_call\n", "WAIT payments\n"),
      ("BYE dropped\n", "END dropped\n", "WAIT housing\n"),
    ].has((caller, agent, dial("mo", :late_rent)))
  })
}

test "calls go on while the disk is full, and learning resumes afterward" {
  with_relay(() => {
    for agent in ["ann", "bob"] { _ = log_in(agent) }
    set_disk_fault(:full)
    for caller in ["kim", "lee"] { resolve_at_payments(caller) }
    set_disk_fault(:ok)
    for caller in ["mo", "ned"] { resolve_at_payments(caller) }
    expect dial("oz", :late_rent) == "WAIT payments\n"
  })
}

test "a disk that hangs holds up nobody but whoever ends a call, and loses no count" {
  with_relay(() => {
    bring_kim_to_bob()
    set_disk_fault(:slow(40s))
    _ = send("bob", "DROP")
    expect receive("kim") == "BYE dropped\n"
    expect dial("lee", :late_rent) == "JOINED ann@housing\n"
    _ = send("lee", "HANGUP")
    close("lee")
    expect receive("ann").ends_with("END hung_up\n")

    wait(3m)
    set_disk_fault(:ok)
    expect receive("bob") == "END dropped\n"
    expect late_rent_counts().ends_with(" hang_ups=1 dropped=1")
  })
}

test "whatever fails while a call is saved, it isn't counted twice" {
  with_relay(() => {
    for agent in ["ann", "bob"] { _ = log_in(agent) }
    bring_to_confirmation("kim")
    _ = simulate(() => send("kim", "YES\nYES"))
    expect dial("lee", :late_rent) == "WAIT housing\n"
  })
}
