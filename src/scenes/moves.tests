// Scenes of a manager moving a queue.
import tasks
import server/scenarios { checkpoint, close, send_sigterm, start, wait }
import ../main { with_helpline, with_relay, with_setting }
import ../samples { helpline_file }
import ./setups { bring_kim_back_to_sam, bring_kim_to_ann, resolve_next_call }
import ./clients {
  NotedCodes, Notepad, as_manager, confirm, counts_of, dial, late_rent_counts, log_in, log_in_ready,
  queues, receive, resume, resumed_at_housing, send,
}

with scenarios, Notepad = NotedCodes {}

test "a moved queue is served at once and in order, and later calls go where they did" {
  with_relay(() => {
    for caller in ["kim", "lee"] { expect dial(caller, :assessment) == "WAIT disability\n" }
    _ = send("kim", "SAY I need a new date.")
    log_in_ready(["abe"])
    expect as_manager("MOVE disability appeals") == "OK moved=2\n"
    expect receive("kim") == "MOVED appeals\nJOINED abe@appeals\n"
    expect receive("lee") == "MOVED appeals\nWAIT appeals\n"
    expect receive("abe")
      == "CALL disability/assessment desk=appeals waited=0\nHISTORY caller I need a new date.\n"

    _ = send("abe", "RESOLVE")
    _ = send("kim", "YES")
    expect counts_of("disability/assessment")
      .contains(" first=disability best=appeals resolved=1 misled=1 transfers=0 circles=0 ")
    expect dial("max", :assessment) == "WAIT disability\n"
  })
}

test "a desk where a moved caller only waited isn't one that they've left" {
  with_relay(() => {
    bring_kim_to_ann()
    _ = send("ann", "TRANSFER disability")
    _ = receive("kim")
    expect as_manager("MOVE disability payments") == "OK moved=1\n"
    expect receive("kim") == "MOVED payments\nWAIT payments\n"
    _ = log_in("bob")
    expect send("bob", "READY") == "OK\nCALL rent/late desk=payments waited=1 left=housing\n"

    _ = send("bob", "RESOLVE")
    _ = send("kim", "YES")
    expect late_rent_counts().contains(" best=payments resolved=1 misled=1 transfers=1 circles=0 ")
  })
}

test "a move takes held calls too, but no call that has an agent" {
  with_relay(() => {
    for caller in ["kim", "lee", "max"] { expect dial(caller, :assessment) == "WAIT disability\n" }
    _ = log_in("dee")
    _ = send("dee", "READY")
    expect receive("kim") == "JOINED dee@disability\n"
    close("max")
    expect as_manager("MOVE disability appeals") == "OK moved=2\n"
    for client in ["kim", "dee"] { expect receive(client) == "" }
    expect queues().has("QUEUE disability waiting=0 signed_in=1 held=0")
    expect queues().has("QUEUE appeals waiting=1 signed_in=0 held=1")
    expect resume("max", "max") == "RESUMED disability/assessment desk=appeals\nWAIT appeals\n"
  })
}

test "a senior stays with a moved call, and is told" {
  with_relay(() => {
    bring_kim_back_to_sam()
    _ = send("ann", "READY\nTRANSFER disability")
    for client in ["kim", "sam"] { _ = receive(client) }
    expect as_manager("MOVE disability appeals") == "OK moved=1\n"
    for client in ["kim", "sam"] { expect receive(client) == "MOVED appeals\nWAIT appeals\n" }
    _ = log_in("abe")
    _ = send("abe", "READY")
    for client in ["kim", "sam"] { expect receive(client) == "JOINED abe@appeals\n" }
  })
}

test "a move takes back the question, and counts nothing" {
  with_relay(() => {
    empty_report = as_manager("REPORT")
    expect dial("kim", :bank) == "WAIT payments\n"
    _ = log_in("bob")
    _ = send("bob", "READY\nRESOLVE")
    close("bob")
    expect receive("kim").ends_with("{confirm}LEFT bob@payments\nWAIT payments\n")
    expect as_manager("MOVE payments appeals") == "OK moved=1\n"
    expect send("kim", "YES") == "MOVED appeals\nWAIT appeals\nERR not_asked\n"
    expect as_manager("REPORT") == empty_report
  })
}

test "a move needs a manager, and two different desks" {
  with_relay(() => {
    for name in ["ann", "sam", "meg"] { _ = log_in(name) }
    _ = dial("kim", :late_rent)
    _ = send("lee", "CALL")
    expect send("meg", "MOVE payments appeals") == "OK moved=0\n"
    unknown = [
      "housing pensions", "pensions pensions", "housing senior", "senior housing",
      "Housing payments",
    ]
    for desks in unknown { expect send("meg", "MOVE {desks}") == "ERR no_such_desk\n" }
    expect send("meg", "MOVE housing housing") == "ERR same_desk\n"
    for line in ["MOVE", "MOVE housing", "MOVE  housing", "MOVE housing payments now"] {
      expect send("meg", line) == "ERR bad_command\n"
    }

    for client in ["kim", "lee", "ann", "sam"] {
      expect send(client, "MOVE housing payments") == "ERR bad_command\n"
    }

    expect send("stranger", "MOVE housing payments") == "BYE bad_greeting\n"
    expect receive("kim") == ""
    expect send("meg", "QUEUES").contains("QUEUE housing waiting=1 ")
  })
}

test "a move gives a held call no more time" {
  with_setting(:seconds_to_return, 4, () => {
    expect dial("kim", :bank) == "WAIT payments\n"
    lost = checkpoint()
    close("kim")
    wait(3s)
    expect as_manager("MOVE payments housing") == "OK moved=1\n"
    expect queues().has("QUEUE housing waiting=0 signed_in=0 held=1")

    wait(Duration.from_ms(lost.at + 6_500 - checkpoint().at))
    expect queues()[1..].all(queue => queue.ends_with(" held=0"))
    expect counts_of("bank").contains(" resolved=0 misled=0 transfers=0 circles=0 hang_ups=1 ")
  })
}

test "a caller who is moved to a desk that they've left waits for a senior, and isn't moved on" {
  with_relay(() => {
    bring_kim_to_ann()
    _ = send("ann", "TRANSFER disability\nREADY")
    _ = receive("kim")
    expect dial("lee", :assessment) == "WAIT disability\n"
    expect as_manager("MOVE disability housing") == "OK moved=2\n"
    expect receive("kim") == "MOVED housing\nWAIT senior\n"
    expect receive("lee") == "MOVED housing\nJOINED ann@housing\n"
    expect as_manager("MOVE housing appeals") == "OK moved=0\n"

    _ = send("kim", "HANGUP")
    expect late_rent_counts().contains(" transfers=1 circles=1 hang_ups=1 ")
  })
}

test "a moved caller has left a desk if its agent had joined them, whoever was then cut off" {
  lost = each("kim", "ann")
  with_relay(() => {
    bring_kim_to_ann()
    _ = dial("lee", :late_rent)
    close(lost)
    expect as_manager("MOVE housing appeals\nMOVE appeals housing") == "OK moved=2\nOK moved=2\n"
    expect resume("kim", "phone") == "{resumed_at_housing}WAIT senior\n"
    expect receive("lee") == "MOVED appeals\nWAIT appeals\nMOVED housing\nWAIT housing\n"
    _ = log_in("sam")
    expect send("sam", "READY").ends_with(" left=housing\nWAIT housing\n")

    _ = send("phone", "HANGUP")
    expect late_rent_counts().contains(" transfers=0 circles=1 hang_ups=1 ")
  })
}

test "a move doesn't undo a circle" {
  with_relay(() => {
    bring_kim_back_to_sam()
    expect as_manager("MOVE housing appeals") == "OK moved=1\n"
    _ = send("kim", "HANGUP")
    expect late_rent_counts().contains(" transfers=2 circles=1 hang_ups=1 ")
  })
}

test "moved callers keep their places among those who were in the queue already" {
  with_relay(() => {
    _ = dial("kim", :late_rent)
    expect dial("lee", :bank) == "WAIT payments\n"
    _ = dial("max", :late_rent)
    expect as_manager("MOVE housing payments") == "OK moved=2\n"
    _ = log_in("bob")
    for caller in ["kim", "lee", "max"] {
      _ = send("bob", "READY\nDROP")
      expect receive(caller).ends_with("JOINED bob@payments\nBYE dropped\n")
    }
  })
}

test "when a move crosses an agent's READY, the caller is either moved or answered" {
  with_relay(() => {
    for name in ["ann", "meg"] { _ = log_in(name) }
    _ = dial("kim", :late_rent)
    (manager, _) = simulate(
      only: [],
      () => tasks.all(() => send("meg", "MOVE housing appeals"), () => send("ann", "READY")),
    )
    expect [
      ("OK moved=1\n", "MOVED appeals\nWAIT appeals\n"),
      ("OK moved=0\n", "JOINED ann@housing\n"),
    ].has((manager, receive("kim")))
  })
}

test "covering for a closed desk is counted, but changes no route" {
  with_helpline(helpline_file, () => {
    callers = List.filled_by(20, i => "caller-{i}")
    for caller in callers { expect dial(caller, :assessment) == "WAIT disability\n" }
    expect as_manager("MOVE disability appeals") == "OK moved=20\n"
    _ = log_in("abe")
    for caller in callers { resolve_next_call("abe", caller) }
    expect counts_of("disability/assessment")
      .contains(" first=disability best=appeals resolved=20 misled=20 transfers=0 ")

    expect dial("kim", :assessment) == "WAIT disability\n"
    send_sigterm()
    start([])
    expect dial("lee", :assessment) == "WAIT disability\n"
  })
}

test "a moved call is evidence again once it has been transferred" {
  with_relay(() => {
    for caller in ["kim", "lee", "max", "ned", "oz"] {
      expect dial(caller, :assessment) == "WAIT disability\n"
    }

    expect as_manager("MOVE disability appeals") == "OK moved=5\n"
    for agent in ["abe", "bob"] { _ = log_in(agent) }
    for caller in ["kim", "lee", "max"] { resolve_next_call("abe", caller) }
    for _ in 0..2 { _ = send("abe", "READY\nTRANSFER payments") }

    resolve_next_call("bob", "ned")
    expect counts_of("disability/assessment").contains(" first=disability ")
    resolve_next_call("bob", "oz")
    expect counts_of("disability/assessment")
      .contains(" first=payments best=appeals resolved=5 misled=5 transfers=2 ")
  })
}

test "a call that's moved away and back is no evidence, though it was transferred there first" {
  with_relay(() => {
    for agent in ["ann", "bob"] { _ = log_in(agent) }
    for caller in ["kim", "lee"] {
      _ = dial(caller, :late_rent)
      _ = send("ann", "READY\nTRANSFER payments")
    }

    expect as_manager("MOVE payments appeals\nMOVE appeals payments") == "OK moved=2\nOK moved=2\n"
    for caller in ["kim", "lee"] { resolve_next_call("bob", caller) }
    expect late_rent_counts()
      .starts_with("first=housing best=payments resolved=2 misled=2 transfers=2 circles=0 ")
    expect dial("max", :late_rent) == "WAIT housing\n"
  })
}
